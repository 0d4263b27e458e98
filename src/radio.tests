import ./diary { Failure }

const ana = 0
const ben = 1
const cat = 2

test "a radio that's alone wakes on its primes" {
  var radio = Radio(ana, boot: 0, budget: 100), wakes = List<Int>()
  for _ in 0..4 {
    slot = radio.next_wake()
    expect radio.begin_slot(slot)
    expect radio.end_slot().is_empty()
    wakes.push(slot)
  }

  expect wakes == [251, 257, 502, 514]
}

test "a packet tells a radio when its sender was switched on" {
  var radio = Radio(ana, boot: 0, budget: 100)
  _ = radio.receive(Radio(ben, boot: 3, budget: 500).packet(20s), now: 50s)

  expect radio.directory.last_heard(ben) == 50s
  seen = radio.directory.entries[ben].sighting
  expect seen.boot == 3 and seen.schedule.small == 53 and seen.switched_on() == 30s
}

// Runs a radio that hears nothing, and returns each appointment that it misses, with the second.
fn Radio.run_alone(edit self, until: Duration) -> List<(Int, Miss)> {
  var misses = List<(Int, Miss)>()
  while clock.start_of(@next_wake()) < until {
    slot = @next_wake()
    _ = @begin_slot(slot)
    for miss in @end_slot() { misses.push((clock.start_of(slot).seconds(), miss)) }
  }

  misses
}

// Ana, who has just heard Ben, ten seconds after they were both switched on.
fn ana_after_meeting(budget: Budget) -> Radio {
  var radio = Radio(ana, boot: 0, budget: budget)
  _ = radio.run_alone(10s)
  expect radio.receive(Radio(ben, boot: 0, budget: 100).packet(10s), now: 10s) is none
  radio
}

test "a radio checks in after two minutes, tries three more times, and then stops" {
  var radio = ana_after_meeting(100)
  misses = radio.run_alone(1h)

  expect misses.map(((second, _)) => second) == [130, 131, 146, 208]
  expect misses.all(((_, miss)) => miss.failure == Failure.unanswered and miss.peer == ben)
  expect radio.directory.last_heard(ben) == 10s
}

test "an answer keeps the check-in, and the radio goes back to sleep" {
  var radio = ana_after_meeting(100)
  _ = radio.run_alone(130s)
  slot = radio.next_wake()
  now = clock.start_of(slot)

  expect radio.begin_slot(slot)
  expect radio.receive(Radio(ben, boot: 0, budget: 100).packet(now), now) == :check_in
  expect radio.run_alone(now + 2m).is_empty()
  expect radio.meter.extra_slots == 1
}

test "a radio with no savings sleeps through its check-ins" {
  var radio = ana_after_meeting(1)
  misses = radio.run_alone(1h)

  expect misses.size == 4 and misses.all(((_, miss)) => miss.failure == Failure.unaffordable)
  expect radio.meter.extra_slots == 0
}

// A packet in which Ben introduces Cat, whom he has only just heard.
fn ben_introduces_cat(now: Duration, boot: Size = 0, cat_clock: Duration = 4s) -> Packet {
  var radio = Radio(ben, boot: 0, budget: 100)
  _ = radio.receive(Radio(cat, boot: boot, budget: 100).packet(cat_clock), now)
  radio.packet(now)
}

fn Radio.visits_to_cat(edit self, until: Duration) -> List<Int> {
  @run_alone(until).filter(((_, miss)) => miss.peer == cat).map(((second, _)) => second)
}

test "an introduced radio is visited at its next wake, and only then listed as heard" {
  var radio = ana_after_meeting(100)
  _ = radio.receive(ben_introduces_cat(100s), now: 10s)
  expect radio.directory.entries[cat].standing == :introduced(ben)

  // Cat was switched on at 6 s on Ana's clock, and will wake 5.01 s after that.
  _ = radio.run_alone(11s)
  expect radio.next_wake() == 1_102 and radio.begin_slot(1_102)
  expect radio.directory.last_heard(cat) is none
  expect radio.receive(Radio(cat, boot: 0, budget: 100).packet(5.01s), 11.01s) == :introduction
  expect radio.directory.last_heard(cat) == 11.01s
}

// Slot 1,028 is one of Ana's own, as 4 × 257.
test "a radio wakes for a visit only during its window, and not in a prime slot" {
  var radio = ana_after_meeting(100)
  (cat_clock, slot, is_prime) = each((4s, 1_102, false), (4.74s, 1_028, true))
  _ = radio.receive(ben_introduces_cat(10s, cat_clock: cat_clock), now: 10s)

  expect radio.diary.due_in(slot) == Map.of_pairs([(cat, Purpose.introduction)])
  expect radio.visits_in(slot) == if is_prime { Map() } else { radio.diary.due_in(slot) }
  expect radio.visits_in(slot + each(-1, 1)).is_empty()
}

test "a radio passes on only those that it heard itself in the last five minutes" {
  var radio = ana_after_meeting(100)
  _ = radio.receive(ben_introduces_cat(10s), now: 10s)

  expect radio.packet(310s).introductions.map(other => other.id) == [ben]
  expect radio.packet(311s).introductions.is_empty()
}

test "a radio isn't introduced to itself" {
  var radio = Radio(cat, boot: 0, budget: 100)
  _ = radio.receive(ben_introduces_cat(10s), now: 4s)
  expect radio.directory.entries.keys() == [ben]
}

test "news of a restart moves the appointment, and older news doesn't move it back" {
  var radio = ana_after_meeting(100)
  _ = radio.receive(Radio(cat, boot: 0, budget: 100).packet(10s), now: 10s)
  _ = radio.receive(ben_introduces_cat(10s, boot: 1, cat_clock: 1s), now: 10s)
  _ = radio.receive(ben_introduces_cat(10s, boot: 0), now: 10.005s)

  expect radio.directory.entries[cat].sighting.switched_on() == 9s
  expect radio.directory.last_heard(cat) == 10s
  expect radio.visits_to_cat(12s) == [11, 11]
}

test "after giving up on a radio, introductions to it are ignored for three minutes" {
  var radio = ana_after_meeting(100)
  _ = radio.receive(ben_introduces_cat(10s), now: 10s)
  expect radio.visits_to_cat(200s).size == 4

  _ = radio.receive(ben_introduces_cat(200s, cat_clock: 194s), now: 200s)
  expect radio.visits_to_cat(300s).is_empty()

  _ = radio.receive(ben_introduces_cat(300s, cat_clock: 294s), now: 300s)
  expect radio.visits_to_cat(1h).size == 4
}

test "check-ins with a crowd leave half of the savings for introductions" {
  var radio = ana_after_meeting(100)
  for id in 10..50 {
    _ = radio.receive(Radio(id, boot: 0, budget: 100).packet(id * 70ms), now: 10s)
  }

  expect radio.run_alone(4m).any(((_, miss)) => miss.failure == Failure.unaffordable)
  expect 0 < radio.meter.extra_slots <= 24  // It has earned 48.

  _ = radio.receive(ben_introduces_cat(4m), now: 4m)
  visits = radio.run_alone(6m).filter(((_, miss)) => miss.peer == cat)
  expect visits.size == 4 and visits.all(((_, miss)) => miss.failure == Failure.unanswered)
}

test "a radio that's woken late spends nothing on a window that has closed" {
  var radio = ana_after_meeting(4)
  expect not radio.begin_slot(14_000)  // The check-in was at 130 s, and this is 140 s.
  expect radio.meter.savings(14_000) == 1
}

// A packet in which Ben introduces Cat, whom he heard `age` ago, when her clock showed 4 s.
fn ben_remembers_cat(age: Duration) -> Packet {
  var radio = Radio(ben, boot: 0, budget: 100)
  _ = radio.receive(Radio(cat, boot: 0, budget: 100).packet(4s), now: 1h)
  radio.packet(1h + age)
}

test "an introduction keeps its age, and the visit is widened to match" {
  var radio = Radio(ana, boot: 0, budget: 100)
  _ = radio.run_alone(10m)
  _ = radio.receive(ben_remembers_cat(5m), now: 10m)
  seen = radio.directory.entries[cat].sighting
  expect seen.taken == 5m and seen.switched_on() == 5m - 4s

  // Cat next wakes in 1.82 s. In five minutes, the clocks can move three slots apart either way.
  expect radio.visits_to_cat(602s) == [601]
  expect radio.meter.extra_slots == 7
}

test "an introduction replaces what a radio heard for itself only if it's fresher" {
  var radio = Radio(ana, boot: 0, budget: 100)
  (cat_clock, is_fresher) = each((4s + 1us, false), (4s, false), (4s - 1us, true))
  _ = radio.receive(Radio(cat, boot: 0, budget: 100).packet(cat_clock), now: 9m)
  heard = radio.directory.entries[cat].sighting

  // It makes no difference how long ago Ben's clock says that it was.
  age = each(1m - 1us, 1m, 1m + 1us, 5m)
  _ = radio.receive(ben_remembers_cat(age), now: 10m)
  expect radio.directory.entries[cat].sighting
    == if is_fresher { Sighting { ..heard, taken: 10m - age, reading: 4s } } else { heard }
}

// Ben heard Cat 2 ms before Ana did. His clock is 50 ppm slow, so it loses 3 ms in a minute.
test "a slow clock doesn't make old news the newer" {
  var radio = Radio(ana, boot: 0, budget: 100)
  _ = radio.receive(Radio(cat, boot: 0, budget: 100).packet(4.002s), now: 9m)
  heard = radio.directory.entries[cat].sighting

  _ = radio.receive(ben_remembers_cat(1m + 2ms - 3ms), now: 10m)
  expect radio.directory.entries[cat].sighting == heard
}

// Ana has just given up on Cat, who has restarted once. This returns the time too.
fn ana_after_giving_up() -> (Radio, Duration) {
  var radio = ana_after_meeting(100)
  _ = radio.receive(ben_introduces_cat(10s, boot: 1), now: 10s)
  var misses = List<Miss>()
  while misses.size < 4 {
    _ = radio.begin_slot(radio.next_wake())
    misses += radio.end_slot()
  }

  expect misses.all(miss => miss.peer == cat and miss.appointment.purpose is :introduction)
  (radio, clock.start_of(radio.meter.slot + 1))
}

test "the rest after giving up ends at three minutes, or with news of a restart" {
  (rest, boot, visits) = each((3m - 1us, 1, 0), (3m, 1, 4), (1s, 2, 4))
  (tired, gave_up) = ana_after_giving_up()
  var radio = copy tired
  now = gave_up + rest
  _ = radio.run_alone(now)
  _ = radio.receive(ben_introduces_cat(now, boot, cat_clock: now - 6s), now)
  expect radio.visits_to_cat(1h).size == visits
}

test "a second introduction doesn't start the retries again" {
  var radio = ana_after_meeting(100)
  _ = radio.receive(ben_introduces_cat(10s), now: 10s)
  expect radio.visits_to_cat(20s).size == 2

  _ = radio.receive(ben_introduces_cat(20s, cat_clock: 14s), now: 20s)
  expect radio.visits_to_cat(1h).size == 2
}

// The window is seven slots long, and opens 1.79 s after the introduction. Ana earns a slot every
// 5 s.
test "a visit is begun only if the savings can pay for its whole window" {
  (now, failure, spent) = each((30s, Failure.unaffordable, 0), (35s, Failure.unanswered, 7))
  var radio = Radio(ana, boot: 0, budget: 100)
  _ = radio.run_alone(now)
  _ = radio.receive(ben_remembers_cat(5m), now)

  expect radio.run_alone(now + 2s).map(((_, miss)) => miss.failure) == [failure]
  expect radio.meter.extra_slots == spent
}

test "a check-in isn't begun if introductions have spent what it needs" {
  var radio = ana_after_meeting(100)
  _ = radio.run_alone(126s)
  introductions = List.filled_by(24, number => {
    sighting = Radio(10 + number, boot: 0, budget: 100).packet(2s - 20ms * number).own
    Introduction { id: 10 + number, sighting: sighting.shifted(126s - sighting.taken) }
  })

  _ = radio.receive(Packet { ..Radio(cat, boot: 0, budget: 100).packet(126s), introductions }, 126s)
  _ = radio.run_alone(130s)
  expect radio.meter.savings(13_001) == 1  // The check-in with Ben needs three slots.

  misses = radio.run_alone(131s)
  expect misses.map(((_, miss)) => (miss.peer, miss.failure)) == [(ben, Failure.unaffordable)]
  expect radio.meter.savings(13_001) == 1
}

// The window is seven slots long, as above, and Ana has saved six. Her primes have left one more.
test "a visit that the savings can't pay for goes ahead while the radio listens" {
  var radio = Radio(ana, boot: 0, budget: 100)
  _ = radio.run_alone(30s)
  _ = radio.receive(ben_remembers_cat(5m), 30s)
  _ = radio.run_alone(31s)

  var misses = List<Miss>()
  first = radio.next_wake()
  for slot in first..first + 7 {
    expect radio.begin_slot(slot, listens: true)
    misses += radio.end_slot()
  }

  expect misses.map(miss => miss.failure) == [Failure.unanswered]
  expect radio.meter.extra_slots == 7
}
