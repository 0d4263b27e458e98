import ./diary { Failure }

const ana = 0
const ben = 1

test "a radio that's alone wakes on its primes" {
  var radio = Radio(ana, boot: 0, budget: 100), wakes = List<Int>()
  for _ in 0..4 {
    slot = radio.next_wake()
    expect radio.begin_slot(slot)
    expect radio.end_slot().is_empty()
    wakes.push(slot)
  }

  expect wakes == [251, 257, 502, 514]
}

test "a packet tells a radio when its sender was switched on" {
  var radio = Radio(ana, boot: 0, budget: 100)
  _ = radio.receive(Radio(ben, boot: 3, budget: 500).packet(20s), now: 50s)

  expect radio.directory.last_heard(ben) == 50s
  seen = radio.directory.entries[ben].sighting
  expect seen.boot == 3 and seen.schedule.small == 53 and seen.switched_on == 30s
}

// Runs a radio that hears nothing, and returns each appointment that it misses, with the second.
fn Radio.run_alone(edit self, until: Duration) -> List<(Int, Miss)> {
  var misses = List<(Int, Miss)>()
  while clock.start_of(@next_wake()) < until {
    slot = @next_wake()
    _ = @begin_slot(slot)
    for miss in @end_slot() { misses.push((clock.start_of(slot).seconds(), miss)) }
  }

  misses
}

// Ana, who has just heard Ben, ten seconds after they were both switched on.
fn ana_after_meeting(budget: Budget) -> Radio {
  var radio = Radio(ana, boot: 0, budget: budget)
  _ = radio.run_alone(10s)
  expect radio.receive(Radio(ben, boot: 0, budget: 100).packet(10s), now: 10s) is none
  radio
}

test "a radio checks in after two minutes, tries three more times, and then stops" {
  var radio = ana_after_meeting(100)
  misses = radio.run_alone(1h)

  expect misses.map(((second, _)) => second) == [130, 131, 146, 208]
  expect misses.all(((_, miss)) => miss.failure == Failure.unanswered and miss.peer == ben)
  expect radio.directory.last_heard(ben) == 10s
}

test "an answer keeps the check-in, and the radio goes back to sleep" {
  var radio = ana_after_meeting(100)
  _ = radio.run_alone(130s)
  slot = radio.next_wake()
  now = clock.start_of(slot)

  expect radio.begin_slot(slot)
  expect radio.receive(Radio(ben, boot: 0, budget: 100).packet(now), now) == :check_in
  expect radio.run_alone(now + 2m).is_empty()
  expect radio.meter.extra_slots == 1
}

test "a radio with no savings sleeps through its check-ins" {
  var radio = ana_after_meeting(1)
  misses = radio.run_alone(1h)

  expect misses.size == 4 and misses.all(((_, miss)) => miss.failure == Failure.unaffordable)
  expect radio.meter.extra_slots == 0
}
