// A radio's appointments: the extra slots in which it plans to catch another radio awake.
import ./clock { Slot }
import ./directory { Directory, RadioId }
import ./sighting { Sighting, Window }

const check_in_interval = 2m

// The pause after each miss in a row. The first retry is for a lost packet, and the later ones are
// for a radio at the edge of range. After that, the radio gives up.
const retry_pauses: List<Duration> = [0s, 15s, 1m]

// A neighbor's neighbor may be out of range for good. So after giving up on a radio, introductions
// to it are ignored for this long.
const rest_after_giving_up = 3m

pub type Purpose = check_in | introduction

pub data Appointment {
  purpose: Purpose,
  boot: Size,  // the other radio's count of restarts when this was booked
  window: Window,
  earlier_misses: Size,
}

pub type Failure = unanswered | unaffordable
pub data Miss { peer: RadioId, appointment: Appointment, failure: Failure }

data LastTry { boot: Size, at: Duration }

pub type Diary { booked: Map<RadioId, Appointment>, gave_up: Map<RadioId, LastTry> }

pub fn Diary.new() -> Diary { Diary { booked: Map(), gave_up: Map() } }

fn appointment(purpose: Purpose, peer: Sighting, after: Duration, misses: Size = 0) -> Appointment {
  Appointment { purpose, boot: peer.boot, window: peer.window_after(after), earlier_misses: misses }
}

pub fn Diary.first_booked_slot(self) -> Slot? {
  var earliest: Slot? = none
  for _, booking in @booked {
    first = booking.window.first
    if earliest is none or (earliest is some(slot) and first < slot) { earliest = first }
  }

  earliest
}

// The purpose of each appointment whose window includes `slot`.
pub fn Diary.due_in(self, slot: Slot) -> Map<RadioId, Purpose> {
  var due = Map<RadioId, Purpose>()
  for peer, booking in @booked {
    if booking.window.first <= slot <= booking.window.last { due[peer] = booking.purpose }
  }

  due
}

// Whether an appointment for this purpose is due. It's only worth waking for one if the savings can
// pay for the rest of its window.
pub fn Diary.can_afford(self, purpose: Purpose, slot: Slot, savings: Int) -> Bool {
  @booked.any((_, booking) => {
    window = booking.window
    window.first <= slot <= window.last
      and booking.purpose == purpose
      and window.last - slot < savings
  })
}

// Books a visit to a radio that there's news of, unless there's a good appointment with it already.
pub fn Diary.follow_up(edit self, peer: RadioId, sighting: Sighting, now: Duration) {
  if @booked.get(peer) is some(booking) {
    if booking.boot == sighting.boot { return }
  } else if @gave_up.get(peer) is some(last) {
    if last.boot == sighting.boot and now < last.at + rest_after_giving_up { return }
  }

  @booked[peer] = appointment(:introduction, sighting, now)
}

// Books the next check-in with a radio that was just heard. If an appointment with it was under
// way, this returns its purpose.
pub fn Diary.meet(edit self, peer: RadioId, sighting: Sighting, now: Duration) -> Purpose? {
  var kept: Purpose? = none
  if @booked.get(peer) is some(booking) and booking.window.first <= clock.slot_at(now) {
    kept = booking.purpose
  }

  @booked[peer] = appointment(:check_in, sighting, now + check_in_interval)
  kept
}

fn Appointment.failure(self, slot: Slot, was_awake: Bool) -> Failure? {
  if slot < @window.first { return none }
  if not was_awake { return :unaffordable }
  if slot >= @window.last { :unanswered } else { none }
}

// Returns the appointments that failed in `slot`, having booked each again or given it up.
pub fn Diary.settle(edit self, slot: Slot, was_awake: Bool, known: Directory) -> List<Miss> {
  misses = @booked.filter_map((peer, booking) => {
    Miss { peer, appointment: booking, failure: try booking.failure(slot, was_awake) }
  })

  for miss in misses {
    missed = miss.appointment
    if retry_pauses.get(missed.earlier_misses) is some(pause) {
      sighting = known.entries[miss.peer].sighting
      after = clock.start_of(slot + 1) + pause
      @booked[miss.peer] = appointment(missed.purpose, sighting, after, missed.earlier_misses + 1)
    } else {
      _ = @booked.swap_remove(miss.peer)
      @gave_up[miss.peer] = LastTry { boot: missed.boot, at: clock.start_of(slot + 1) }
    }
  }

  misses
}
