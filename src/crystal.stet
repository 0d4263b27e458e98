// Converts between the run's true time and what one radio's drifting clock shows.
import ./clock { Slot }
import ./scenario { Drift }

pub data Crystal { switched_on: Duration, drift: Drift }

pub fn Crystal.shows(self, time: Duration) -> Duration {
  elapsed = (time - @switched_on).micros()
  shown = elapsed.mul_div(1_000_000 + @drift, 1_000_000, :floor) else panic("a run is at most 100y")
  shown * 1us
}

pub proof fn never_runs_back(crystal: Crystal, earlier: Duration, later: Duration) {
  require earlier <= later
  claim crystal.shows(earlier) <= crystal.shows(later)
}

// Returns the first true time at which the clock shows `reading` or more.
pub fn Crystal.reaches(self, reading: Duration) -> Duration {
  elapsed = reading.micros().mul_div(1_000_000, 1_000_000 + @drift, :ceiling)
    else panic("nobody asks for a reading that the clock takes thousands of years to reach")
  @switched_on + elapsed * 1us
}

// Returns the first slot that begins at or after `time`.
pub fn Crystal.first_slot_from(self, time: Duration) -> Slot {
  if time <= @switched_on { 1 } else { clock.slot_at(@shows(time - 1us)) + 1 }
}

// `reaches` is exact for any reading that the clock has shown by some time in a run.
pub proof fn reaches_first(crystal: Crystal, reading: Duration, time: Duration) {
  require 0s <= crystal.switched_on <= time <= clock.longest_exact_time,
    0s <= reading <= crystal.shows(time)
  claim crystal.shows(crystal.reaches(reading) - 1us) < reading
  claim reading <= crystal.shows(crystal.reaches(reading))
}

expect Crystal { switched_on: 5s, drift: 50 }.shows(1005s) == 1000.05s

test "reaches finds the first microsecond with that reading" (drift: Drift, micros: u32) {
  crystal = Crystal { switched_on: 5s, drift }
  reading = Int(micros) * 1us
  time = crystal.reaches(reading)
  expect crystal.shows(time - 1us) < reading <= crystal.shows(time)
}

test "a slot is the first from its own start, and not from just after" (drift: Drift, past: u16) {
  crystal = Crystal { switched_on: 5s, drift }
  slot = Int(past) + 1
  start = crystal.reaches(clock.start_of(slot))
  expect [-1us, 0s, 1us].map(offset => crystal.first_slot_from(start + offset) - slot) == [0, 0, 1]
}
