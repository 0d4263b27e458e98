// What one radio has learned about when another wakes.
part proofs/sighting

import ./clock { Slot, longest_exact_time }
import ./schedule { Schedule }

pub data Sighting {
  boot: Size,  // how many times the other radio had restarted
  schedule: Schedule,
  taken: Duration,    // when somebody heard it, on the clock of whoever holds the sighting
  reading: Duration,  // what the other radio's own clock showed then
} where reading >= 0s

// When the other radio's clock showed zero, on the holder's clock.
pub fn Sighting.switched_on(self) -> Duration { @taken - @reading }

// Returns the same sighting for a clock that's ahead by `lead`.
pub fn Sighting.shifted(self, lead: Duration) -> Sighting {
  Sighting { ..self, taken: @taken + lead }
}

// Whether the other radio was really heard later for this sighting than for that one. Only its own
// clock can tell, since each clock that a sighting has passed through runs at its own rate.
pub spec fn Sighting.was_heard_after(self, other: Sighting) -> Bool {
  @boot > other.boot or (@boot == other.boot and @reading > other.reading)
}

pub fn Sighting.is_newer_than(self, other: Sighting) -> Bool {
  (@boot, @reading) > (other.boot, other.reading)
}

// A run of the holder's own slots.
pub data Window { first: Slot, last: Slot } where first <= last

// Returns the first window after `time` that's sure to catch the other radio awake, unless it has
// restarted or a clock is out of tolerance. It's wider the older the sighting is.
pub fn Sighting.window_after(self, time: Duration) -> Window {
  require time >= @taken, time >= 0s
  claim result.first > clock.slot_at(time)

  // Drift can't make the holder miss the other radio. The margin is 100 ppm where the worst case is
  // 100.005, so this can't be promised of a sighting that's many days old.
  spec is_recent =
    time - @taken <= 24h and time <= longest_exact_time and @switched_on() >= -longest_exact_time
  claim if is_recent {
    any slot: Slot { @schedule.wakes_in(slot) and catches(self, result, slot) }
  }

  var their_slot = clock.slot_at(time - @switched_on())
  loop {
    their_slot = @schedule.next_wake(their_slot)
    middle = @switched_on() + clock.start_of(their_slot) + clock.slot_length / 2
    margin = clock.max_divergence(middle - @taken)
    if middle - margin > time and clock.slot_at(middle - margin) > clock.slot_at(time) {
      window = Window {
        first: clock.slot_at(middle - margin),
        last: clock.slot_at(middle + margin),
      }

      prove if is_recent { catches(self, window, their_slot) } by {
        margin_covers_drift(self, window, their_slot, (middle - @taken).micros())
      }

      return window
    }
  }
}
