// What it means for a window to catch another radio awake, and why its margin is enough for drift.
part of sighting

// Whether the other radio's slot and the window overlap in true time, by more than rounding could
// undo. Since the sighting, each clock has counted its rate in microseconds every second.
spec fn overlaps(
  seen: Sighting,
  window: Window,
  our_rate: Int,
  slot: Int,
  their_rate: Int,
) -> Bool {
  length = clock.slot_length.micros()
  spare = 1_000
  window_opens = (window.first - 1) * length - seen.taken.micros()
  window_closes = window.last * length - seen.taken.micros()
  slot_begins = (slot - 1) * length - seen.reading.micros()
  (slot_begins + spare) * our_rate <= window_closes * their_rate
    and window_opens * their_rate <= (slot_begins + length - spare) * our_rate
}

// Whether they overlap for any two clocks that are each off by up to 50 ppm.
spec fn catches(seen: Sighting, window: Window, slot: Int) -> Bool {
  every our_rate in 999_950..=1_000_050 {
    every their_rate in 999_950..=1_000_050 { overlaps(seen, window, our_rate, slot, their_rate) }
  }
}

// `age` is the time from the sighting to the middle of the slot, on the other radio's clock.
proof fn margin_covers_drift(seen: Sighting, window: Window, slot: Int, age: Int) {
  spec length = clock.slot_length.micros()

  require age == (slot - 1) * length + length / 2 - seen.reading.micros()
  require 0 <= age <= 25h.micros()
  require (window.first - 1) * length - seen.taken.micros() <= age - age / 10_000
  require window.last * length - seen.taken.micros() >= age + age / 10_000

  claim catches(seen, window, slot)

  (earliest, latest) = (age - age / 10_000, age + age / 10_000)
  prove every our_rate in 999_950..=1_000_050 {
    every their_rate in 999_950..=1_000_050 { overlaps(seen, window, our_rate, slot, their_rate) }
  } by {
    // The slot reaches 5 ms to each side of its middle. Less the spare millisecond, that covers
    // what the margin lacks when their clock is the slowest.
    prove (age - 4_000) * our_rate <= latest * 999_950 <= latest * their_rate

    // And likewise when it's the fastest.
    prove earliest * their_rate <= earliest * 1_000_050 <= (age + 4_000) * our_rate
  }
}
