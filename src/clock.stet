// A radio's clock shows the time since it was switched on, and is cut into numbered slots.

pub const slot_length = 10ms

// Slots count from 1, so a radio's first wake comes only after it has slept enough to pay for it.
pub type Slot = Int where it >= 1

pub fn slot_at(time: Duration) -> Slot {
  require time >= 0s
  claim (result - 1) * slot_length.micros() <= time.micros() < result * slot_length.micros()

  time.micros() / slot_length.micros() + 1
}

pub fn start_of(slot: Slot) -> Duration { slot_length * (slot - 1) }

// Sums of times up to this are exact, so the proofs about time go this far. No run lasts this long,
// and even the fastest clock never shows it.
pub const longest_exact_time = 24h * 365 * 1_000

// Radios plan for clocks that run fast or slow by up to this many parts per million.
pub const tolerance_ppm = 50

// How far two clocks can move apart in `time`, if one is fast and the other slow.
pub fn max_divergence(time: Duration) -> Duration { time / (1_000_000 / (2 * tolerance_ppm)) }

expect max_divergence(100s) == slot_length
expect slot_at(0s) == 1 and slot_at(9_999us) == 1 and slot_at(10ms) == 2
expect start_of(1) == 0s and start_of(101) == 1s
