// A radio's clock shows the time since it was switched on, and is cut into numbered slots.

pub const slot_length = 10ms

// Slots count from 1, so a radio's first wake comes only after it has slept enough to pay for it.
pub type Slot = Int where it >= 1

pub fn slot_at(time: Duration) -> Slot {
  require time >= 0s
  claim (result - 1) * slot_length.micros() <= time.micros() < result * slot_length.micros()

  time.micros() / slot_length.micros() + 1
}

pub fn start_of(slot: Slot) -> Duration { slot_length * (slot - 1) }

expect slot_at(0s) == 1 and slot_at(9_999us) == 1 and slot_at(10ms) == 2
expect start_of(1) == 0s and start_of(101) == 1s
