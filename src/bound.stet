// How long two radios can take to meet on their primes alone.
part proofs/bound

import ./clock { slot_length }
import ./schedule { Schedule, is_prime }

// Returns the smallest product of two different primes, one from each radio.
pub fn in_slots(a: Schedule, b: Schedule) -> Int {
  claim every p in [a.small, a.large] {
    every q in [b.small, b.large] { p == q or result <= p * q }
  }

  claim any p in [a.small, a.large] {
    any q in [b.small, b.large] { p != q and result == p * q }
  }

  claim never panics

  (of_a, of_b) = best_primes(a, b)
  of_a * of_b
}

pub fn as_time(a: Schedule, b: Schedule) -> Duration {
  claim result.micros() == in_slots(a, b) * slot_length.micros()

  slot_length * in_slots(a, b)
}

fn best_primes(a: Schedule, b: Schedule) -> (Int, Int) {
  if a.small != b.small { return (a.small, b.small) }
  if a.large < b.large { (a.large, b.small) } else { (a.small, b.large) }
}

// Whether a radio that was switched on at `on` begins a waking slot at `time`, if it has no drift.
// Both are in microseconds.
pub spec fn wakes_at(schedule: Schedule, on: Int, time: Int) -> Bool {
  length = slot_length.micros()
  slot = (time - on) / length + 1
  time >= on
    and (time - on) % length == 0
    and (slot % schedule.small == 0 or slot % schedule.large == 0)
}

// Whenever the two radios were switched on, and whenever they came into range, each begins a waking
// slot before the bound has passed, and the later one begins while the earlier is still awake.
pub proof fn awake_together_in_time(a: Schedule, a_on: Int, b: Schedule, b_on: Int, from: Int) {
  require 0 <= a_on <= from, 0 <= b_on <= from
  claim {
    (a_wakes, b_wakes) = meeting(a, a_on, b, b_on, from)
    deadline = from + in_slots(a, b) * slot_length.micros()
    wakes_at(a, a_on, a_wakes)
      and from <= a_wakes < deadline
      and wakes_at(b, b_on, b_wakes)
      and from <= b_wakes < deadline
      and -slot_length.micros() < a_wakes - b_wakes < slot_length.micros()
  }

  (p, q) = best_primes(a, b)
  steps_reach_both(p, first_slot(a_on, from), q, first_slot(b_on, from))
}
