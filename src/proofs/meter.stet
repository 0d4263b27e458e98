// Why a radio that listens stays within its budget, although it looks only two prime slots ahead.
part of meter

spec fn is_multiple(primes: Schedule, slot: Int) -> Bool {
  slot % primes.small == 0 or slot % primes.large == 0
}

// Whether a radio that has been awake for `awake` slots by `slot` is within its budget then, and
// after any one or two later prime slots.
spec fn leaves_enough(primes: Schedule, budget: Int, slot: Int, awake: Int) -> Bool {
  awake * 10_000 <= budget * slot
    and every first: Int {
      if slot < first and is_multiple(primes, first) { (awake + 1) * 10_000 <= budget * first }
    }
    and every first: Int, second: Int {
      if slot < first < second and is_multiple(primes, first) and is_multiple(primes, second) {
        (awake + 2) * 10_000 <= budget * second
      }
    }
}

// Whether one more wake, at `slot`, fits a budget that keeps nothing back for uneven slots.
pub spec fn Meter.can_pay_for(self, slot: Int) -> Bool {
  @slot_cost == 10_000 and leaves_enough(@schedule, @budget, slot, @prime_slots + @extra_slots + 1)
}

// Two slots are earned from one multiple of a radio's smaller prime to the next.
proof fn earns_two(primes: Schedule, budget: Budget) {
  require fits_budget(primes, budget)
  claim budget * primes.small >= 20_000
}

// Of three prime slots, two are multiples of one prime. So two slots are earned in between.
proof fn pair_pays_for_itself(primes: Schedule, budget: Budget, slot: Int) {
  require fits_budget(primes, budget)
  claim every first: Int, second: Int {
    if slot < first < second
        and is_multiple(primes, slot)
        and is_multiple(primes, first)
        and is_multiple(primes, second) {
      budget * slot + 20_000 <= budget * second
    }
  } by {
    earns_two(primes, budget)
    multiples_are_apart(primes.small, slot, first, second)
    multiples_are_apart(primes.large, slot, first, second)  // It may be either prime.
  }
}

proof fn multiples_are_apart(prime: Int, a: Int, b: Int, c: Int) {
  require prime > 0, a < b < c
  claim if a % prime == 0 and b % prime == 0 { b - a >= prime }
  claim if a % prime == 0 and c % prime == 0 { c - a >= prime }
  claim if b % prime == 0 and c % prime == 0 { c - b >= prime }
}
