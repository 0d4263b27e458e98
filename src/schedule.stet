// The two primes that a radio wakes on, and how it chooses them.
import ./clock { Slot }

// The share of its slots that a radio may be awake for, in hundredths of a percent.
pub type Budget = Int where 1 <= it <= whole_budget
pub const whole_budget = 10_000

// The smallest budget, 0.01%, gets these two primes, and no budget needs larger ones.
const second_largest_prime = 24_989
const largest_prime = 25_013

pub type Schedule { pub readonly small: Int, pub readonly large: Int } where 2 <= small < large
  claim is_prime(@small) and is_prime(@large)
  claim @large <= largest_prime
  claim 3 * @large <= 5 * @small

pub spec fn is_prime(n: Int) -> Bool {
  n >= 2 and every divisor in 2..n { n % divisor != 0 }
}

fn has_no_divisor(n: Int) -> Bool {
  require n >= 2
  claim result == is_prime(n)

  var divisor = 2
  while divisor * divisor <= n {
    if n % divisor == 0 { return false }
    divisor += 1
  }

  proof no_large_divisor(n, divisor)
  true
}

// A divisor above the square root would have a partner below it.
proof fn no_large_divisor(n: Int, root: Int) {
  require n >= 2, root >= 2, root * root > n, every tried in 2..root { n % tried != 0 }
  claim is_prime(n)

  prove every divisor in root..n { n % divisor != 0 } by {
    prove if n % divisor == 0 { 2 <= n / divisor < root and n % (n / divisor) == 0 }
  }
}

// So the search for a schedule can't step past them. Both are below 159 squared.
proof fn largest_two_are_prime() {
  claim is_prime(second_largest_prime) and is_prime(largest_prime)

  no_large_divisor(second_largest_prime, 159)
  no_large_divisor(largest_prime, 159)
}

// Each of these primes is at most five thirds of the one before it.
const ladder = [
  3, 5, 7, 11, 17, 23, 37, 61, 101, 167, 277, 461, 761, 1_259, 2_089, 3_469, 5_779, 9_631, 16_033,
  25_013,
]

proof fn a_prime_comes_soon(n: Int) {
  require 2 <= n < largest_prime
  claim any prime in ladder { n < prime and 3 * prime <= 5 * n and is_prime(prime) }

  prove every prime in ladder { is_prime(prime) } by { no_large_divisor(prime, min(prime, 159)) }
}

fn prime_after(n: Int) -> Int {
  require n >= 2
  proved require n < largest_prime
  claim n < result <= largest_prime and is_prime(result)
  claim 3 * result <= 5 * n
  claim every skipped in n + 1..result { not is_prime(skipped) }

  proof largest_two_are_prime()
  proof a_prime_comes_soon(n)
  var candidate = n + 1
  while not has_no_divisor(candidate) {
    invariant candidate <= largest_prime
    decreases largest_prime - candidate

    candidate += 1
  }

  candidate
}

// Whether 1/small + 1/large is at most four fifths of the budget. The last fifth is kept for
// appointments.
pub spec fn fits_budget(schedule: Schedule, budget: Budget) -> Bool {
  (p, q) = (schedule.small, schedule.large)
  5 * whole_budget * (p + q) <= 4 * budget * p * q
}

fn Schedule.fits(self, budget: Budget) -> Bool {
  5 * whole_budget * (@small + @large) <= 4 * budget * @small * @large
}

// Returns the first two consecutive primes that fit. Primes that are close together give the
// shortest wait between radios that have the same budget.
pub fn choose(budget: Budget) -> Schedule {
  claim fits_budget(result, budget)
  claim every between in result.small + 1..result.large { not is_prime(between) }
  claim never panics
  claim terminates

  proof largest_two_are_prime()
  var schedule = Schedule { small: 2, large: 3 }
  while not schedule.fits(budget) {
    decreases largest_prime - schedule.large

    schedule = Schedule { small: schedule.large, large: prime_after(schedule.large) }
  }

  schedule
}

pub fn Schedule.wakes_in(self, slot: Int) -> Bool {
  // The bound's proof counts on exactly these slots.
  claim result == any prime in [@small, @large] { slot % prime == 0 }

  slot % @small == 0 or slot % @large == 0
}

// Returns the first waking slot after `slot`.
pub fn Schedule.next_wake(self, slot: Int) -> Slot {
  require slot >= 0
  claim slot < result <= slot + @small and @wakes_in(result)
  claim every skipped in slot + 1..result { not @wakes_in(skipped) }

  min(next_multiple(@small, slot), next_multiple(@large, slot))
}

fn next_multiple(prime: Int, slot: Int) -> Int {
  require prime >= 2, slot >= 0
  claim slot < result <= slot + prime and result % prime == 0
  claim every skipped in slot + 1..result { skipped % prime != 0 }

  (slot / prime + 1) * prime
}
