// The Chinese remainder theorem for two primes, which finds the slot in which two radios meet.
part of bound

// When each radio begins its half of a meeting, in microseconds.
spec fn meeting(a: Schedule, a_on: Int, b: Schedule, b_on: Int, from: Int) -> (Int, Int) {
  (p, q) = best_primes(a, b)
  a_slot = first_slot(a_on, from)
  b_slot = first_slot(b_on, from)
  steps = steps_to_both(p, a_slot, q, b_slot)
  length = slot_length.micros()
  (a_on + (a_slot + steps - 1) * length, b_on + (b_slot + steps - 1) * length)
}

// The first slot that begins at or after `from`.
spec fn first_slot(on: Int, from: Int) -> Int {
  (from - on + slot_length.micros() - 1) / slot_length.micros() + 1
}

// Euclid's algorithm: `divisor` divides both numbers, and is a whole combination of them.
spec data Euclid { divisor: Int, x: Int, y: Int, m_parts: Int, n_parts: Int }

spec fn euclid(m: Int, n: Int) -> Euclid {
  require m > 0, n >= 0
  claim result.divisor > 0 and result.divisor == result.x * m + result.y * n
  claim m == result.divisor * result.m_parts and n == result.divisor * result.n_parts
  decreases n

  if n == 0 {
    return Euclid { divisor: m, x: 1, y: 0, m_parts: 1, n_parts: 0 }
  }

  inner = euclid(n, m % n)
  Euclid {
    divisor: inner.divisor,
    x: inner.y,
    y: inner.x - m / n * inner.y,
    m_parts: m / n * inner.m_parts + inner.n_parts,
    n_parts: inner.m_parts,
  }
}

proof fn only_factors(prime: Int, factor: Int, parts: Int) {
  require is_prime(prime), factor > 0, prime == factor * parts
  claim factor == 1 or factor == prime

  prove prime % factor == 0 and factor <= prime
}

proof fn primes_combine_to_one(p: Int, q: Int) {
  require is_prime(p), is_prime(q), p != q
  claim euclid(p, q).x * p + euclid(p, q).y * q == 1

  found = euclid(p, q)
  only_factors(p, found.divisor, found.m_parts)  // Their common divisor is 1 or p.
  only_factors(q, found.divisor, found.n_parts)  // It's also 1 or q, so it's 1.
}

// How many slots it takes until `m` has reached a multiple of `p`, and `n` one of `q`, at once.
spec fn steps_to_both(p: Int, m: Int, q: Int, n: Int) -> Int {
  require p >= 2, q >= 2

  found = euclid(p, q)
  steps = -m * found.y * q - n * found.x * p
  steps - rounds(steps, p * q) * p * q
}

// Divides, rounding down even if `steps` is negative.
spec fn rounds(steps: Int, period: Int) -> Int {
  require period > 0
  claim 0 <= steps - result * period < period

  if steps % period < 0 { steps / period - 1 } else { steps / period }
}

proof fn steps_reach_both(p: Int, m: Int, q: Int, n: Int) {
  require is_prime(p), is_prime(q), p != q
  claim 0 <= steps_to_both(p, m, q, n) < p * q
  claim (m + steps_to_both(p, m, q, n)) % p == 0 and (n + steps_to_both(p, m, q, n)) % q == 0

  primes_combine_to_one(p, q)
}
