fn primes_for(budget: Budget) -> (Int, Int) {
  schedule = choose(budget)
  (schedule.small, schedule.large)
}

test "a smaller budget gets larger primes" {
  expect primes_for(10_000) == (3, 5)
  expect primes_for(500) == (53, 59)
  expect primes_for(100) == (251, 257)
  expect primes_for(1) == (24_989, 25_013)
}

test "a radio wakes on the multiples of either prime" {
  schedule = choose(10_000)
  var wakes = List<Int>(), slot = 0
  for _ in 0..8 {
    slot = schedule.next_wake(slot)
    wakes.push(slot)
  }

  expect wakes == [3, 5, 6, 9, 10, 12, 15, 18]
}

test "every budget gets the first two consecutive primes that fit four fifths of it" {
  var primes: List<Int> = [2]
  for n in 3..26_000 {
    if primes.first_items(40).all(prime => n % prime != 0) { primes.push(n) }  // The 40th is 173.
  }

  var at = 0
  for budget in reverse 1..=10_000 {
    share = F64(budget) / 10_000.0
    while 1.0 / F64(primes[at]) + 1.0 / F64(primes[at + 1]) > 0.8 * share { at += 1 }
    expect primes_for(budget) == (primes[at], primes[at + 1])
  }
}
