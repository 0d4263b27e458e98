fn primes_for(budget: Budget) -> (Int, Int) {
  schedule = choose(budget)
  (schedule.small, schedule.large)
}

test "a smaller budget gets larger primes" {
  expect primes_for(10_000) == (3, 5)
  expect primes_for(500) == (53, 59)
  expect primes_for(100) == (251, 257)
  expect primes_for(1) == (24_989, 25_013)
}

test "a radio wakes on the multiples of either prime" {
  schedule = choose(10_000)
  var wakes = List<Int>(), slot = 0
  for _ in 0..8 {
    slot = schedule.next_wake(slot)
    wakes.push(slot)
  }

  expect wakes == [3, 5, 6, 9, 10, 12, 15, 18]
}
