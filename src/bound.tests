import ./schedule { Budget, choose }

test "the bound is the smallest product of two different primes" {
  expect in_slots(choose(100), choose(100)) == 251 * 257
  expect in_slots(choose(100), choose(500)) == 251 * 53
  expect as_time(choose(10_000), choose(10_000)) == 150ms
}

test "the bound is the same from either side" (a: Budget, b: Budget) {
  expect in_slots(choose(a), choose(b)) == in_slots(choose(b), choose(a))
}
