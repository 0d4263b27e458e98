// Primes 251 and 257, so it wakes at 2.5 s, 2.56 s, 5.01 s and so on.
fn sighting_at_zero() -> Sighting {
  Sighting { boot: 0, schedule: schedule.choose(100), taken: 0s, reading: 0s }
}

test "a fresh sighting needs one slot, and an hour-old one needs 73" {
  expect sighting_at_zero().window_after(0s) == Window { first: 251, last: 251 }
  expect sighting_at_zero().window_after(2.5s) == Window { first: 257, last: 257 }
  expect sighting_at_zero().window_after(1h) == Window { first: 360_021, last: 360_093 }
}

type Drift = Int where -50 <= it <= 50

test "the other radio wakes during the window" (mine: Drift, theirs: Drift, wait_ms: u32) {
  seen = sighting_at_zero()
  window = seen.window_after(Duration.from_ms(wait_ms))

  // Where the window's edges fall on the other radio's clock.
  rate = (1e6 + F64(theirs)) / (1e6 + F64(mine))
  opens = (F64(window.first - 1) * rate).floor().to_int() else panic("it's finite")
  closes = (F64(window.last) * rate).ceil().to_int() else panic("it's finite")
  expect seen.schedule.next_wake(opens) <= closes
}
