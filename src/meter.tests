test "an extra slot has to be earned first" {
  var meter = Meter(100)  // A fifth of 1% is one slot in 500.
  expect not meter.admit(499, wants_extra: true)
  expect meter.admit(500, wants_extra: true)
  expect not meter.admit(501, wants_extra: true)
}

test "a prime slot is never refused, and costs no savings" {
  var meter = Meter(100)
  expect meter.admit(251, wants_extra: false)
  expect meter.admit(502, wants_extra: true)
  expect meter.savings(502) == 1
}

test "a radio that asks for every slot gets most of its budget, and no more" {
  budget = each(10, 100, 500, 2_000)
  var meter = Meter(budget), awake = 0
  for slot in 1..=100_000 {
    if meter.admit(slot, wants_extra: true) { awake += 1 }
    expect awake * 10_000 <= budget * slot
  }

  expect awake * 10_000 >= budget * 80_000
}

// Tells a radio to listen in the slots `first..=last`, and returns those that it slept through.
fn Meter.listen(edit self, first: Slot, last: Slot) -> List<Int> {
  var refused = List<Int>()
  for slot in @slot + 1..=last {
    is_awake = @admit(slot, wants_extra: false, listens: slot >= first)
    if slot >= first and not is_awake { refused.push(slot) }
  }

  refused
}

test "a radio on a budget of 100% can listen all the time" {
  var meter = Meter(10_000, drifts: each(false, true))
  expect meter.listen(1, 15_000).is_empty()
  expect (meter.prime_slots, meter.extra_slots) == (7_000, 8_000)
}

// In 100,000 slots, a 5% radio is allowed 5,000. Its primes take 3,549, and 1,000 are savings.
test "listening spends what the primes have left before it spends the savings" {
  var meter = Meter(500)
  expect meter.listen(99_601, 100_000).is_empty() and meter.savings(100_001) == 1_000
  expect meter.listen(100_001, 101_000).is_empty()

  // Of 5,050, primes have taken 3,584 and listening 1,352. Two more prime slots are about to come.
  expect meter.savings(101_001) == 112
  expect not meter.listen(101_001, 101_200).is_empty()
  expect not meter.admit(101_201, wants_extra: true)
}

test "a slot with several reasons is counted once" {
  var meter = Meter(100)
  expect meter.admit(500, wants_extra: true, listens: true)
  expect meter.admit(502, wants_extra: true, listens: true)
  expect (meter.prime_slots, meter.extra_slots, meter.savings(503)) == (1, 1, 0)
}

// Whether a radio that has been awake for `so_far` slots by `slot` is over its budget then, or will
// be by its primes alone.
fn goes_over(budget: Budget, primes: Schedule, slot: Int, so_far: Int) -> Bool {
  var awake = so_far
  for later in slot..slot + 10 * primes.large {
    if later > slot and (later % primes.small == 0 or later % primes.large == 0) { awake += 1 }
    if awake * 10_000 > budget * later { return true }
  }

  false
}

test "listening is refused exactly when it would break the budget, then or later" {
  budget = each(100, 500, 2_200, 4_286, 5_000, 6_666, 6_667, 9_999)
  start = each(1, 1_000)
  var meter = Meter(budget), awake = 0, planned = meter.next_listening_wake(start)
  for slot in 1..=5_000 {
    wakes = meter.schedule.wakes_in(slot)
      or (slot >= start and not goes_over(budget, meter.schedule, slot, awake + 1))
    expect meter.admit(slot, wants_extra: false, listens: slot >= start) == wakes
    expect (slot == planned) == wakes
    if wakes {
      awake += 1
      planned = meter.next_listening_wake(max(start, slot + 1))
    }
  }
}
