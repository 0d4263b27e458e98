test "an extra slot has to be earned first" {
  var meter = Meter(100)  // A fifth of 1% is one slot in 500.
  expect not meter.admit(499, wants_extra: true)
  expect meter.admit(500, wants_extra: true)
  expect not meter.admit(501, wants_extra: true)
}

test "a prime slot is never refused, and costs no savings" {
  var meter = Meter(100)
  expect meter.admit(251, wants_extra: false)
  expect meter.admit(502, wants_extra: true)
  expect meter.savings(502) == 1
}

test "a radio that asks for every slot gets most of its budget, and no more" {
  budget = each(10, 100, 500, 2_000)
  var meter = Meter(budget), awake = 0
  for slot in 1..=100_000 {
    if meter.admit(slot, wants_extra: true) { awake += 1 }
    expect awake * 10_000 <= budget * slot
  }

  expect awake * 10_000 >= budget * 80_000
}
