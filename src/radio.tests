const ana = 0
const ben = 1

test "a radio that's alone wakes on its primes" {
  var radio = Radio(ana, boot: 0, budget: 100), wakes = List<Int>()
  for _ in 0..4 {
    slot = radio.next_wake()
    expect radio.begin_slot(slot)
    wakes.push(slot)
  }

  expect wakes == [251, 257, 502, 514]
}

test "a packet tells a radio when its sender was switched on" {
  var radio = Radio(ana, boot: 0, budget: 100)
  radio.receive(Radio(ben, boot: 3, budget: 500).packet(20s), now: 50s)

  expect radio.directory.last_heard(ben) == 50s
  seen = radio.directory.entries[ben].sighting
  expect seen.boot == 3 and seen.schedule.small == 53 and seen.switched_on == 30s
}
