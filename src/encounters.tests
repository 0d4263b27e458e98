import ./scenario_file

// Ben comes into range of Ana after 100 s, and restarts at 200 s.
fn two_radios() -> Links {
  plan = scenario_file.parse("""
    run 300s
    range 100
    party camp
      radio ana budget 1%
      at 0s 0 0
    party ridge
      radio ben budget 1%
      at 0s 200 0
      at 200s 0 0
    restart ben at 200s for 10s
    """)
  Links(plan, plan.radios.map(radio => radio.lives(0s, plan.length)))
}

test "an encounter needs both radios on and in range, so a restart begins another" {
  links = two_radios()
  expect links.encounters().map(encounter => encounter.during)
    == [Span { from: 100s, to: 200s }, Span { from: 210s, to: 300s }]
  expect links.between(1, 0).encounter_at(each(99s, 200s, 300s)) is none
}

test "the delay runs until each has heard the other" {
  var links = two_radios()
  edit encounter = links.between(0, 1).encounter_at(100s) else panic("they're in range")
  encounter.record(0, 110s, :primes)
  encounter.record(0, 120s, :primes)
  expect encounter.discovery is none

  encounter.record(1, 130s, :check_in)
  encounter.record(1, 140s, :primes)
  expect links.encounters()[0].discovery == Discovery { delay: 30s, means: :check_in }
}
