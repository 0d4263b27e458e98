import ./scenario_file

// Ben comes into range of Ana after 100 s, and restarts at 200 s.
fn two_radios() -> Links {
  plan = scenario_file.parse("""
    run 300s
    range 100
    party camp
      radio ana budget 1%
      at 0s 0 0
    party ridge
      radio ben budget 1%
      at 0s 200 0
      at 200s 0 0
    restart ben at 200s for 10s
    """)
  Links(plan, plan.radios.map(radio => radio.lives(0s, plan.length)))
}

test "an encounter needs both radios on and in range, so a restart begins another" {
  links = two_radios()
  expect links.encounters().map(encounter => encounter.during)
    == [Span { from: 100s, to: 200s }, Span { from: 210s, to: 300s }]
  expect links.between(1, 0).encounter_at(each(99s, 200s, 300s)) is none
}

test "the delay runs until each has heard the other" {
  var links = two_radios()
  edit encounter = links.between(0, 1).encounter_at(100s) else panic("they're in range")
  encounter.record(0, 110s, :primes)
  encounter.record(0, 120s, :primes)
  expect encounter.discovery is none

  encounter.record(1, 130s, :check_in)
  encounter.record(1, 140s, :primes)
  expect links.encounters()[0].discovery == Discovery { delay: 30s, means: :check_in }
}

type Second = Int where 0 <= it <= 24

// It walks along a line, and reaches a place every ten seconds.
data Walker { on: Second, places: [u8; 3], restarts: List<(Second, Second)> }

// In tenths of a millimeter, which is exact.
fn Walker.place_at(self, ms: Int) -> Int {
  (from, to) = (Int(@places[ms / 10_000]), Int(@places[ms / 10_000 + 1]))
  from * 10_000 + (to - from) * (ms % 10_000)
}

fn Walker.is_on_at(self, ms: Int) -> Bool {
  ms / 1_000 >= @on and not @restarts.any(((at, downtime)) => at <= ms / 1_000 < at + downtime)
}

// The network's tests of the bound take its list of encounters on trust, so this checks that list.
test "two radios are in an encounter exactly when both are on and in range" (walkers: [Walker; 3]) {
  var text = "run 20s\nrange 100\n"
  for id, walker in walkers {
    text += "party p{id}\nradio r{id} budget 1%\n"
    for stop, x in walker.places { text += "at {stop * 10}s {x} 0\n" }
    for (at, downtime) in walker.restarts { text += "restart r{id} at {at}s for {downtime}s\n" }
  }

  plan = scenario_file.parse(text)
  var links = Links(plan, List.filled_by(3, id => plan.radios[id].lives(1s * walkers[id].on, 20s)))
  listed = links.encounters()
  for (low, high) in [(0, 1), (0, 2), (1, 2)] {
    (a, b) = (walkers[low], walkers[high])
    for ms in 0..20_000 by 125 {
      beyond = (a.place_at(ms) - b.place_at(ms)).abs() - 100 * 10_000
      if beyond == 0 { continue }  // The instant at which they part belongs to no encounter.
      can_meet = beyond < 0 and a.is_on_at(ms) and b.is_on_at(ms)
      expect (links.between(low, high).encounter_at(1ms * ms) is not none) == can_meet
      expect links.between(low, high).is_open_at(1ms * ms, plan.length) == can_meet
      expect listed.count(one => (one.low, one.high) == (low, high) and one.during.has(1ms * ms))
        == if can_meet { 1 } else { 0 }
    }
  }
}
