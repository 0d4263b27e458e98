import ./scenario_file

fn run_text(text: Str, introductions: Bool = true) -> Results {
  run(scenario_file.parse(text), introductions)
}

// Ana and Ben at camp for an hour, with `ana` and `ben` added to their lines.
fn run_pair(ana: Str = "", ben: Str = "", extra: Str = "") -> Results {
  run_text("""
    run 1h
    range 100
    party camp
      at 0s 0 0
      radio ana budget 1% on 0s {ana}
      radio ben budget 1% on 1.003s {ben}
    {extra}
    """)
}

fn Results.total(self, fate: Fate) -> Int { Purpose.all.sum(purpose => @count(purpose, fate)) }

fn Results.fates(self) -> List<Fate> { Fate.all.filter(fate => @total(fate) > 0) }

test "two radios first meet in the first of their waking slots that overlap" {
  // Ben's slot n begins during Ana's slot n + 100, and ends during her slot n + 101.
  var slot = 1
  while not wakes(slot) or not (wakes(slot + 100) or wakes(slot + 101)) { slot += 1 }
  delay = 10ms * (slot - 1) + if wakes(slot + 100) { 0s } else { 7ms }

  [encounter] = run_pair().encounters else panic("there's one pair")
  expect encounter.discovery == encounters.Discovery { delay, means: :primes }
}

fn wakes(slot: Int) -> Bool { slot % 251 == 0 or slot % 257 == 0 }

test "check-ins survive the worst drift that's allowed for, but not more" {
  expect run_pair("drift 50", "drift -50").fates() == [:kept]
  expect run_pair("drift 500", "drift -500").total(:drifted) > 0
}

test "a restart costs some check-ins, and then the radios find each other again" {
  results = run_pair(extra: "restart ben at 30m for 5m")
  expect results.fates() == [:kept, :restarted]
  expect results.encounters.size == 2 and results.encounters.all(one => one.discovery is not none)
  expect results.radios[1].usage.on == 55m - 1.003s
  expect results.radios[0].directory?.entries.get(1)?.sighting.boot == 1
}

test "a storm loses check-ins, and nobody is found while every packet is lost" {
  expect run_pair(extra: "loss 100% from 30m to 40m").fates() == [:kept, :packet_lost]
  expect run_pair(extra: "loss 100%").encounters[0].discovery is none
}

test "a radio that's off at the end has no directory" {
  results = run_pair(extra: "restart ana at 0s for 2h\nrestart ben at 59m for 1m")
  expect results.radios.all(one => one.directory is none) and results.encounters.is_empty()
  expect results.radios[0].usage == Usage {}
}

test "radios at the two ends of a chain know of each other, and never hear each other" {
  results = run_text("""
    run 1h
    range 100
    party west
      radio ana budget 2%
      at 0s -90 0
    party middle
      radio ben budget 2%
      at 0s 0 0
    party east
      radio cat budget 2%
      at 0s 90 0
    """)

  expect results.radios[0].directory?.entries.get(2)?.standing == :introduced(1)
  expect results.radios[2].directory?.entries.get(0)?.standing == :introduced(1)
  expect results.count(:introduction, :out_of_range) > 0
  expect results.count(:introduction, :kept) == 0
}

test "introductions at least halve the time that a newcomer needs to find a camp" {
  var text = "run 1h\nrange 100\nseed {each(1..=5)}\nparty camp\nat 0s 0 0\n"
  for number in 0..8 { text += "radio camp{number} budget 1%\n" }
  text += "party ridge\nradio ana budget 1%\nat 30m 9000 0\nat 31m 0 0"

  expect 2 * newcomer_wait(run_text(text)) < newcomer_wait(run_text(text, introductions: false))
}

fn newcomer_wait(results: Results) -> Duration {
  delays = results.encounters.filter(one => one.high == 8).map(one => {
    one.discovery?.delay else panic("she stays for longer than the bound")
  })

  delays.max() else panic("she reaches the camp")
}
