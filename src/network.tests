import ./diary { Appointment }
import ./scenario_file
import ./sighting { Sighting, Window }
import ./tests/generated { Expedition, QuickBudget }
import ./tests/helpers { expect_all_within_bound, fates, has_heard, run_pair, run_text, total }
import ./tests/samples
import ./watch_model

test "two radios first meet in the first of their waking slots that overlap" {
  // Ben's slot n begins during Ana's slot n + 100, and ends during her slot n + 101.
  var slot = 1
  while not wakes(slot) or not (wakes(slot + 100) or wakes(slot + 101)) { slot += 1 }
  delay = 10ms * (slot - 1) + if wakes(slot + 100) { 0s } else { 7ms }

  [encounter] = run_pair().encounters else panic("there's one pair")
  expect encounter.discovery == encounters.Discovery { delay, means: :primes }
}

fn wakes(slot: Int) -> Bool { slot % 251 == 0 or slot % 257 == 0 }

// Their primes overlap at 173 s and 473 s. The visitor is the caller in one case, and replies in
// the other.
test "radios that part and return between check-ins find each other by the next one" {
  (ana_on, ben_on) = each((0s, 1s), (1s, 0s))
  results = run_text("""
    run 30m
    range 0
    party camp
      radio ana budget 1% on {ana_on}
      at 0s 0 0
    party ridge
      radio ben budget 1% on {ben_on}
      at 200s 0 0
      at 201s 1 0
      at 202s 0 0
    """)

  expect results.encounters.filter_map(one => one.discovery?.means) == [Means.primes, :check_in]
}

// One of them hears the other at some time, and its reply is lost. It comes back to check in, and
// this time its call is heard, and the reply to that is lost.
test "a check-in that completes a discovery gets the credit, even if the reply is lost" {
  results = run_text("""
    run 15m
    range 0
    seed 34
    loss 40%
    party camp
      at 0s 0 0
      radio ana budget 1%
      radio ben budget 1%
    """)

  expect results.encounters[0].discovery?.means == :check_in
}

test "a visitor finds the radio that it woke for by introduction, and any other by chance" {
  results = run_text(samples.mast_camp)
  expect results.encounters.filter(one => one.low == 0).filter_map(one => one.discovery?.means)
    == [Means.introduction, :chance, :primes]
}

test "the seed switches a radio on at some time in the first minute" {
  waits = List.filled_by(100, seed => {
    1m
      - run_text(
        "run 1m\nrange 0\nseed {seed}\nparty camp\nat 0s 0 0\nradio ana budget 1%"
      ).radios[0].usage.on
  })

  expect waits.all(wait => wait < 1m)
  expect waits.any(wait => wait < 5s) and waits.any(wait => wait > 55s)
}

test "a loss of 0% loses no packet at all, and one of 100% loses every one" {
  loss = each(0, 100)
  plan = scenario_file.parse(
    "run 1s\nrange 0\nloss {loss}%\nparty camp\nat 0s 0 0\nradio a budget 1%\nradio b budget 1%"
  )
  var network = Network(plan, carries_introductions: true)
  for _ in 0..100_000 { expect network.loses_packet(0, 1, 0s) == (loss == 100) }
}

test "an appointment that the visitor's own restart cuts short is neither kept nor missed" {
  // They meet at 173 s. Nothing gets through after that, so each misses a check-in and its retries.
  var plan = scenario_file.parse("""
    run 5m
    range 0
    loss 100% from 200s to 5m
    party camp
      at 0s 0 0
      radio ana budget 1% on 0s
      radio ben budget 1% on 1s
    """)

  var network = Network(plan, carries_introductions: true)
  while network.step() is some(event) {
    if network.appointments.is_empty() { continue }
    for edit setup in plan.radios {
      setup.restarts = [scenario.Restart { at: event.time - 1ms, downtime: 0s }]
    }

    break
  }

  expect not network.appointments.is_empty() and run(plan).appointments.is_empty()
}

// Ana and Ben are awake together just once, when Ben wakes at 125 ms and calls.
test "a broadcast and its reply are lost independently, each at the scenario's rate" {
  var plan = scenario_file.parse("""
    run 140ms
    range 0
    loss 30%
    party camp
      at 0s 0 0
      radio ana budget 22% on 0s
      radio ben budget 22% on 25ms
    """)

  var calls_heard = 0, replies_heard = 0
  for seed in 0..4_000 {
    plan.seed = seed
    results = run(plan)
    (ben_heard, ana_heard) = (has_heard(results, 1, 0), has_heard(results, 0, 1))
    expect ana_heard or not ben_heard  // Only a call that's heard is answered.

    encounter = results.encounters[0]
    expect (encounter.low_has_heard, encounter.high_has_heard) == (ana_heard, ben_heard)
    expect (encounter.discovery is not none) == (ana_heard and ben_heard)
    if ana_heard { calls_heard += 1 }
    if ben_heard { replies_heard += 1 }
  }

  // These are 70% and 49% of the runs, give or take three standard deviations.
  expect (calls_heard - 2_800).abs() <= 87
  expect (replies_heard - 1_960).abs() <= 95
}

test "a radio that's off at the end has no directory" {
  results = run_pair(extra: "restart ana at 0s for 2h\nrestart ben at 59m for 1m")
  expect results.radios.all(one => one.directory is none) and results.encounters.is_empty()
  expect results.radios[0].usage == Usage {}
}

test "radios at the two ends of a chain know of each other, and never hear each other" {
  results = run_text(samples.chain)
  expect results.radios[0].directory?.entries.get(2)?.standing == :introduced(1)
  expect results.radios[2].directory?.entries.get(0)?.standing == :introduced(1)
  expect results.count(:introduction, :out_of_range) > 0
  expect results.count(:introduction, :kept) == 0
}

// The order is the one in NOTES.md.
table first_cause(is_unaffordable: Bool, is_lost: Bool, restarts: Bool, leaves: Bool) -> Fate {
  true  | _     | _     | _     => :unaffordable
  false | true  | _     | _     => :packet_lost
  false | false | true  | _     => :restarted
  false | false | false | true  => :out_of_range
  false | false | false | false => :drifted
}

// Ana's window runs from 100 s to 101 s. Each mishap falls just inside it, or just outside.
test "a miss is put down to its first cause, and to drift only if there's no other" {
  (is_unaffordable, is_lost) = (each(false, true), each(false, true))
  (restarts, leaves, is_late) = (each(false, true), each(false, true), each(false, true))
  plan = scenario_file.parse("""
    run 1h
    range 0
    party camp
      radio ana budget 1% on 0s
      at 0s 0 0
    party ridge
      radio ben budget 1% on 0s
      at 0s 1 0
      at {if is_late { 100.001s } else { 100s }} 0 0
      at {if leaves { 100.999s } else { 101s }} 0 0
      at 1h 1 0
    restart ben at 1s
    restart ben at {if restarts { 100.999s } else { 101s }}
    """)

  var network = Network(plan, carries_introductions: true)
  network.links.between(0, 1).last_loss = if is_lost { 100s } else { 99.999s }
  appointment = Appointment {
    purpose: each(Purpose.all),
    boot: 1,
    window: Window { first: 10_001, last: 10_100 },
    earlier_misses: 0,
  }

  miss = Miss {
    peer: 1,
    appointment,
    failure: if is_unaffordable { :unaffordable } else { :unanswered },
  }

  expect network.explain(0, miss, 101s)
    == first_cause(is_unaffordable, is_lost, restarts, leaves or is_late)
}

test "introductions at least halve the time that a newcomer needs to find a camp" {
  var text = "run 1h\nrange 100\nseed {each(1..=5)}\nparty camp\nat 0s 0 0\n"
  for number in 0..8 { text += "radio camp{number} budget 1%\n" }
  text += "party ridge\nradio ana budget 1%\nat 30m 9000 0\nat 31m 0 0"

  expect 2 * newcomer_wait(run_text(text)) < newcomer_wait(run_text(text, introductions: false))
}

fn newcomer_wait(results: Results) -> Duration {
  delays = results.encounters.filter(one => one.high == 8).map(one => {
    one.discovery?.delay else panic("she stays for longer than the bound")
  })

  delays.max() else panic("she reaches the camp")
}

test "without loss or drift, radios in range meet within their bound" (expedition: Expedition) {
  results = run(expedition.plan(loss: 0, drift_times: 0), introductions: each(true, false))
  expect_all_within_bound(results)
}

// They part for a moment every five minutes, and then have to find each other again.
test "two radios that are alone find each other only by their primes or a check-in" (
  budgets: [QuickBudget; 2],
  drift: scenario.Drift,
  loss: scenario.Loss,
  seed: u16,
) {
  var text = "run 2h\nrange 0\nseed {seed}\nparty camp\nat 0s 0 0\nradio ana budget 1%\n"
  text += "party ridge\nradio ben budget 1% drift {each(0, drift)}\n"
  for trip in 1..24 {
    text += "at {5m * trip} 0 0\nat {5m * trip + 1s} 1 0\nat {5m * trip + 2s} 0 0\n"
  }

  var plan = Scenario { ..scenario_file.parse(text), loss }
  for id, budget in budgets { plan.radios[id].budget = budget }
  for encounter in run(plan).encounters {
    expect encounter.discovery?.means is none | some(:primes | :check_in)
  }
}

test "a radio is listed as heard only if it was heard in range" (
  expedition: Expedition,
  loss: scenario.Loss,
) {
  results = run(expedition.plan(loss, drift_times: 1))
  for id, result in results.radios {
    known = result.directory else continue
    for other, entry in known.entries {
      if entry.standing is :introduced(_) { continue }
      expect results.encounters.any(one => {
        (one.low == id and one.high == other and one.low_has_heard)
          or (one.high == id and one.low == other and one.high_has_heard)
      })
    }
  }
}

test "a run can be repeated exactly" (expedition: Expedition, loss: scenario.Loss) {
  plan = expedition.plan(loss, drift_times: 1)
  (first, second) = (run(plan), run(plan))
  expect first.encounters == second.encounters and first.appointments == second.appointments
  expect first.radios.map(one => one.usage) == second.radios.map(one => one.usage)
}

// A budget of 22% gives the primes 11 and 13, so these offsets cover a whole period of both, with
// slots that line up and slots that don't.
test "for every offset between two clocks, they meet as soon as both are awake" {
  for offset_ms in 0..1_500 by 5 {
    var ms = offset_ms
    while not (is_awake_at(ms) and is_awake_at(ms - offset_ms)) { ms += 1 }

    results = run_text("""
      run 10s
      range 0
      party camp
        at 0s 0 0
        radio ana budget 22% on 0s
        radio ben budget 22% on {offset_ms}ms
      """)
    expect results.encounters[0].discovery?.delay == Duration.from_ms(ms - offset_ms)
    expect ms - offset_ms < 11 * 13 * 10
  }
}

fn is_awake_at(ms: Int) -> Bool { (ms / 10 + 1) % 11 == 0 or (ms / 10 + 1) % 13 == 0 }

// Steps through a run, and checks the rules at every wake, since a total at the end could hide a
// burst. It keeps its own count of what each radio spends, and the results have to agree.
pub fn run_checking_wakes(plan: Scenario) -> Results {
  var network = Network(plan, carries_introductions: true)
  var spent = List.filled(plan.radios.size, Usage {})
  var last_heard_at = Map<(RadioId, Size, RadioId), Duration>()
  while network.step() is some(event) {
    if not (event.begins and network.awake.has(event.id)) { continue }
    expect_wake_within_budget(network.stations[event.id], event, edit spent[event.id])
    if network.awake.size == 1 { continue }

    for id in network.awake {
      holder = network.stations[id]
      for other, entry in holder.radio.directory.entries {
        expect_true_sighting(holder, entry.sighting, network.stations[other], event.time)
        heard_at = network.stations[other].true_time_of(entry.sighting)
        edit latest = last_heard_at.get_or_insert((id, holder.radio.boot, other), 0s)
        expect heard_at >= latest
        latest = heard_at
      }
    }
  }

  for id, station in network.stations { spent[id].on = station.time_on_by(plan.length) }
  results = network.finish()
  expect results.radios.map(one => one.usage) == spent
  results
}

fn Station.time_on_by(self, time: Duration) -> Duration {
  @lives.sum(life => max(min(life.to, time) - life.from, 0s).micros()) * 1us
}

fn Station.crystal_in(self, boot: Size) -> Crystal {
  Crystal { switched_on: @lives[boot].from, drift: @setup.drift }
}

// When this radio was really heard, for a sighting of it.
fn Station.true_time_of(self, seen: Sighting) -> Duration {
  @crystal_in(seen.boot).reaches(seen.reading)
}

fn expect_wake_within_budget(station: Station, wake: Event, edit spent: Usage) {
  end = min(station.start_of(wake.slot + 1), station.life().to)
  spent.awake += end - wake.time
  expect spent.awake * 10_000 <= station.time_on_by(end) * station.setup.budget
  if station.is_in_prime_slot() { spent.prime_slots += 1 } else { spent.extra_slots += 1 }
}

// By its sighting, the holder can tell what the other's clock would show now, had it not restarted.
// That may be off by 100 ppm of the sighting's age, and by a little rounding.
fn expect_true_sighting(holder: Station, seen: Sighting, other: Station, time: Duration) {
  now = holder.crystal().shows(time)
  truth = other.crystal_in(seen.boot).shows(time)
  expect (now - seen.switched_on() - truth).abs() <= (now - seen.taken) / 10_000 + 100us
  expect seen.schedule == other.radio.meter.schedule
}

// Runs a scenario with no watch, and notes what one radio knows as it goes.
pub fn history_of(plan: Scenario, id: RadioId, introductions: Bool) -> watch_model.History {
  var network = Network(plan, introductions), known = Map<Duration, Directory>()
  while network.step() is some(event) {
    if event.begins and network.awake.has(id) {
      expect event.time % watch_model.tick == 0s
      known[event.time] = network.stations[id].radio.directory
    }
  }

  watch_model.History { watch: id, lives: network.stations.map(station => station.lives), known }
}

pub data SlotRecord { start: Duration, was_awake: Bool }
pub data LifeRecord { during: Span, slots: List<SlotRecord> }

// Steps through a run, and returns every slot of every life of each radio.
pub fn record_slots(plan: Scenario, introductions: Bool) -> List<List<LifeRecord>> {
  var network = Network(plan, introductions), wakes = Set<(RadioId, Duration)>()
  while network.step() is some(event) {
    if event.begins and network.awake.has(event.id) { wakes.add((event.id, event.time)) }
  }

  List.filled_by(plan.radios.size, id => network.stations[id].lives.map(during => {
    crystal = Crystal { switched_on: during.from, drift: plan.radios[id].drift }
    slots = List.filled_by(clock.slot_at(crystal.shows(during.to - 1us)), past => {
      start = crystal.reaches(10ms * past)
      SlotRecord { start, was_awake: wakes.has((id, start)) }
    })

    LifeRecord { during, slots }
  }))
}
