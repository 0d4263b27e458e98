// The network's own rules, and three ways to look inside a run, for the tests in tests/.
import ./clock
import ./crystal { Crystal }
import ./directory { Directory }
import ./results { Usage }
import ./scenario_file
import ./sighting { Sighting }
import ./tests/generated { Expedition }
import ./tests/helpers { has_heard, run_text }
import ./watch_model

test "the seed switches a radio on at some time in the first minute" {
  waits = List.filled_by(100, seed => {
    1m
      - run_text(
        "run 1m\nrange 0\nseed {seed}\nparty camp\nat 0s 0 0\nradio ana budget 1%"
      ).radios[0].usage.on
  })

  expect waits.all(wait => wait < 1m)
  expect waits.any(wait => wait < 5s) and waits.any(wait => wait > 55s)
}

test "a run can be repeated exactly" (expedition: Expedition, loss: scenario.Loss) {
  plan = expedition.plan(loss, drift_times: 1)
  (first, second) = (run(plan), run(plan))
  expect first.encounters == second.encounters and first.appointments == second.appointments
  expect first.radios.map(one => one.usage) == second.radios.map(one => one.usage)
}

test "a loss of 0% loses no packet at all, and one of 100% loses every one" {
  loss = each(0, 100)
  plan = scenario_file.parse(
    "run 1s\nrange 0\nloss {loss}%\nparty camp\nat 0s 0 0\nradio a budget 1%\nradio b budget 1%"
  )
  var network = Network(plan, carries_introductions: true)
  for _ in 0..100_000 { expect network.loses_packet(0, 1, 0s) == (loss == 100) }
}

// Ana and Ben are awake together just once, when Ben wakes at 125 ms and calls.
test "a broadcast and its reply are lost independently, each at the scenario's rate" {
  var plan = scenario_file.parse("""
    run 140ms
    range 0
    loss 30%
    party camp
      at 0s 0 0
      radio ana budget 22% on 0s
      radio ben budget 22% on 25ms
    """)

  var calls_heard = 0, replies_heard = 0
  for seed in 0..4_000 {
    plan.seed = seed
    results = run(plan)
    (ben_heard, ana_heard) = (has_heard(results, 1, 0), has_heard(results, 0, 1))
    expect ana_heard or not ben_heard  // Only a call that's heard is answered.

    encounter = results.encounters[0]
    expect (encounter.low_has_heard, encounter.high_has_heard) == (ana_heard, ben_heard)
    expect (encounter.discovery is not none) == (ana_heard and ben_heard)
    if ana_heard { calls_heard += 1 }
    if ben_heard { replies_heard += 1 }
  }

  // These are 70% and 49% of the runs, give or take three standard deviations.
  expect (calls_heard - 2_800).abs() <= 87
  expect (replies_heard - 1_960).abs() <= 95
}

test "an appointment that the visitor's own restart cuts short is neither kept nor missed" {
  // They meet at 173 s. Nothing gets through after that, so each misses a check-in and its retries.
  var plan = scenario_file.parse("""
    run 5m
    range 0
    loss 100% from 200s to 5m
    party camp
      at 0s 0 0
      radio ana budget 1% on 0s
      radio ben budget 1% on 1s
    """)

  var network = Network(plan, carries_introductions: true)
  while network.step() is some(edge) {
    if network.appointments.is_empty() { continue }
    for edit setup in plan.radios {
      setup.restarts = [scenario.Restart { at: edge.time - 1ms, downtime: 0s }]
    }

    break
  }

  expect not network.appointments.is_empty() and run(plan).appointments.is_empty()
}

// Steps through a run, and checks the rules at every wake, since a total at the end could hide a
// burst. It keeps its own count of what each radio spends, and the results have to agree.
pub fn run_checking_wakes(plan: Scenario) -> Results {
  var network = Network(plan, carries_introductions: true)
  var spent = List.filled(plan.radios.size, Usage {})
  var last_heard_at = Map<(RadioId, Size, RadioId), Duration>()
  while network.step() is some(edge) {
    if not (edge.begins and network.awake.has(edge.id)) { continue }
    expect_wake_within_budget(network.stations[edge.id], edge, edit spent[edge.id])
    if network.awake.size == 1 { continue }

    for id in network.awake {
      holder = network.stations[id]
      for other, entry in holder.radio.directory.entries {
        expect_true_sighting(holder, entry.sighting, network.stations[other], edge.time)
        heard_at = network.stations[other].true_time_of(entry.sighting)
        edit latest = last_heard_at.get_or_insert((id, holder.radio.boot, other), 0s)
        expect heard_at >= latest
        latest = heard_at
      }
    }
  }

  for id, station in network.stations { spent[id].on = station.time_on_by(plan.length) }
  results = network.finish()
  expect results.radios.map(one => one.usage) == spent
  results
}

fn Station.time_on_by(self, time: Duration) -> Duration {
  @lives.sum(life => max(min(life.to, time) - life.from, 0s).micros()) * 1us
}

fn Station.crystal_in(self, boot: Size) -> Crystal {
  Crystal { switched_on: @lives[boot].from, drift: @setup.drift }
}

// When this radio was really heard, for a sighting of it.
fn Station.true_time_of(self, seen: Sighting) -> Duration {
  @crystal_in(seen.boot).reaches(seen.reading)
}

fn expect_wake_within_budget(station: Station, wake: SlotEdge, edit spent: Usage) {
  end = min(station.start_of(wake.slot + 1), station.lives[station.radio.boot].to)
  spent.awake += end - wake.time
  expect spent.awake * 10_000 <= station.time_on_by(end) * station.setup.budget
  if station.is_in_prime_slot() { spent.prime_slots += 1 } else { spent.extra_slots += 1 }
}

// By its sighting, the holder can tell what the other's clock would show now, had it not restarted.
// That may be off by 100 ppm of the sighting's age, and by a little rounding.
fn expect_true_sighting(holder: Station, seen: Sighting, other: Station, time: Duration) {
  now = holder.crystal_in(holder.radio.boot).shows(time)
  truth = other.crystal_in(seen.boot).shows(time)
  expect (now - seen.switched_on() - truth).abs() <= (now - seen.taken) / 10_000 + 100us
  expect seen.schedule == other.radio.meter.schedule
}

// Runs a scenario with no watch, and notes what one radio knows as it goes.
pub fn history_of(plan: Scenario, id: RadioId, introductions: Bool) -> watch_model.History {
  var network = Network(plan, introductions), known = Map<Duration, Directory>()
  while network.step() is some(edge) {
    if edge.begins and network.awake.has(id) {
      expect edge.time % watch_model.tick == 0s
      known[edge.time] = network.stations[id].radio.directory
    }
  }

  watch_model.History { watch: id, lives: network.stations.map(station => station.lives), known }
}

pub data SlotRecord { start: Duration, was_awake: Bool }
pub data LifeRecord { during: Span, slots: List<SlotRecord> }

// Steps through a run, and returns every slot of every life of each radio.
pub fn record_slots(plan: Scenario, introductions: Bool) -> List<List<LifeRecord>> {
  var network = Network(plan, introductions), wakes = Set<(RadioId, Duration)>()
  while network.step() is some(edge) {
    if edge.begins and network.awake.has(edge.id) { wakes.add((edge.id, edge.time)) }
  }

  List.filled_by(plan.radios.size, id => network.stations[id].lives.map(during => {
    crystal = Crystal { switched_on: during.from, drift: plan.radios[id].drift }
    slots = List.filled_by(clock.slot_at(crystal.shows(during.to - 1us)), past => {
      start = crystal.reaches(10ms * past)
      SlotRecord { start, was_awake: wakes.has((id, start)) }
    })

    LifeRecord { during, slots }
  }))
}
