// What a `listen` line makes a radio do. Its warnings are tested in warnings.tests.
import server/scenarios { CommandResult, run_command }
import ../encounters { Means }
import ../main { with_tool }
import ../network { run, run_checking_wakes }
import ../results { Usage }
import ../scenario { Setup }
import ../scenario_file
import ../span { Span }
import ./generated { Expedition, Outing, Press, Second }
import ./helpers { expect_all_within_bound, run_text, total }
import ./samples

const lone_walker = """
  run 2h30m
  range 300
  party camp
    radio cook budget 1% on 0s
    at 0s 0 0
  party ridge
    radio ana budget 1% on 1s
    at 1h 4000 0
    at 2h 0 0
  due ridge at 2h
  listen cook at 1h58m for 3s
  """

const lone_walker_report = """
  LOG
  time     radio  event  in fact
  0:00:00  cook   on     -
  1:58:01  ana    here   in range

  ROLL
  time     radio  party  status  last heard  overdue
  2:30:00  ana    ridge  here    2:29:39     -

  ALARMS
  alarm    raised  false
  lost          0      0
  overdue       0      0

  """

test "a watch that listens hears a lone walker before she's due" with scenarios {
  with_tool(() => {
    expect run_command("--watch cook", input: lone_walker)
      == CommandResult { stdout: lone_walker_report }
  })
}

const passing_runner = """
  run 2h
  range 300
  party camp
    radio cook budget 1% on 0s
    radio medic budget 1% drift -30 on 7s
    at 0s 0 0
  party runner
    radio fay budget 1% drift 20 on 13s
    at 1h40m -2000 290
    at 2h 2000 290
  listen fay at 1h50m for 3s
  """

const passing_runner_report = """
  DISCOVERY
  parties        encounters  found  missed  waiting  over bound  median     90%  longest
  within camp             1      1       0        0           0  77.80s  77.80s   77.80s
  camp - runner           2      2       0        0           0  24.00s  24.33s   24.33s
  all                     3      3       0        0           0  24.33s  77.80s   77.80s

  FOUND BY
  means         encounters
  primes                 1
  introduction           1
  check-in               0
  chance                 0
  listening              1

  APPOINTMENTS
  outcome                   introductions  check-ins
  kept                                  1         36
  missed: out of range                  0         16
  missed: packet lost                   0          0
  missed: off or restarted              0          0
  missed: clock drift                   0          0
  missed: over budget                   0          0

  ENERGY
  radio  party    primes  budget   awake  prime slots  extra slots  joules
  cook   camp    251,257   1.00%  0.797%         5658           78   3.656
  medic  camp    251,257   1.00%  0.789%         5652           22   3.619
  fay    runner  251,257   1.00%  0.831%         5648          327   3.799

  ENCOUNTERS
  radio  radio  outcome          from       to   delay    bound
  cook   medic  primes        0:00:07  2:00:00  77.80s  645.07s
  cook   fay    introduction  1:49:36  1:50:23  24.33s  645.07s
  medic  fay    listening     1:49:36  1:50:23  24.00s  645.07s

  NEIGHBORS
  radio  heard directly  only introduced
  cook   medic fay       -
  medic  cook fay        -
  fay    cook medic      -

  """

test "a runner finds one radio by listening, and is introduced to the other" with scenarios {
  with_tool(() => {
    expect run_command("--details", input: passing_runner)
      == CommandResult { stdout: passing_runner_report }
  })
}

const both_listening = """
  run 1h10m
  range 300
  loss 100% from 1h to 1h3s
  party camp
    radio cook budget 5% on 0s
    at 0s 0 0
  party ridge
    radio ana budget 5% on 5s
    at 59m 600 0
    at 1h1m 0 0
  listen cook at 1h for 5s
  listen ana at 1h2s for 2s
  """

const both_listening_report = """
  DISCOVERY
  parties       encounters  found  missed  waiting  over bound  median    90%  longest
  camp - ridge           1      1       0        0           0   3.00s  3.00s    3.00s

  FOUND BY
  means         encounters
  primes                 0
  introduction           0
  check-in               0
  chance                 0
  listening              1

  APPOINTMENTS
  outcome                   introductions  check-ins
  kept                                  0          0
  missed: out of range                  0          0
  missed: packet lost                   0          0
  missed: off or restarted              0          0
  missed: clock drift                   0          0
  missed: over budget                   0          0

  ENERGY
  radio  party  primes  budget   awake  prime slots  extra slots  joules
  cook   camp    53,59   5.00%  3.664%        14908          482   9.355
  ana    ridge   53,59   5.00%  3.595%        14891          192   9.171

  ENCOUNTERS
  radio  radio  outcome       from       to  delay   bound
  cook   ana    listening  1:00:00  1:10:00  3.00s  31.27s

  NEIGHBORS
  radio  heard directly  only introduced
  cook   ana             -
  ana    cook            -

  """

test "two radios that listen find each other as soon as packets get through" with scenarios {
  with_tool(() => {
    expect run_command("--details --no-introductions", input: both_listening)
      == CommandResult { stdout: both_listening_report }
  })
}

const overlapping_listens = """
  run 2h
  range 300
  party camp
    radio cook budget 5% on 0s
    at 0s 0 0
  party lake
    radio ana budget 5% drift 250000 on 0s
    at 0s 5000 0
  listen cook at 1h1s for 2s
  listen cook at 1h for 2s
  listen cook at 1h30m1ms for 9ms
  listen cook at 1h59m59s for 3s
  listen ana at 1h for 4s
  """

const overlapping_listens_report = """
  DISCOVERY
  none

  FOUND BY
  means         encounters
  primes                 0
  introduction           0
  check-in               0
  chance                 0
  listening              0

  APPOINTMENTS
  outcome                   introductions  check-ins
  kept                                  0          0
  missed: out of range                  0          0
  missed: packet lost                   0          0
  missed: off or restarted              0          0
  missed: clock drift                   0          0
  missed: over budget                   0          0

  ENERGY
  radio  party  primes  budget   awake  prime slots  extra slots  joules
  cook   camp    53,59   5.00%  3.603%        25557          386  15.774
  ana    lake    53,59   5.00%  3.603%        31948          483  15.775

  """

test "listening is counted in the radio's own slots, each of them once" with scenarios {
  with_tool(() => {
    expect run_command("", input: overlapping_listens)
      == CommandResult { stdout: overlapping_listens_report }
  })
}

const listen_over_restart = """
  run 2h
  range 300
  party camp
    radio cook budget 5% on 0s
    at 0s 0 0
  restart cook at 1h1s for 2s
  listen cook at 1h for 5s
  listen cook at 1h2s for 5s
  """

const listen_over_restart_report = """
  DISCOVERY
  none

  FOUND BY
  means         encounters
  primes                 0
  introduction           0
  check-in               0
  chance                 0
  listening              0

  APPOINTMENTS
  outcome                   introductions  check-ins
  kept                                  0          0
  missed: out of range                  0          0
  missed: packet lost                   0          0
  missed: off or restarted              0          0
  missed: clock drift                   0          0
  missed: over budget                   0          0

  ENERGY
  radio  party  primes  budget   awake  prime slots  extra slots  joules
  cook   camp    53,59   5.00%  3.563%        25549           96  15.595

  """

test "a restart ends the listening, and a line that finds the radio off does nothing"
    with scenarios {
  with_tool(() => {
    expect run_command("", input: listen_over_restart) == CommandResult {
      stdout: listen_over_restart_report,
      stderr: "radios: line 8: listening skipped: cook is off\n",
    }
  })
}

// At 10.03 s only Ana is outside her prime slots.
test "listening takes the credit from chance alone, and only outside the listener's prime slots" {
  (name, at, means) = each(
    ("ana", 10.03s, Means.listening),
    ("ana", 10.04s, Means.chance),
    ("cat", 10.03s, Means.chance),
  )
  results = run_text("{samples.mast_camp}\nlisten {name} at {at} for 10ms")
  expect results.encounters.filter(one => one.low == 0).filter_map(one => one.discovery?.means)
    == [Means.introduction, means, :primes]
}

// Ana, alone for ten minutes, with `ana` added to her line.
fn usage_alone(ana: Str, extra: Str) -> Usage {
  text = "run 10m\nrange 0\nparty camp\nat 0s 0 0\nradio ana {ana}\n{extra}"
  run_checking_wakes(scenario_file.parse(text)).radios[0].usage
}

test "a radio listens in the slots that begin from the start until the length is up" {
  (at, length, slots) = each((5m, 10ms, 1), (5m, 10ms + 1us, 2), (5m + 1us, 10ms - 1us, 0))
  expect usage_alone("budget 1% on 0s", "listen ana at {at} for {length}").extra_slots == slots
}

test "at one instant, a radio goes off or on before it's told to listen" {
  (restart, slots) = each(("5m", 2), ("4m for 1m", 2), ("5m for 1us", 0), ("5m1us", 1))
  extra = "restart ana at {restart}\nlisten ana at 5m for 20ms"
  expect usage_alone("budget 100% on 0s", extra).extra_slots == slots
}

// On a budget of 100% nothing is refused, and with no introductions there's no appointment in 2 s.
test "a radio is awake once for each slot that its primes or any of its lines name" (
  outing: Outing,
  presses: [Press; 8],
) {
  var plan = outing.plan(presses)
  for edit setup in plan.radios { setup.budget = 10_000 }
  results = run(plan, introductions: false)
  for id, setup in plan.radios {
    expect results.radios[id].usage == usage_slot_by_slot(setup, plan.length)
  }
}

fn usage_slot_by_slot(setup: Setup, end: Duration) -> Usage {
  length = 10ms * 1_000_000 / (1_000_000 + setup.drift)
  var usage = Usage {}
  for life in setup.lives(setup.switched_on else panic("an outing says when"), end) {
    usage.on += life.length()
    for slot in 1..=life.length().micros().ceil_div(length.micros()) {
      start = life.from + length * (slot - 1)
      if slot % 3 == 0 or slot % 5 == 0 {
        usage.prime_slots += 1
      } else if setup.listens.any(
        line => life.from <= line.during.from and line.during.has(start)
      ) {
        usage.extra_slots += 1
      } else {
        continue
      }

      usage.awake += min(length, life.to - start)
    }
  }

  usage
}

test "a radio that's told to listen all the time spends its whole budget, and no more" {
  budget = each(1, 5, 50, 100)
  usage = usage_alone("budget {budget}% on 0s", "listen ana at 0s for 100y")
  expect 6s * budget - 20ms <= usage.awake <= 6s * budget  // It may owe two prime slots.
}

test "slots that drift makes uneven don't take a listening radio over its budget" {
  (budget, drift) = (each("50%", "66.67%"), each(-50, 50, 999_800))
  _ = usage_alone("budget {budget} drift {drift} on 9m", "listen ana at 9m for 1m")
}

// Each radio listens twice, for up to 6 s, which it can often pay for, or for up to the whole run.
test "radios that listen keep the rules at every wake" (
  expedition: Expedition,
  loss: scenario.Loss?,
  listens: [(Second, Second, Bool); 8],
) {
  var plan = expedition.plan(loss else 0, drift_times: if loss is none { 0 } else { 1 })
  for index, (at, length, is_long) in listens {
    unit = if is_long { 1s } else { 10ms }
    during = Span { from: 1s * at, to: 1s * at + unit * (length + 1) }
    plan.radios[index % 4].listens.push(scenario.Listen { line: index, during })
  }

  results = run_checking_wakes(plan)
  expect total(results, :drifted) == 0
  if loss is none { expect_all_within_bound(results) }
}
