// How soon radios find each other, and what gets the credit.
import server/scenarios { CommandResult, run_command }
import ../encounters { Means }
import ../main { with_tool }
import ../network { run }
import ../results { Results }
import ../scenario { Scenario }
import ../scenario_file
import ./generated { Expedition, QuickBudget }
import ./helpers { expect_all_within_bound, run_pair, run_text }
import ./samples { small_camp }

test "two radios first meet in the first of their waking slots that overlap" {
  // Ben's slot n begins during Ana's slot n + 100, and ends during her slot n + 101.
  var slot = 1
  while not wakes(slot) or not (wakes(slot + 100) or wakes(slot + 101)) { slot += 1 }
  delay = 10ms * (slot - 1) + if wakes(slot + 100) { 0s } else { 7ms }

  [encounter] = run_pair().encounters else panic("there's one pair")
  expect encounter.discovery == encounters.Discovery { delay, means: :primes }
}

fn wakes(slot: Int) -> Bool { slot % 251 == 0 or slot % 257 == 0 }

// A budget of 22% gives the primes 11 and 13, so these offsets cover a whole period of both, with
// slots that line up and slots that don't.
test "for every offset between two clocks, they meet as soon as both are awake" {
  for offset_ms in 0..1_500 by 5 {
    var ms = offset_ms
    while not (is_awake_at(ms) and is_awake_at(ms - offset_ms)) { ms += 1 }

    results = run_text("""
      run 10s
      range 0
      party camp
        at 0s 0 0
        radio ana budget 22% on 0s
        radio ben budget 22% on {offset_ms}ms
      """)
    expect results.encounters[0].discovery?.delay == Duration.from_ms(ms - offset_ms)
    expect ms - offset_ms < 11 * 13 * 10
  }
}

fn is_awake_at(ms: Int) -> Bool { (ms / 10 + 1) % 11 == 0 or (ms / 10 + 1) % 13 == 0 }

test "without loss or drift, radios in range meet within their bound" (expedition: Expedition) {
  results = run(expedition.plan(loss: 0, drift_times: 0), introductions: each(true, false))
  expect_all_within_bound(results)
}

test "an encounter that outlasts its bound is reported" with scenarios {
  with_tool(() => {
    report = run_command("", input: small_camp + "\nloss 100%").stdout
    row = report.lines()[2].words().list().join(" ")
    expect row == "within camp 1 0 0 1 1 - - -"
  })
}

const hard_meetings = """
  run 30m
  range 300
  loss 100% from 0s to 20m
  party camp
    radio cook budget 1% on 0s
    at 0s 0 0
  party tent
    radio ana budget 5% on 1s
    at 0s 0 -300
  party edge
    radio eli budget 100% on 2s
    at 20m -1000 300
    at 25m 1000 300
  party runner
    radio fay budget 1% on 3s
    at 5m -1000 180
    at 10m 1000 180
  party late
    radio ben budget 1% on 29m58s
    at 0s 100 100
  """

const hard_meetings_report = """
  DISCOVERY
  parties        encounters  found  missed  waiting  over bound    median       90%   longest
  camp - tent             1      1       0        0           1  1216.34s  1216.34s  1216.34s
  camp - runner           1      0       1        0           0         -         -         -
  camp - late             1      0       0        1           0         -         -         -
  edge - runner           2      1       1        0           1     0.03s     0.03s     0.03s
  all                     5      2       2        1           2     0.03s  1216.34s  1216.34s

  FOUND BY
  means         encounters
  primes                 2
  introduction           0
  check-in               0
  chance                 0

  APPOINTMENTS
  outcome                   introductions  check-ins
  kept                                  0          0
  missed: out of range                  0          0
  missed: packet lost                   0          0
  missed: off or restarted              0          0
  missed: clock drift                   0          0
  missed: over budget                   0          0

  ENERGY
  radio  party    primes   budget    awake  prime slots  extra slots  joules
  cook   camp    251,257    1.00%   0.786%         1415            0   0.903
  ana    tent      53,59    5.00%   3.550%         6386            0   3.884
  eli    edge        3,5  100.00%  46.667%        83907            0  50.373
  fay    runner  251,257    1.00%   0.786%         1412            0   0.901
  ben    late    251,257    1.00%   0.000%            0            0   0.000

  ENCOUNTERS
  radio  radio  outcome     from       to     delay    bound
  cook   ana    primes   0:00:01  0:30:00  1216.34s  133.03s
  eli    fay    missed   0:00:03  0:05:41         -    7.53s
  cook   fay    missed   0:06:54  0:08:06         -  645.07s
  eli    fay    primes   0:24:18  0:30:00     0.03s    7.53s
  cook   ben    waiting  0:29:58  0:30:00         -  645.07s

  NEIGHBORS
  radio  heard directly  only introduced
  cook   ana             -
  ana    cook            -
  eli    fay             -
  fay    eli             -
  ben    -               -

  """

test "encounters are found late, missed or left waiting, and touching the edge makes none"
    with scenarios {
  with_tool(() => {
    expect run_command("--details", input: hard_meetings)
      == CommandResult { stdout: hard_meetings_report }
  })
}

// Their primes overlap at 173 s and 473 s. The visitor is the caller in one case, and replies in
// the other.
test "radios that part and return between check-ins find each other by the next one" {
  (ana_on, ben_on) = each((0s, 1s), (1s, 0s))
  results = run_text("""
    run 30m
    range 0
    party camp
      radio ana budget 1% on {ana_on}
      at 0s 0 0
    party ridge
      radio ben budget 1% on {ben_on}
      at 200s 0 0
      at 201s 1 0
      at 202s 0 0
    """)

  expect results.encounters.filter_map(one => one.discovery?.means) == [Means.primes, :check_in]
}

// One of them hears the other at some time, and its reply is lost. It comes back to check in, and
// this time its call is heard, and the reply to that is lost.
test "a check-in that completes a discovery gets the credit, even if the reply is lost" {
  results = run_text("""
    run 15m
    range 0
    seed 34
    loss 40%
    party camp
      at 0s 0 0
      radio ana budget 1%
      radio ben budget 1%
    """)

  expect results.encounters[0].discovery?.means == :check_in
}

// They part for a moment every five minutes, and then have to find each other again.
test "two radios that are alone find each other only by their primes or a check-in" (
  budgets: [QuickBudget; 2],
  drift: scenario.Drift,
  loss: scenario.Loss,
  seed: u16,
) {
  var text = "run 2h\nrange 0\nseed {seed}\nparty camp\nat 0s 0 0\nradio ana budget 1%\n"
  text += "party ridge\nradio ben budget 1% drift {each(0, drift)}\n"
  for trip in 1..24 {
    text += "at {5m * trip} 0 0\nat {5m * trip + 1s} 1 0\nat {5m * trip + 2s} 0 0\n"
  }

  var plan = Scenario { ..scenario_file.parse(text), loss }
  for id, budget in budgets { plan.radios[id].budget = budget }
  for encounter in run(plan).encounters {
    expect encounter.discovery?.means is none | some(:primes | :check_in)
  }
}

test "a visitor finds the radio that it woke for by introduction, and any other by chance" {
  results = run_text(samples.mast_camp)
  expect results.encounters.filter(one => one.low == 0).filter_map(one => one.discovery?.means)
    == [Means.introduction, :chance, :primes]
}

test "introductions at least halve the time that a newcomer needs to find a camp" {
  var text = "run 1h\nrange 100\nseed {each(1..=5)}\nparty camp\nat 0s 0 0\n"
  for number in 0..8 { text += "radio camp{number} budget 1%\n" }
  text += "party ridge\nradio ana budget 1%\nat 30m 9000 0\nat 31m 0 0"

  expect 2 * newcomer_wait(run_text(text)) < newcomer_wait(run_text(text, introductions: false))
}

fn newcomer_wait(results: Results) -> Duration {
  delays = results.encounters.filter(one => one.high == 8).map(one => {
    one.discovery?.delay else panic("she stays for longer than the bound")
  })

  delays.max() else panic("she reaches the camp")
}
