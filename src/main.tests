// These tests run the real main on a simulated machine.
import server/scenarios { CommandResult, run_command }
import ./movement { Span }
import ./network
import ./scenario_file
import ./tests/generated { Choice, Vigil }
import ./tests/samples { base_camp, chain, lone_cook, small_camp, small_details, small_summary }

// Runs a scene in which the files `small` and `base` hold those two samples.
pub fn with_tool(scene: fn()) {
  scenarios.run(main, autostart: false, files: [("small", small_camp), ("base", base_camp)], scene)
}

test "the report for a scenario that was worked out by hand" with scenarios {
  with_tool(() => {
    expect run_command("small") == CommandResult { stdout: small_summary }
    expect run_command("", input: small_camp) == CommandResult { stdout: small_summary }
  })
}

test "the details follow the summary" with scenarios {
  with_tool(() => {
    expect run_command("small --details") == CommandResult { stdout: small_summary + small_details }
  })
}

const chain_neighbors = """
  radio  heard directly  only introduced
  ana    ben             cat
  ben    ana cat         -
  cat    ben             ana

  """

test "a radio that's out of range is listed only as introduced" with scenarios {
  with_tool(() => {
    expect run_command("--details", input: chain).stdout.ends_with(chain_neighbors)
  })
}

test "an encounter that outlasts its bound is reported" with scenarios {
  with_tool(() => {
    report = run_command("", input: small_camp + "\nloss 100%").stdout
    row = report.lines()[2].words().list().join(" ")
    expect row == "within camp 1 0 0 1 1 - - -"
  })
}

test "the same seed gives the same report, and each option changes it" with scenarios {
  with_tool(() => {
    report = run_command("base").stdout
    expect run_command("base --seed 1").stdout == report
    expect run_command("base --seed 2").stdout != report
    expect not report.contains("\nintroduction           0\n")
    expect run_command("base --no-introductions").stdout.contains("\nintroduction           0\n")
  })
}

test "a scenario with no radios has nothing to report" with scenarios {
  with_tool(() => {
    expect run_command("", input: "run 1h\nrange 5").stdout.starts_with("DISCOVERY\nnone\n")
  })
}

test "a bad scenario exits with 1, and one that can't be read with 2" with scenarios {
  with_tool(() => {
    expect run_command("", input: "run 1h\nrun 2h")
      == CommandResult { exit_code: 1, stderr: "radios: line 2: this was already set\n" }
    expect run_command("", input: "")
      == CommandResult { exit_code: 1, stderr: "radios: the scenario needs a `run` line\n" }
    expect run_command("x")
      == CommandResult { exit_code: 2, stderr: "radios: \"x\": no such file or folder\n" }
  })
}

test "a late due time exits with 1, and a wrong use of --watch with 2" with scenarios {
  with_tool(() => {
    expect run_command("--watch cook", input: lone_cook + "due camp at 1h") == CommandResult {
      exit_code: 1,
      stderr: "radios: line 6: this time has to be before the run's end\n",
    }

    expect run_command("--watch zed", input: lone_cook) == CommandResult {
      exit_code: 2,
      stderr: "radios: --watch: the scenario has no radio named zed\n",
    }

    both = run_command("--watch cook --details", input: lone_cook)
    expect (both.exit_code, both.stdout) == (2, "")
    expect both.stderr.contains("--details can't be used with --watch")
  })
}

test "the seed works with --watch" with scenarios {
  with_tool(() => {
    report = run_command("base --watch cook").stdout
    expect run_command("base --watch cook --seed 1").stdout == report
    expect run_command("base --watch cook --seed 2").stdout != report
  })
}

const lone_walker = """
  run 2h30m
  range 300
  party camp
    radio cook budget 1% on 0s
    at 0s 0 0
  party ridge
    radio ana budget 1% on 1s
    at 1h 4000 0
    at 2h 0 0
  due ridge at 2h
  listen cook at 1h58m for 3s
  """

const lone_walker_report = """
  LOG
  time     radio  event  in fact
  0:00:00  cook   on     -
  1:58:01  ana    here   in range

  ROLL
  time     radio  party  status  last heard  overdue
  2:30:00  ana    ridge  here    2:29:39     -

  ALARMS
  alarm    raised  false
  lost          0      0
  overdue       0      0

  """

test "a watch that listens hears a lone walker before she's due" with scenarios {
  with_tool(() => {
    expect run_command("--watch cook", input: lone_walker)
      == CommandResult { stdout: lone_walker_report }
  })
}

const passing_runner = """
  run 2h
  range 300
  party camp
    radio cook budget 1% on 0s
    radio medic budget 1% drift -30 on 7s
    at 0s 0 0
  party runner
    radio fay budget 1% drift 20 on 13s
    at 1h40m -2000 290
    at 2h 2000 290
  listen fay at 1h50m for 3s
  """

const passing_runner_report = """
  DISCOVERY
  parties        encounters  found  missed  waiting  over bound  median     90%  longest
  within camp             1      1       0        0           0  77.80s  77.80s   77.80s
  camp - runner           2      2       0        0           0  24.00s  24.33s   24.33s
  all                     3      3       0        0           0  24.33s  77.80s   77.80s

  FOUND BY
  means         encounters
  primes                 1
  introduction           1
  check-in               0
  chance                 0
  listening              1

  APPOINTMENTS
  outcome                   introductions  check-ins
  kept                                  1         36
  missed: out of range                  0         16
  missed: packet lost                   0          0
  missed: off or restarted              0          0
  missed: clock drift                   0          0
  missed: over budget                   0          0

  ENERGY
  radio  party    primes  budget   awake  prime slots  extra slots  joules
  cook   camp    251,257   1.00%  0.797%         5658           78   3.656
  medic  camp    251,257   1.00%  0.789%         5652           22   3.619
  fay    runner  251,257   1.00%  0.831%         5648          327   3.799

  ENCOUNTERS
  radio  radio  outcome          from       to   delay    bound
  cook   medic  primes        0:00:07  2:00:00  77.80s  645.07s
  cook   fay    introduction  1:49:36  1:50:23  24.33s  645.07s
  medic  fay    listening     1:49:36  1:50:23  24.00s  645.07s

  NEIGHBORS
  radio  heard directly  only introduced
  cook   medic fay       -
  medic  cook fay        -
  fay    cook medic      -

  """

test "a runner finds one radio by listening, and is introduced to the other" with scenarios {
  with_tool(() => {
    expect run_command("--details", input: passing_runner)
      == CommandResult { stdout: passing_runner_report }
  })
}

const overlapping_listens = """
  run 2h
  range 300
  party camp
    radio cook budget 5% on 0s
    at 0s 0 0
  party lake
    radio ana budget 5% drift 250000 on 0s
    at 0s 5000 0
  listen cook at 1h1s for 2s
  listen cook at 1h for 2s
  listen cook at 1h30m1ms for 9ms
  listen cook at 1h59m59s for 3s
  listen ana at 1h for 4s
  """

const overlapping_listens_report = """
  DISCOVERY
  none

  FOUND BY
  means         encounters
  primes                 0
  introduction           0
  check-in               0
  chance                 0
  listening              0

  APPOINTMENTS
  outcome                   introductions  check-ins
  kept                                  0          0
  missed: out of range                  0          0
  missed: packet lost                   0          0
  missed: off or restarted              0          0
  missed: clock drift                   0          0
  missed: over budget                   0          0

  ENERGY
  radio  party  primes  budget   awake  prime slots  extra slots  joules
  cook   camp    53,59   5.00%  3.603%        25557          386  15.774
  ana    lake    53,59   5.00%  3.603%        31948          483  15.775

  """

test "listening is counted in the radio's own slots, each of them once" with scenarios {
  with_tool(() => {
    expect run_command("", input: overlapping_listens)
      == CommandResult { stdout: overlapping_listens_report }
  })
}

const listen_over_restart = """
  run 2h
  range 300
  party camp
    radio cook budget 5% on 0s
    at 0s 0 0
  restart cook at 1h1s for 2s
  listen cook at 1h for 5s
  listen cook at 1h2s for 5s
  """

const listen_over_restart_report = """
  DISCOVERY
  none

  FOUND BY
  means         encounters
  primes                 0
  introduction           0
  check-in               0
  chance                 0
  listening              0

  APPOINTMENTS
  outcome                   introductions  check-ins
  kept                                  0          0
  missed: out of range                  0          0
  missed: packet lost                   0          0
  missed: off or restarted              0          0
  missed: clock drift                   0          0
  missed: over budget                   0          0

  ENERGY
  radio  party  primes  budget   awake  prime slots  extra slots  joules
  cook   camp    53,59   5.00%  3.563%        25549           96  15.595

  """

test "a restart ends the listening, and a line that finds the radio off does nothing"
    with scenarios {
  with_tool(() => {
    expect run_command("", input: listen_over_restart) == CommandResult {
      stdout: listen_over_restart_report,
      stderr: "radios: line 8: listening skipped: cook is off\n",
    }
  })
}

const both_listening = """
  run 1h10m
  range 300
  loss 100% from 1h to 1h3s
  party camp
    radio cook budget 5% on 0s
    at 0s 0 0
  party ridge
    radio ana budget 5% on 5s
    at 59m 600 0
    at 1h1m 0 0
  listen cook at 1h for 5s
  listen ana at 1h2s for 2s
  """

const both_listening_report = """
  DISCOVERY
  parties       encounters  found  missed  waiting  over bound  median    90%  longest
  camp - ridge           1      1       0        0           0   3.00s  3.00s    3.00s

  FOUND BY
  means         encounters
  primes                 0
  introduction           0
  check-in               0
  chance                 0
  listening              1

  APPOINTMENTS
  outcome                   introductions  check-ins
  kept                                  0          0
  missed: out of range                  0          0
  missed: packet lost                   0          0
  missed: off or restarted              0          0
  missed: clock drift                   0          0
  missed: over budget                   0          0

  ENERGY
  radio  party  primes  budget   awake  prime slots  extra slots  joules
  cook   camp    53,59   5.00%  3.664%        14908          482   9.355
  ana    ridge   53,59   5.00%  3.595%        14891          192   9.171

  ENCOUNTERS
  radio  radio  outcome       from       to  delay   bound
  cook   ana    listening  1:00:00  1:10:00  3.00s  31.27s

  NEIGHBORS
  radio  heard directly  only introduced
  cook   ana             -
  ana    cook            -

  """

test "two radios that listen find each other as soon as packets get through" with scenarios {
  with_tool(() => {
    expect run_command("--details --no-introductions", input: both_listening)
      == CommandResult { stdout: both_listening_report }
  })
}

test "a listen line that does nothing only adds a warning, and a row to FOUND BY" with scenarios {
  with_tool(() => {
    summary =
      small_summary.replace("\n\nAPPOINTMENTS", "\nlistening              0\n\nAPPOINTMENTS")
    expect run_command("", input: small_camp + "\nlisten dev at 8s for 1m") == CommandResult {
      stdout: summary,
      stderr: "radios: line 12: listening skipped: dev is off\n",
    }
  })
}

test "a mistake in a listen line exits with 1, and names the line" with scenarios {
  (line, message) = each(
    ("listen zed at 30m for 1s", "no radio above has this name"),
    (
      "listen cook at 30m for 0s",
      "expected `listen NAME at TIME for TIME`, with a length above 0s",
    ),
    ("listen cook at 1h for 1s", "this time has to be before the run's end"),
  )

  with_tool(() => {
    expect run_command("", input: lone_cook + line)
      == CommandResult { exit_code: 1, stderr: "radios: line 6: {message}\n" }
  })
}

const long_listening = """
  run 2h30m
  range 300
  party camp
    radio cook budget 1% on 0s
    at 0s 0 0
  party ridge
    radio ana budget 1% on 2s
    at 1h 4000 0
    at 2h 0 0
  due ridge at 2h
  listen cook at 1h55m for 5m
  """

const long_listening_report = """
  LOG
  time     radio  event    in fact
  0:00:00  cook   on       -
  2:00:00  ana    overdue  in range
  2:03:16  ana    back     in range

  ROLL
  time     radio  party  status  last heard  overdue
  2:30:00  ana    ridge  here    2:29:33     -

  ALARMS
  alarm    raised  false
  lost          0      0
  overdue       1      1

  """

const long_listening_warnings = """
  radios: line 11: listening cut short: cook ran out of budget at 1:55:14

  """

test "a listening that runs out of budget gets a warning" with scenarios {
  with_tool(() => {
    expect run_command("--watch cook", input: long_listening)
      == CommandResult { stdout: long_listening_report, stderr: long_listening_warnings }
  })
}

const competing_listens = """
  run 2h
  range 300
  party camp
    radio cook budget 1% on 0s
    radio ana budget 1% on 1s
    at 0s 0 0
  listen ana at 1h for 30m
  listen cook at 1h5s for 1m
  listen cook at 1h for 6s
  listen cook at 1h30s for 10s
  """

const competing_listens_report = """
  DISCOVERY
  parties      encounters  found  missed  waiting  over bound   median      90%  longest
  within camp           1      1       0        0           0  172.18s  172.18s  172.18s

  FOUND BY
  means         encounters
  primes                 1
  introduction           0
  check-in               0
  chance                 0
  listening              0

  APPOINTMENTS
  outcome                   introductions  check-ins
  kept                                  0         42
  missed: out of range                  0          0
  missed: packet lost                   0          0
  missed: off or restarted              0          0
  missed: clock drift                   0          0
  missed: over budget                   0          3

  ENERGY
  radio  party   primes  budget   awake  prime slots  extra slots  joules
  cook   camp   251,257   1.00%  0.899%         5658          814   4.097
  ana    camp   251,257   1.00%  0.948%         5658         1167   4.309

  """

const competing_listens_warnings = """
  radios: line 7: listening cut short: ana ran out of budget at 1:00:07
  radios: line 8: listening cut short: cook ran out of budget at 1:00:07
  radios: line 10: listening cut short: cook ran out of budget at 1:00:30

  """

test "each line is judged by its own slots, and warned of in the order of the lines"
    with scenarios {
  with_tool(() => {
    expect run_command("", input: competing_listens)
      == CommandResult { stdout: competing_listens_report, stderr: competing_listens_warnings }
  })
}

const interrupted_listens = """
  run 2h
  range 300
  party camp
    radio cook budget 1% on 0s
    radio ana budget 1% on 1s
    at 0s 0 0
  restart cook at 1h for 2m
  listen cook at 59m58s for 10m
  listen cook at 1h for 5m
  listen ana at 1h59m58s for 1h
  listen ana at 0s for 1h
  listen cook at 1h2m for 3s
  """

const interrupted_listens_report = """
  DISCOVERY
  parties      encounters  found  missed  waiting  over bound   median      90%  longest
  within camp           2      2       0        0           0  172.18s  331.31s  331.31s

  FOUND BY
  means         encounters
  primes                 2
  introduction           0
  check-in               0
  chance                 0
  listening              0

  APPOINTMENTS
  outcome                   introductions  check-ins
  kept                                  0         45
  missed: out of range                  0          0
  missed: packet lost                   0          0
  missed: off or restarted              0          4
  missed: clock drift                   0          0
  missed: over budget                   0          0

  ENERGY
  radio  party   primes  budget   awake  prime slots  extra slots  joules
  cook   camp   251,257   1.00%  0.822%         5564          258   3.704
  ana    camp   251,257   1.00%  0.820%         5658          244   3.755

  ENCOUNTERS
  radio  radio  outcome     from       to    delay    bound
  cook   ana    primes   0:00:01  1:00:00  172.18s  645.07s
  cook   ana    primes   1:02:00  2:00:00  331.31s  645.07s

  NEIGHBORS
  radio  heard directly  only introduced
  cook   ana             -
  ana    cook            -

  """

const interrupted_listens_warnings = """
  radios: line 9: listening skipped: cook is off
  radios: line 11: listening skipped: ana is off
  radios: line 12: listening cut short: cook ran out of budget at 1:02:00

  """

test "going off and the run's end are no reason to warn, but being off is" with scenarios {
  with_tool(() => {
    expect run_command("--details", input: interrupted_listens)
      == CommandResult { stdout: interrupted_listens_report, stderr: interrupted_listens_warnings }
  })
}

fn expected_warning(name: Str, line: Span, lives: [network.LifeRecord]) -> Text? {
  life = lives.first_where(life => life.during.has(line.from))
    else return "listening skipped: {name} is off"
  slept = try life.slots.first_where(slot => line.has(slot.start) and not slot.was_awake)
  "listening cut short: {name} ran out of budget at 0:00:0{slept.start.seconds()}"
}

test "a line gets a warning exactly when its radio was off, or slept through one of its slots" (
  vigil: Vigil,
  report: Choice,
  is_unaided: Bool,
) with scenarios {
  input = vigil.text()
  first_line = input.lines().size - vigil.presses.size + 1
  options = ["", "--details", "--watch r1"][report]
    + if is_unaided { " --no-introductions" } else { "" }
  lives = network.record_slots(scenario_file.parse(input), introductions: not is_unaided)
  var warnings = ""
  for index, press in vigil.presses {
    warning =
      expected_warning("r{press.radio}", vigil.span_of(press), lives[press.radio]) else continue
    warnings += "radios: line {first_line + index}: {warning}\n"
  }

  with_tool(() => {
    ended = run_command(options, input: input)
    expect (ended.exit_code, ended.stderr) == (0, warnings)
  })
}

fn logged_loss() -> Text {
  var text = "run 2h\nrange 300\nparty camp\nat 0s 0 0\nloss 100%\n"
  text += "radio cook budget 1% on 0s\nradio ana budget 1% on 1s\n"
  for minute in reverse 20..100 { text += "loss 0% from {minute}m to {minute + 1}m\n" }
  text += "loss 0% from 45m to 50m\nloss 100% from 40m to 80m\n"
  text + "loss 0% from 60m to 72m\nloss 100% from 65m to 66m\n"
}

const logged_loss_report = """
  DISCOVERY
  parties      encounters  found  missed  waiting  over bound    median       90%   longest
  within camp           1      1       0        0           1  1462.32s  1462.32s  1462.32s

  FOUND BY
  means         encounters
  primes                 1
  introduction           0
  check-in               0
  chance                 0

  APPOINTMENTS
  outcome                   introductions  check-ins
  kept                                  0         16
  missed: out of range                  0          0
  missed: packet lost                   0         30
  missed: off or restarted              0          0
  missed: clock drift                   0          0
  missed: over budget                   0          0

  ENERGY
  radio  party   primes  budget   awake  prime slots  extra slots  joules
  cook   camp   251,257   1.00%  0.795%         5658           65   3.648
  ana    camp   251,257   1.00%  0.796%         5658           70   3.651

  ENCOUNTERS
  radio  radio  outcome     from       to     delay    bound
  cook   ana    primes   0:00:01  2:00:00  1462.32s  645.07s

  NEIGHBORS
  radio  heard directly  only introduced
  cook   ana             -
  ana    cook            -

  """

test "loss may be given in any order, and the line that's listed last applies" with scenarios {
  with_tool(() => {
    expect run_command("--details", input: logged_loss())
      == CommandResult { stdout: logged_loss_report }
  })
}

fn logged_track() -> Text {
  var text = "run 1h\nrange 300\nparty camp\nradio cook budget 1% on 0s\nat 0s 0 0\n"
  text += "party ridge\nradio ana budget 1% on 1s\n"
  for minute in 0..=60 { text += "at {minute}m {70 * (minute - 30).abs()} 0\n" }
  text + "party runner\nradio fay budget 5% on 2s\nat 20m30s -2000 290\nat 40m30s 2000 290\n"
}

const logged_track_report = """
  DISCOVERY
  parties         encounters  found  missed  waiting  over bound   median      90%  longest
  camp - ridge             1      1       0        0           0  220.15s  220.15s  220.15s
  camp - runner            1      1       0        0           0   35.72s   35.72s   35.72s
  ridge - runner           2      2       0        0           0   31.40s   32.63s   32.63s
  all                      4      4       0        0           0   32.63s  220.15s  220.15s

  FOUND BY
  means         encounters
  primes                 3
  introduction           1
  check-in               0
  chance                 0

  APPOINTMENTS
  outcome                   introductions  check-ins
  kept                                  1          2
  missed: out of range                  0         24
  missed: packet lost                   0          0
  missed: off or restarted              0          0
  missed: clock drift                   0          0
  missed: over budget                   0          0

  ENERGY
  radio  party    primes  budget   awake  prime slots  extra slots  joules
  cook   camp    251,257   1.00%  0.795%         2829           32   1.824
  ana    ridge   251,257   1.00%  0.794%         2828           28   1.821
  fay    runner    53,59   5.00%  3.558%        12771           29   7.784

  ENCOUNTERS
  radio  radio  outcome          from       to    delay    bound
  cook   ana    primes        0:25:42  0:34:17  220.15s  645.07s
  cook   fay    primes        0:30:06  0:30:53   35.72s  133.03s
  ana    fay    introduction  0:30:10  0:31:21   32.63s  133.03s
  ana    fay    primes        0:57:28  0:59:40   31.40s  133.03s

  NEIGHBORS
  radio  heard directly  only introduced
  cook   ana fay         -
  ana    cook fay        -
  fay    cook ana        -

  """

test "a recorded track keeps its brief encounters" with scenarios {
  with_tool(() => {
    expect run_command("--details", input: logged_track())
      == CommandResult { stdout: logged_track_report }
  })
}
