// The warnings for `listen` lines that weren't carried out in full.
import server/scenarios { CommandResult, run_command }
import ../main { with_tool }
import ../network
import ../scenario_file
import ../span { Span }
import ./generated { Choice, Vigil }
import ./samples { small_camp, small_summary }

test "a listen line that does nothing only adds a warning, and a row to FOUND BY" with scenarios {
  with_tool(() => {
    summary =
      small_summary.replace("\n\nAPPOINTMENTS", "\nlistening              0\n\nAPPOINTMENTS")
    expect run_command("", input: small_camp + "\nlisten dev at 8s for 1m") == CommandResult {
      stdout: summary,
      stderr: "radios: line 12: listening skipped: dev is off\n",
    }
  })
}

const long_listening = """
  run 2h30m
  range 300
  party camp
    radio cook budget 1% on 0s
    at 0s 0 0
  party ridge
    radio ana budget 1% on 2s
    at 1h 4000 0
    at 2h 0 0
  due ridge at 2h
  listen cook at 1h55m for 5m
  """

const long_listening_report = """
  LOG
  time     radio  event    in fact
  0:00:00  cook   on       -
  2:00:00  ana    overdue  in range
  2:03:16  ana    back     in range

  ROLL
  time     radio  party  status  last heard  overdue
  2:30:00  ana    ridge  here    2:29:33     -

  ALARMS
  alarm    raised  false
  lost          0      0
  overdue       1      1

  """

const long_listening_warnings = """
  radios: line 11: listening cut short: cook ran out of budget at 1:55:14

  """

test "a listening that runs out of budget gets a warning" with scenarios {
  with_tool(() => {
    expect run_command("--watch cook", input: long_listening)
      == CommandResult { stdout: long_listening_report, stderr: long_listening_warnings }
  })
}

const competing_listens = """
  run 2h
  range 300
  party camp
    radio cook budget 1% on 0s
    radio ana budget 1% on 1s
    at 0s 0 0
  listen ana at 1h for 30m
  listen cook at 1h5s for 1m
  listen cook at 1h for 6s
  listen cook at 1h30s for 10s
  """

const competing_listens_report = """
  DISCOVERY
  parties      encounters  found  missed  waiting  over bound   median      90%  longest
  within camp           1      1       0        0           0  172.18s  172.18s  172.18s

  FOUND BY
  means         encounters
  primes                 1
  introduction           0
  check-in               0
  chance                 0
  listening              0

  APPOINTMENTS
  outcome                   introductions  check-ins
  kept                                  0         42
  missed: out of range                  0          0
  missed: packet lost                   0          0
  missed: off or restarted              0          0
  missed: clock drift                   0          0
  missed: over budget                   0          3

  ENERGY
  radio  party   primes  budget   awake  prime slots  extra slots  joules
  cook   camp   251,257   1.00%  0.899%         5658          814   4.097
  ana    camp   251,257   1.00%  0.948%         5658         1167   4.309

  """

const competing_listens_warnings = """
  radios: line 7: listening cut short: ana ran out of budget at 1:00:07
  radios: line 8: listening cut short: cook ran out of budget at 1:00:07
  radios: line 10: listening cut short: cook ran out of budget at 1:00:30

  """

test "each line is judged by its own slots, and warned of in the order of the lines"
    with scenarios {
  with_tool(() => {
    expect run_command("", input: competing_listens)
      == CommandResult { stdout: competing_listens_report, stderr: competing_listens_warnings }
  })
}

const interrupted_listens = """
  run 2h
  range 300
  party camp
    radio cook budget 1% on 0s
    radio ana budget 1% on 1s
    at 0s 0 0
  restart cook at 1h for 2m
  listen cook at 59m58s for 10m
  listen cook at 1h for 5m
  listen ana at 1h59m58s for 1h
  listen ana at 0s for 1h
  listen cook at 1h2m for 3s
  """

const interrupted_listens_report = """
  DISCOVERY
  parties      encounters  found  missed  waiting  over bound   median      90%  longest
  within camp           2      2       0        0           0  172.18s  331.31s  331.31s

  FOUND BY
  means         encounters
  primes                 2
  introduction           0
  check-in               0
  chance                 0
  listening              0

  APPOINTMENTS
  outcome                   introductions  check-ins
  kept                                  0         45
  missed: out of range                  0          0
  missed: packet lost                   0          0
  missed: off or restarted              0          4
  missed: clock drift                   0          0
  missed: over budget                   0          0

  ENERGY
  radio  party   primes  budget   awake  prime slots  extra slots  joules
  cook   camp   251,257   1.00%  0.822%         5564          258   3.704
  ana    camp   251,257   1.00%  0.820%         5658          244   3.755

  ENCOUNTERS
  radio  radio  outcome     from       to    delay    bound
  cook   ana    primes   0:00:01  1:00:00  172.18s  645.07s
  cook   ana    primes   1:02:00  2:00:00  331.31s  645.07s

  NEIGHBORS
  radio  heard directly  only introduced
  cook   ana             -
  ana    cook            -

  """

const interrupted_listens_warnings = """
  radios: line 9: listening skipped: cook is off
  radios: line 11: listening skipped: ana is off
  radios: line 12: listening cut short: cook ran out of budget at 1:02:00

  """

test "going off and the run's end are no reason to warn, but being off is" with scenarios {
  with_tool(() => {
    expect run_command("--details", input: interrupted_listens)
      == CommandResult { stdout: interrupted_listens_report, stderr: interrupted_listens_warnings }
  })
}

const drifting_listens = """
  run 1h
  range 300
  party camp
    radio cook budget 1% drift 250000 on 10s
    radio ana budget 1% drift -40 on 0s
    at 0s 0 0
  restart ana at 40m for 1m
  listen cook at 30m for 1m
  listen cook at 30m30s1ms for 2ms
  listen ana at 40m30s1ms for 2ms
  listen ana at 20m for 25m
  listen ana at 20m for 1s
  """

const drifting_listens_report = """
  DISCOVERY
  parties      encounters  found  missed  waiting  over bound  median      90%  longest
  within camp           2      2       0        0           0  53.97s  238.49s  238.49s

  FOUND BY
  means         encounters
  primes                 2
  introduction           0
  check-in               0
  chance                 0
  listening              0

  APPOINTMENTS
  outcome                   introductions  check-ins
  kept                                  0          1
  missed: out of range                  0          0
  missed: packet lost                   0          0
  missed: off or restarted              0          3
  missed: clock drift                   0         58
  missed: over budget                   0          8

  ENERGY
  radio  party   primes  budget   awake  prime slots  extra slots  joules
  cook   camp   251,257   1.00%  0.916%         3527          583   2.080
  ana    camp   251,257   1.00%  0.947%         2782          571   2.117

  """

const drifting_listens_warnings = """
  radios: line 8: listening cut short: cook ran out of budget at 0:30:03
  radios: line 10: listening skipped: ana is off
  radios: line 11: listening cut short: ana ran out of budget at 0:20:02

  """

test "a line in which no slot begins is warned of only if its radio is off" with scenarios {
  with_tool(() => {
    expect run_command("", input: drifting_listens)
      == CommandResult { stdout: drifting_listens_report, stderr: drifting_listens_warnings }
  })
}

fn expected_warning(name: Str, line: Span, lives: [network.LifeRecord]) -> Text? {
  life = lives.first_where(life => life.during.has(line.from))
    else return "listening skipped: {name} is off"
  slept =
    try life.slots.first_where(slot => line.from <= slot.start < line.to and not slot.was_awake)
  "listening cut short: {name} ran out of budget at 0:00:0{slept.start.seconds()}"
}

test "a line gets a warning exactly when its radio was off, or slept through one of its slots" (
  vigil: Vigil,
  report: Choice,
  is_unaided: Bool,
) with scenarios {
  input = vigil.text()
  first_line = input.lines().size - vigil.presses.size + 1
  options = ["", "--details", "--watch r1"][report]
    + if is_unaided { " --no-introductions" } else { "" }
  lives = network.record_slots(scenario_file.parse(input), introductions: not is_unaided)
  var warnings = ""
  for index, press in vigil.presses {
    warning =
      expected_warning("r{press.radio}", vigil.span_of(press), lives[press.radio]) else continue
    warnings += "radios: line {first_line + index}: {warning}\n"
  }

  with_tool(() => {
    ended = run_command(options, input: input)
    expect (ended.exit_code, ended.stderr) == (0, warnings)
  })
}
