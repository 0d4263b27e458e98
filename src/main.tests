// These tests run the real main on a simulated machine.
import server/scenarios { CommandResult, run_command }

const base_camp: [u8] = embed "../scenarios/base-camp.txt"

// Ana and Ben have the primes 11 and 13. Ben's slot 11 is Ana's slot 13, so they meet 0.1 s after
// he's switched on. Cat is switched off again before she first wakes, and Dev is switched on too
// late to wake at all.
const small_camp = """
  run 10s
  range 50
  party camp
    radio ana budget 22% on 0s
    radio ben budget 22% on 20ms
    at 0s 0 0
  party ridge
    radio cat budget 1% on 1s
    radio dev budget 1% on 9s
    at 0s 30 40
  restart cat at 3s for 1h
  """

fn with_tool(scene: fn()) {
  scenarios.run(main, autostart: false, files: [("small", small_camp), ("base", base_camp)], scene)
}

const small_summary = """
  DISCOVERY
  parties       encounters  found  missed  waiting  over bound  median    90%  longest
  within camp            1      1       0        0           0   0.10s  0.10s    0.10s
  camp - ridge           4      0       2        2           0       -      -        -
  all                    5      1       2        2           0   0.10s  0.10s    0.10s

  FOUND BY
  means         encounters
  primes                 1
  introduction           0
  check-in               0
  chance                 0

  APPOINTMENTS
  outcome                   introductions  check-ins
  kept                                  0          0
  missed: out of range                  0          0
  missed: packet lost                   0          0
  missed: off or restarted              0          0
  missed: clock drift                   0          0
  missed: over budget                   0          0

  ENERGY
  radio  party   primes  budget    awake  prime slots  extra slots  joules
  ana    camp     11,13  22.00%  16.000%          160            0   0.096
  ben    camp     11,13  22.00%  16.032%          160            0   0.096
  cat    ridge  251,257   1.00%   0.000%            0            0   0.000
  dev    ridge  251,257   1.00%   0.000%            0            0   0.000

  """

test "the report for a scenario that was worked out by hand" with scenarios {
  with_tool(() => {
    expect run_command("small") == CommandResult { stdout: small_summary }
    expect run_command("", input: small_camp) == CommandResult { stdout: small_summary }
  })
}

const small_details = """

  ENCOUNTERS
  radio  radio  outcome     from       to  delay   bound
  ana    ben    primes   0:00:00  0:00:10  0.10s   1.43s
  ana    cat    missed   0:00:01  0:00:03      -  27.61s
  ben    cat    missed   0:00:01  0:00:03      -  27.61s
  ana    dev    waiting  0:00:09  0:00:10      -  27.61s
  ben    dev    waiting  0:00:09  0:00:10      -  27.61s

  NEIGHBORS
  radio  heard directly  only introduced
  ana    ben             -
  ben    ana             -
  cat    (switched off)
  dev    -               -

  """

test "the details follow the summary" with scenarios {
  with_tool(() => {
    expect run_command("small --details") == CommandResult { stdout: small_summary + small_details }
  })
}

const chain = """
  run 1h
  range 100
  party west
    radio ana budget 2%
    at 0s -90 0
  party middle
    radio ben budget 2%
    at 0s 0 0
  party east
    radio cat budget 2%
    at 0s 90 0
  """

const chain_neighbors = """
  radio  heard directly  only introduced
  ana    ben             cat
  ben    ana cat         -
  cat    ben             ana

  """

test "a radio that's out of range is listed only as introduced" with scenarios {
  with_tool(() => {
    expect run_command("--details", input: chain).stdout.ends_with(chain_neighbors)
  })
}

test "an encounter that outlasts its bound is reported" with scenarios {
  with_tool(() => {
    report = run_command("", input: small_camp + "\nloss 100%").stdout
    row = report.lines()[2].words().list().join(" ")
    expect row == "within camp 1 0 0 1 1 - - -"
  })
}

test "the same seed gives the same report, and each option changes it" with scenarios {
  with_tool(() => {
    report = run_command("base").stdout
    expect run_command("base --seed 1").stdout == report
    expect run_command("base --seed 2").stdout != report
    expect not report.contains("\nintroduction           0\n")
    expect run_command("base --no-introductions").stdout.contains("\nintroduction           0\n")
  })
}

test "a scenario with no radios has nothing to report" with scenarios {
  with_tool(() => {
    expect run_command("", input: "run 1h\nrange 5").stdout.starts_with("DISCOVERY\nnone\n")
  })
}

test "a bad scenario exits with 1, and one that can't be read with 2" with scenarios {
  with_tool(() => {
    expect run_command("", input: "run 1h\nrun 2h")
      == CommandResult { exit_code: 1, stderr: "radios: line 2: this was already set\n" }
    expect run_command("", input: "")
      == CommandResult { exit_code: 1, stderr: "radios: the scenario needs a `run` line\n" }
    expect run_command("x")
      == CommandResult { exit_code: 2, stderr: "radios: \"x\": no such file or folder\n" }
  })
}
