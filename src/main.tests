// The command's report, options and errors, from the real main on a simulated machine. The tests of
// each topic are in tests/.
import server/scenarios { CommandResult, run_command }
import ./tests/samples { base_camp, lone_cook, small_camp, small_details, small_summary }

// Runs a scene in which the files `small` and `base` hold those two samples.
pub fn with_tool(scene: fn()) {
  scenarios.run(main, autostart: false, files: [("small", small_camp), ("base", base_camp)], scene)
}

test "the report for a scenario that was worked out by hand" with scenarios {
  with_tool(() => {
    expect run_command("small") == CommandResult { stdout: small_summary }
    expect run_command("", input: small_camp) == CommandResult { stdout: small_summary }
  })
}

const readme: [u8] = embed "../README.md"
const homecoming: [u8] = embed "../scenarios/homecoming.txt"

test "README.md's first run is as it shows" with scenarios {
  shown = readme.utf8_lossy().replace("\n    ", "\n")
  scenario = homecoming.utf8_lossy()
  with_tool(() => {
    ended = run_command("", input: scenario)
    expect ended.exit_code == 0 and ended.stdout.starts_with("DISCOVERY")
    expect shown.contains("\n\n{scenario}\n") and shown.contains("\n\n{ended.stdout}\n")
  })
}

test "the details follow the summary" with scenarios {
  with_tool(() => {
    expect run_command("small --details") == CommandResult { stdout: small_summary + small_details }
  })
}

test "the same seed gives the same report, and each option changes it" with scenarios {
  with_tool(() => {
    report = run_command("base").stdout
    expect run_command("base --seed 1").stdout == report
    expect run_command("base --seed 2").stdout != report
    expect not report.contains("\nintroduction           0\n")
    expect run_command("base --no-introductions").stdout.contains("\nintroduction           0\n")
  })
}

const seeded_camp = """
  run 2h
  range 300
  seed 7
  loss 10%
  loss 80% from 1h to 1h20m
  party camp
    radio cook budget 1% drift 12
    radio medic budget 1% drift -31
    radio mast budget 3%
    at 0s 0 0
  party ridge
    radio ana budget 0.5% drift -40
    radio ben budget 1%
    at 10m 2000 500
    at 50m 20 0
  restart ana at 90m for 2m
  """

const seeded_camp_report = """
  DISCOVERY
  parties       encounters  found  missed  waiting  over bound   median      90%  longest
  within camp            3      3       0        0           0   25.69s   57.84s   57.84s
  camp - ridge           9      9       0        0           0    4.43s  100.92s  100.92s
  within ridge           2      2       0        0           0  100.63s  199.60s  199.60s
  all                   14     14       0        0           0   10.28s  100.92s  199.60s

  FOUND BY
  means         encounters
  primes                 5
  introduction           9
  check-in               0
  chance                 0

  APPOINTMENTS
  outcome                   introductions  check-ins
  kept                                 11        209
  missed: out of range                  0          0
  missed: packet lost                   2        186
  missed: off or restarted              0         16
  missed: clock drift                   0          0
  missed: over budget                   0          0

  ENERGY
  radio  party   primes  budget   awake  prime slots  extra slots  joules
  cook   camp   251,257   1.00%  0.824%         5654          276   3.772
  medic  camp   251,257   1.00%  0.812%         5624          186   3.699
  mast   camp     83,89   3.00%  2.333%        16641          130  10.273
  ana    ridge  499,503   0.50%  0.424%         2804          176   1.998
  ben    ridge  251,257   1.00%  0.813%         5626          197   3.707

  """

test "a seed always draws the same switch-on times and packet losses" with scenarios {
  with_tool(() => {
    expect run_command("--seed 2", input: seeded_camp)
      == CommandResult { stdout: seeded_camp_report }
  })
}

test "the seed works with --watch" with scenarios {
  with_tool(() => {
    report = run_command("base --watch cook").stdout
    expect run_command("base --watch cook --seed 1").stdout == report
    expect run_command("base --watch cook --seed 2").stdout != report
  })
}

test "a scenario with no radios has nothing to report" with scenarios {
  with_tool(() => {
    expect run_command("", input: "run 1h\nrange 5").stdout.starts_with("DISCOVERY\nnone\n")
  })
}

test "a bad scenario exits with 1, and one that can't be read with 2" with scenarios {
  with_tool(() => {
    expect run_command("", input: "run 1h\nrun 2h")
      == CommandResult { exit_code: 1, stderr: "radios: line 2: this was already set\n" }
    expect run_command("", input: "")
      == CommandResult { exit_code: 1, stderr: "radios: the scenario needs a `run` line\n" }
    expect run_command("x")
      == CommandResult { exit_code: 2, stderr: "radios: \"x\": no such file or folder\n" }
  })
}

test "a late due time exits with 1, and a wrong use of --watch with 2" with scenarios {
  with_tool(() => {
    expect run_command("--watch cook", input: lone_cook + "due camp at 1h") == CommandResult {
      exit_code: 1,
      stderr: "radios: line 6: this time has to be before the run's end\n",
    }

    expect run_command("--watch zed", input: lone_cook) == CommandResult {
      exit_code: 2,
      stderr: "radios: --watch: the scenario has no radio named zed\n",
    }

    both = run_command("--watch cook --details", input: lone_cook)
    expect (both.exit_code, both.stdout) == (2, "")
    expect both.stderr.contains("--details can't be used with --watch")
  })
}

test "a mistake in a listen line exits with 1, and names the line" with scenarios {
  (line, message) = each(
    ("listen zed at 30m for 1s", "no radio above has this name"),
    (
      "listen cook at 30m for 0s",
      "expected `listen NAME at TIME for TIME`, with a length above 0s",
    ),
    ("listen zed at 10m for 0s", "expected `listen NAME at TIME for TIME`, with a length above 0s"),
    ("listen cook at 1h for 1s", "this time has to be before the run's end"),
  )

  with_tool(() => {
    expect run_command("", input: lone_cook + line)
      == CommandResult { exit_code: 1, stderr: "radios: line 6: {message}\n" }
  })
}
