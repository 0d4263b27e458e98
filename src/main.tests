// These tests run the real main on a simulated machine.
import server/scenarios { CommandResult, run_command }
import ./tests/samples { base_camp, chain, lone_cook, small_camp, small_details, small_summary }

// Runs a scene in which the files `small` and `base` hold those two samples.
pub fn with_tool(scene: fn()) {
  scenarios.run(main, autostart: false, files: [("small", small_camp), ("base", base_camp)], scene)
}

test "the report for a scenario that was worked out by hand" with scenarios {
  with_tool(() => {
    expect run_command("small") == CommandResult { stdout: small_summary }
    expect run_command("", input: small_camp) == CommandResult { stdout: small_summary }
  })
}

test "the details follow the summary" with scenarios {
  with_tool(() => {
    expect run_command("small --details") == CommandResult { stdout: small_summary + small_details }
  })
}

const chain_neighbors = """
  radio  heard directly  only introduced
  ana    ben             cat
  ben    ana cat         -
  cat    ben             ana

  """

test "a radio that's out of range is listed only as introduced" with scenarios {
  with_tool(() => {
    expect run_command("--details", input: chain).stdout.ends_with(chain_neighbors)
  })
}

test "an encounter that outlasts its bound is reported" with scenarios {
  with_tool(() => {
    report = run_command("", input: small_camp + "\nloss 100%").stdout
    row = report.lines()[2].words().list().join(" ")
    expect row == "within camp 1 0 0 1 1 - - -"
  })
}

test "the same seed gives the same report, and each option changes it" with scenarios {
  with_tool(() => {
    report = run_command("base").stdout
    expect run_command("base --seed 1").stdout == report
    expect run_command("base --seed 2").stdout != report
    expect not report.contains("\nintroduction           0\n")
    expect run_command("base --no-introductions").stdout.contains("\nintroduction           0\n")
  })
}

test "a scenario with no radios has nothing to report" with scenarios {
  with_tool(() => {
    expect run_command("", input: "run 1h\nrange 5").stdout.starts_with("DISCOVERY\nnone\n")
  })
}

test "a bad scenario exits with 1, and one that can't be read with 2" with scenarios {
  with_tool(() => {
    expect run_command("", input: "run 1h\nrun 2h")
      == CommandResult { exit_code: 1, stderr: "radios: line 2: this was already set\n" }
    expect run_command("", input: "")
      == CommandResult { exit_code: 1, stderr: "radios: the scenario needs a `run` line\n" }
    expect run_command("x")
      == CommandResult { exit_code: 2, stderr: "radios: \"x\": no such file or folder\n" }
  })
}

test "a late due time exits with 1, and a wrong use of --watch with 2" with scenarios {
  with_tool(() => {
    expect run_command("--watch cook", input: lone_cook + "due camp at 1h") == CommandResult {
      exit_code: 1,
      stderr: "radios: line 6: this time has to be before the run's end\n",
    }

    expect run_command("--watch zed", input: lone_cook) == CommandResult {
      exit_code: 2,
      stderr: "radios: --watch: the scenario has no radio named zed\n",
    }

    both = run_command("--watch cook --details", input: lone_cook)
    expect (both.exit_code, both.stdout) == (2, "")
    expect both.stderr.contains("--details can't be used with --watch")
  })
}

test "the seed works with --watch" with scenarios {
  with_tool(() => {
    report = run_command("base --watch cook").stdout
    expect run_command("base --watch cook --seed 1").stdout == report
    expect run_command("base --watch cook --seed 2").stdout != report
  })
}

test "a mistake in a listen line exits with 1, and names the line" with scenarios {
  (line, message) = each(
    ("listen zed at 30m for 1s", "no radio above has this name"),
    (
      "listen cook at 30m for 0s",
      "expected `listen NAME at TIME for TIME`, with a length above 0s",
    ),
    ("listen cook at 1h for 1s", "this time has to be before the run's end"),
  )

  with_tool(() => {
    expect run_command("", input: lone_cook + line)
      == CommandResult { exit_code: 1, stderr: "radios: line 6: {message}\n" }
  })
}

fn logged_loss() -> Text {
  var text = "run 2h\nrange 300\nparty camp\nat 0s 0 0\nloss 100%\n"
  text += "radio cook budget 1% on 0s\nradio ana budget 1% on 1s\n"
  for minute in reverse 20..100 { text += "loss 0% from {minute}m to {minute + 1}m\n" }
  text += "loss 0% from 45m to 50m\nloss 100% from 40m to 80m\n"
  text + "loss 0% from 60m to 72m\nloss 100% from 65m to 66m\n"
}

const logged_loss_report = """
  DISCOVERY
  parties      encounters  found  missed  waiting  over bound    median       90%   longest
  within camp           1      1       0        0           1  1462.32s  1462.32s  1462.32s

  FOUND BY
  means         encounters
  primes                 1
  introduction           0
  check-in               0
  chance                 0

  APPOINTMENTS
  outcome                   introductions  check-ins
  kept                                  0         16
  missed: out of range                  0          0
  missed: packet lost                   0         30
  missed: off or restarted              0          0
  missed: clock drift                   0          0
  missed: over budget                   0          0

  ENERGY
  radio  party   primes  budget   awake  prime slots  extra slots  joules
  cook   camp   251,257   1.00%  0.795%         5658           65   3.648
  ana    camp   251,257   1.00%  0.796%         5658           70   3.651

  ENCOUNTERS
  radio  radio  outcome     from       to     delay    bound
  cook   ana    primes   0:00:01  2:00:00  1462.32s  645.07s

  NEIGHBORS
  radio  heard directly  only introduced
  cook   ana             -
  ana    cook            -

  """

test "loss may be given in any order, and the line that's listed last applies" with scenarios {
  with_tool(() => {
    expect run_command("--details", input: logged_loss())
      == CommandResult { stdout: logged_loss_report }
  })
}

fn logged_track() -> Text {
  var text = "run 1h\nrange 300\nparty camp\nradio cook budget 1% on 0s\nat 0s 0 0\n"
  text += "party ridge\nradio ana budget 1% on 1s\n"
  for minute in 0..=60 { text += "at {minute}m {70 * (minute - 30).abs()} 0\n" }
  text + "party runner\nradio fay budget 5% on 2s\nat 20m30s -2000 290\nat 40m30s 2000 290\n"
}

const logged_track_report = """
  DISCOVERY
  parties         encounters  found  missed  waiting  over bound   median      90%  longest
  camp - ridge             1      1       0        0           0  220.15s  220.15s  220.15s
  camp - runner            1      1       0        0           0   35.72s   35.72s   35.72s
  ridge - runner           2      2       0        0           0   31.40s   32.63s   32.63s
  all                      4      4       0        0           0   32.63s  220.15s  220.15s

  FOUND BY
  means         encounters
  primes                 3
  introduction           1
  check-in               0
  chance                 0

  APPOINTMENTS
  outcome                   introductions  check-ins
  kept                                  1          2
  missed: out of range                  0         24
  missed: packet lost                   0          0
  missed: off or restarted              0          0
  missed: clock drift                   0          0
  missed: over budget                   0          0

  ENERGY
  radio  party    primes  budget   awake  prime slots  extra slots  joules
  cook   camp    251,257   1.00%  0.795%         2829           32   1.824
  ana    ridge   251,257   1.00%  0.794%         2828           28   1.821
  fay    runner    53,59   5.00%  3.558%        12771           29   7.784

  ENCOUNTERS
  radio  radio  outcome          from       to    delay    bound
  cook   ana    primes        0:25:42  0:34:17  220.15s  645.07s
  cook   fay    primes        0:30:06  0:30:53   35.72s  133.03s
  ana    fay    introduction  0:30:10  0:31:21   32.63s  133.03s
  ana    fay    primes        0:57:28  0:59:40   31.40s  133.03s

  NEIGHBORS
  radio  heard directly  only introduced
  cook   ana fay         -
  ana    cook fay        -
  fay    cook ana        -

  """

test "a recorded track keeps its brief encounters" with scenarios {
  with_tool(() => {
    expect run_command("--details", input: logged_track())
      == CommandResult { stdout: logged_track_report }
  })
}
