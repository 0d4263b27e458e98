// The command's report, options and errors, from the real main on a simulated machine. The tests of
// each topic are in tests/.
import server/scenarios { CommandResult, run_command }
import ./tests/samples { base_camp, lone_cook, small_camp, small_details, small_summary }

// Runs a scene in which the files `small` and `base` hold those two samples.
pub fn with_tool(scene: fn()) {
  scenarios.run(main, autostart: false, files: [("small", small_camp), ("base", base_camp)], scene)
}

test "the report for a scenario that was worked out by hand" with scenarios {
  with_tool(() => {
    expect run_command("small") == CommandResult { stdout: small_summary }
    expect run_command("", input: small_camp) == CommandResult { stdout: small_summary }
  })
}

test "the details follow the summary" with scenarios {
  with_tool(() => {
    expect run_command("small --details") == CommandResult { stdout: small_summary + small_details }
  })
}

test "the same seed gives the same report, and each option changes it" with scenarios {
  with_tool(() => {
    report = run_command("base").stdout
    expect run_command("base --seed 1").stdout == report
    expect run_command("base --seed 2").stdout != report
    expect not report.contains("\nintroduction           0\n")
    expect run_command("base --no-introductions").stdout.contains("\nintroduction           0\n")
  })
}

test "the seed works with --watch" with scenarios {
  with_tool(() => {
    report = run_command("base --watch cook").stdout
    expect run_command("base --watch cook --seed 1").stdout == report
    expect run_command("base --watch cook --seed 2").stdout != report
  })
}

test "a scenario with no radios has nothing to report" with scenarios {
  with_tool(() => {
    expect run_command("", input: "run 1h\nrange 5").stdout.starts_with("DISCOVERY\nnone\n")
  })
}

test "a bad scenario exits with 1, and one that can't be read with 2" with scenarios {
  with_tool(() => {
    expect run_command("", input: "run 1h\nrun 2h")
      == CommandResult { exit_code: 1, stderr: "radios: line 2: this was already set\n" }
    expect run_command("", input: "")
      == CommandResult { exit_code: 1, stderr: "radios: the scenario needs a `run` line\n" }
    expect run_command("x")
      == CommandResult { exit_code: 2, stderr: "radios: \"x\": no such file or folder\n" }
  })
}

test "a late due time exits with 1, and a wrong use of --watch with 2" with scenarios {
  with_tool(() => {
    expect run_command("--watch cook", input: lone_cook + "due camp at 1h") == CommandResult {
      exit_code: 1,
      stderr: "radios: line 6: this time has to be before the run's end\n",
    }

    expect run_command("--watch zed", input: lone_cook) == CommandResult {
      exit_code: 2,
      stderr: "radios: --watch: the scenario has no radio named zed\n",
    }

    both = run_command("--watch cook --details", input: lone_cook)
    expect (both.exit_code, both.stdout) == (2, "")
    expect both.stderr.contains("--details can't be used with --watch")
  })
}

test "a mistake in a listen line exits with 1, and names the line" with scenarios {
  (line, message) = each(
    ("listen zed at 30m for 1s", "no radio above has this name"),
    (
      "listen cook at 30m for 0s",
      "expected `listen NAME at TIME for TIME`, with a length above 0s",
    ),
    ("listen cook at 1h for 1s", "this time has to be before the run's end"),
  )

  with_tool(() => {
    expect run_command("", input: lone_cook + line)
      == CommandResult { exit_code: 1, stderr: "radios: line 6: {message}\n" }
  })
}
