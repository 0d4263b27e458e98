// The command: reads a scenario, runs it and prints the report.
import cli
import io
import system
import ./directory { RadioId }
import ./network
import ./report { Report }
import ./scenario_file

// Simulates sleeping radios that find each other, and reports discovery delays, missed meetings and
// energy. Reads the scenario from standard input if there's no file.
data Options {
  file: cli.File?,
  seed: Int?,              // use this seed in place of the scenario's
  no_introductions: Bool,  // don't pass on other radios' schedules, for comparison
  details: Bool,           // also list every encounter, and whom each radio knows at the end
  watch: Text?,            // report this radio's roll call and alarms instead
} where not (details and watch is not none), "--details can't be used with --watch"

Options is cli.Cli { file as "SCENARIO", watch as "--watch RADIO" }

fn stop(exit_code: u8, message: Str) -> u8 {
  io.report(exit_code, "radios: {system.unquoted_line(message)}")
}

fn read_input(file: cli.File?) -> List<u8> {
  reader = io.reader_or_stdin(file?.path())
  reader.read_all()
}

fn main() -> u8 {
  options = cli.read<Options>("radios") catch e { return cli.report(e) }
  input = read_input(options.file) catch e { return stop(2, "{e}") }
  text = input.utf8() else return stop(1, "the scenario isn't UTF-8")
  var plan = scenario_file.parse(text) catch invalid {
    place = if invalid.line is some(line) { "line {line}: " } else { "" }
    return stop(1, place + invalid.problem.message)
  }

  if options.seed is some(seed) { plan.seed = seed }
  var watched: RadioId? = none
  if options.watch is some(name) {
    watched = plan.radios.find_where(radio => radio.name == name)
    if watched is none {
      return stop(2, "--watch: the scenario has no radio named {name}")
    }
  }

  results = network.run(plan, introductions: not options.no_introductions, watched: watched)
  tables = Report { plan, results }
  for warning in tables.warnings() { Log.line("radios: {system.unquoted_line(warning)}") }

  var output = if results.roll_call is some(kept) {
    tables.roll_call(kept)
  } else {
    tables.summary()
  }

  if options.details { output += "\n" + tables.details() }
  io.with_stdout(print => print(output)) catch e { return stop(3, "output was lost: {e}") }

  0
}
