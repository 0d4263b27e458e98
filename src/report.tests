// These tests make up a run's results, so that each cell has a value that's known.
import ./encounters { Discovery }
import ./results { RadioResult }
import ./scenario_file
import ./schedule
import ./span { Span }

// Ana and Ben have the primes 11 and 13, so their bound is 1.43 s.
const pair = "run 1h\nrange 0\nparty camp\nat 0s 0 0\nradio ana budget 22%\nradio ben budget 22%"

// Returns the summary's row that begins with `label`, with one space between its cells.
fn summary_row(
  label: Str,
  meetings: List<Encounter> = [],
  appointments: List<((Purpose, Fate), Int)> = [],
  ana: Usage = Usage {},
) -> Text {
  plan = scenario_file.parse(pair)
  radios = [ana, Usage {}].map(usage => RadioResult {
    schedule: schedule.choose(2_200),
    usage,
    directory: none,
  })

  results = Results { radios, encounters: meetings, appointments: Map.of_pairs(appointments) }
  summary = Report { plan, results }.summary()
  rows = summary.lines().map(line => line.words().list().join(" "))
  rows.first_where(row => row.starts_with(label)) else panic("there's no such row")
}

fn lasting(length: Duration, found_after: Duration? = none) -> Encounter {
  discovery = found_after.map(delay => Discovery { delay, means: :primes })
  Encounter { low: 0, high: 1, during: Span { from: 0s, to: length }, discovery }
}

test "an encounter is over its bound once the whole bound has passed, found or not" {
  (wait, over) = each((1.43s - 1us, 0), (1.43s, 1))
  expect summary_row("within", [lasting(wait)]) == "within camp 1 0 1 0 {over} - - -"
  expect summary_row("within", [lasting(1m, wait)])
    == "within camp 1 1 0 0 {over} 1.43s 1.43s 1.43s"
}

test "the delays are ranked, whatever order they came in" {
  meetings = [7, 10, 1, 4, 9, 2, 8, 5, 3, 6].map(tenths => lasting(1m, 100ms * tenths))
  expect summary_row("within", meetings) == "within camp 10 10 0 0 0 0.50s 0.90s 1.00s"
}

test "each count of appointments is shown under its purpose, beside its fate" {
  (fate, label) = each(
    (Fate.kept, "kept"),
    (Fate.out_of_range, "missed: out of range"),
    (Fate.packet_lost, "missed: packet lost"),
    (Fate.restarted, "missed: off or restarted"),
    (Fate.drifted, "missed: clock drift"),
    (Fate.unaffordable, "missed: over budget"),
  )

  expect summary_row("outcome") == "outcome introductions check-ins"
  expect summary_row(label, appointments: [((:check_in, fate), 7), ((:introduction, fate), 3)])
    == "{label} 3 7"
}

test "energy counts both kinds of slot, and the time asleep" {
  // 100 s at 60 mW is 6 J, and 900 s at 0.03 mW is 0.027 J.
  usage = Usage { on: 1_000s, awake: 100s, prime_slots: 9_000, extra_slots: 1_000 }
  expect summary_row("ana", ana: usage) == "ana camp 11,13 22.00% 10.000% 9000 1000 6.027"
  expect summary_row("ben", ana: usage) == "ben camp 11,13 22.00% - 0 0 0.000"
}
