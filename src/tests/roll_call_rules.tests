// The rules that the roll call keeps in generated scenarios.
import server/scenarios { run_command }
import ../directory { RadioId }
import ../main { with_tool }
import ../network { history_of, run }
import ../scenario { Scenario }
import ../watch_model
import ./generated { Choice, Outing, Press }

fn expect_same_as_model(plan: Scenario, watch: RadioId, introductions: Bool) {
  expect run(plan, introductions, watch).roll_call
    == watch_model.roll_call(plan, history_of(plan, watch, introductions))
}

// These are two tests so that each gets a test's whole allowance of generated inputs.
test "the roll call matches a plain model" (outing: Outing, id: Choice, is_unaided: Bool) {
  expect_same_as_model(outing.plan(), id, introductions: not is_unaided)
}

test "the roll call matches a plain model while radios listen" (
  outing: Outing,
  presses: [Press; 6],
  id: Choice,
  is_unaided: Bool,
) {
  expect_same_as_model(outing.plan(presses), id, introductions: not is_unaided)
}

test "watching changes nothing that any radio does" (outing: Outing, id: Choice) {
  plan = outing.plan()
  unwatched = run(Scenario { ..plan, silence: 10m, rolls: [], dues: [] })
  watched = run(plan, watched: id)
  expect watched.encounters == unwatched.encounters
    and watched.appointments == unwatched.appointments
  for radio, result in watched.radios {
    expect result.usage == unwatched.radios[radio].usage
    expect result.directory?.entries == unwatched.radios[radio].directory?.entries
  }
}

test "the log and the roll agree on who's here and who's overdue" (outing: Outing, id: Choice) {
  kept = run(outing.plan(), watched: id).roll_call else panic("there's a watch")
  for row in kept.roll {
    so_far = kept.log.filter(entry => entry.time <= row.time)
    latest = so_far.last_where(entry => entry.radio == row.radio or entry.event == :off)
    expect (row.answer.status == :here) == (latest?.event.change() is some(:here | :back))
    expect row.answer.is_overdue
      == (so_far.last_where(entry => entry.radio == row.radio)?.event.change() == :overdue)
  }
}

type Second = Int where 0 <= it < 5

type Happening = restart(radio: Choice, downtime: Choice) | listen(radio: Choice) | blackout | due

// Three radios that can afford to listen from the instant that they come on. A roll is taken in the
// last microsecond of each second, so the printed times show which of LOG's rows came before it.
fn busy_camp(happenings: [(Second, Happening)], silence: Duration) -> Text {
  var text = "run 4.999999s\nrange 0\nsilence {silence}\nparty camp\nat 0s 0 0\n"
  for id in 0..3 { text += "radio r{id} budget 100% on 0s\n" }
  for second in 0..4 { text += "roll at {second}.999999s\n" }
  for (at, happening) in happenings {
    text += match happening {
      :restart(id, downtime) => "restart r{id} at {at}s for {500ms * downtime}\n"
      :listen(id) => "listen r{id} at {at}s for 2s\n"
      :blackout => "loss 100% from {at}s to {at + 1}s\n"
      :due => "due camp at {at}s\n"
    }
  }

  text
}

// The words of each row of a table in a printed report.
fn rows_of(report: Str, title: Str) -> List<List<Str>> {
  section = report.split_text("\n\n").first_where(text => text.starts_with(title))
    else panic("there's no such table")
  section.lines()[2..].map(line => line.words().list())
}

// Whether LOG, read from the top as far as `time`, leaves a radio here, and whether overdue.
fn replay(log: [List<Str>], radio: Str, time: Str) -> (Bool, Bool) {
  var is_here = false, is_overdue = false
  for row in log {
    if row[0] > time { break }
    if row[2] == "off" { is_here = false }
    if row[1] != radio { continue }
    if row[2] is "here" | "back" | "lost" { is_here = row[2] != "lost" }
    if row[2] is "overdue" | "back" { is_overdue = row[2] == "overdue" }
  }

  (is_here, is_overdue)
}

test "LOG, read from the top as it's printed, agrees with every roll" (
  happenings: [(Second, Happening); 24],
  silence: Choice,
  watch: Choice,
) with scenarios {
  input = busy_camp(happenings, 500ms * (silence + 1))
  with_tool(() => {
    report = run_command("--watch r{watch}", input: input).stdout
    (log, roll) = (rows_of(report, "LOG"), rows_of(report, "ROLL"))
    expect roll.size == 10
    for row in roll {
      expect replay(log, row[1], row[0]) == (row[3] == "here", row[5] == "yes")
    }
  })
}
