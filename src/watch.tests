import ./network
import ./scenario_file

// Cook keeps the watch, with a silence of 10 s, and `cook` is added to his line. He's in range of
// Ana and Ben. All three wake in their slots 3, 5, 6, 9, 10 and so on.
fn roll_call(extra: Str, cook: Str = "on 0s") -> RollCall {
  plan = scenario_file.parse("""
    run 1m
    range 100
    silence 10s
    party ridge
      radio ana budget 100% on 0s
      at 0s 0 0
    party camp
      radio cook budget 100% {cook}
      at 0s 0 0
    party lake
      radio ben budget 100% on 0s
      at 0s 100 0
    {extra}
    """)

  network.run(plan, watched: 1).roll_call else panic("there's a watch")
}

const names: List<Text> = ["ana", "cook", "ben"]

// The log from `start` on.
fn RollCall.lines(self, start: Duration = 0s) -> List<Text> {
  @log.filter(row => row.time >= start).map(row => {
    "{row.time} {names[row.radio]} {row.event.title()} {row.event.truth()?.title else "-"}"
  })
}

test "the roll is taken once for each time, in order, and at the run's end" {
  rows = roll_call("roll at 30s\nroll at 0s\nroll at 30s").roll
  expect rows.map(row => (row.time, row.radio))
    == [(0s, 0), (0s, 2), (30s, 0), (30s, 2), (1m, 0), (1m, 2)]
}

test "a hearing comes before a roll or a due time at the same instant" {
  kept = roll_call("loss 100% from 0s to 30.02s\ndue ridge at 30.02s\nroll at 30.02s")
  expect kept.lines(1s) == ["30.02s ana here in range", "30.02s ben here in range"]
  expect kept.roll[0].answer == Answer { status: :here, last_heard: 30.02s, is_overdue: false }
}

test "events at one instant are listed by radio, whatever their kinds" {
  kept = roll_call("restart ana at 0s for 1h\nrestart ben at 0s for 30s\ndue ridge at 30.02s")
  expect kept.lines(1s) == ["30.02s ana overdue off", "30.02s ben here in range"]
}

test "judging waits for a whole silence on the watch's clock, in one life" {
  (restarts, cook, judged) = each(
    ("", "on 0s", 10s),
    ("", "on 7s", 17s),
    ("", "on 0s drift -500000", 20s),
    ("restart cook at 10s", "on 0s", 20s),
    ("restart cook at 10.000001s", "on 0s", 10s),
    ("restart cook at 4s for 2s\nrestart cook at 15s for 5s", "on 0s", 30s),
    ("", "on 49.999999s", 59.999999s),
  )

  log = roll_call("loss 100%\ndue ridge at 5s\n{restarts}", cook).log
  expect log.filter(row => row.event.change() == :overdue).map(row => (row.time, row.radio))
    == [(judged, 0)]
}

test "judging that's put off until the run's end never happens" {
  expect roll_call("loss 100%\ndue camp at 5s\ndue ridge at 5s", cook: "on 50s").lines()
    == ["50s cook on -"]
}

test "the watch is never overdue itself" {
  expect roll_call("loss 100%\ndue camp at 30s").lines() == ["0s cook on -"]
}

test "a silence that runs out at the run's end is logged, and the end switches nobody off" {
  kept = roll_call("loss 100% from 50.001s to 1h\nrestart ben at 55s for 5s\nrestart cook at 1m")
  expect kept.lines(1s) == ["60s ana lost in range", "60s ben lost off"]
  expect kept.roll.all(row => row.answer.status == :gone)
}

// His radio finds that it has nothing more to do in this life at its last wake, 30.02 s.
test "the watch remembers until the instant that it goes off" {
  kept = roll_call("restart cook at 30.039s for 1h\nroll at 30.038s\nroll at 30.039s")
  expect kept.roll.filter(row => row.radio == 0).map(row => row.answer.status)
    == [:here, :unknown, :unknown]
  expect kept.lines(1s) == ["30.039s cook off -"]
}

test "a party is in fact in range while it's on the very edge" {
  (walk, due, truth) = each(
    ("at 30s 100 0\nat 31s 200 0", 30s, Truth.in_range),
    ("at 30s 100 0\nat 31s 200 0", 30s + 1us, Truth.out_of_range),
    ("at 1s 200 0\nat 30s 100 0\nat 31s 200 0", 30s, Truth.in_range),
  )

  expect roll_call("{walk}\nloss 100%\ndue lake at {due}").log[1].event.truth() == truth
}

// Ana's slot 3,003 begins at 30.02 s, and so does Ben's.
test "a watch that listens can hear at the very instant that it comes on" {
  listen = "listen cook at 30.02s for 1s\nroll at 30.02s\nloss 100% from 30.021s to 1m"
  kept = if each(false, true) {
    roll_call("restart cook at 30.02s\n{listen}")
  } else {
    roll_call(listen, cook: "on 30.02s")
  }

  expect kept.lines(1s).filter(line => line.contains("ana"))
    == ["30.02s ana here in range", "40.02s ana lost in range"]
  expect kept.roll[0].answer == Answer { status: :here, last_heard: 30.02s, is_overdue: false }
}
