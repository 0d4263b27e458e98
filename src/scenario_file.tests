const every_kind_of_line = """
  run 1h30m  # a comment
  range 300
  seed -7
  loss 2.5%
  loss 100% from 10m to 20m

  party camp
    at 0s 0 0
  party ridge
    radio ana drift -40 budget 0.5% on 3s
    at 5m 900 -20
    at 1h 0 0
  restart ana at 30m for 1m
  restart ana at 40m
  listen ana at 80m for 1h
  listen ana at 0s for 3s
  silence 90s
  roll at 1h
  roll at 0s
  due ridge at 70m
  due camp at 5m
  """

test "every kind of line is read" {
  plan = parse(every_kind_of_line)
  expect (plan.length, plan.range, plan.seed) == (90m, 300, -7)
  expect [9m, 10m, 20m].map(at => plan.loss_at(at)) == [250, 10_000, 250]
  expect plan.parties.map(party => party.name) == ["camp", "ridge"]
  expect plan.parties[1].route[0] == Waypoint { time: 5m, place: Point { x: 900.0, y: -20.0 } }

  restarts = [Restart { at: 30m, downtime: 1m }, Restart { at: 40m, downtime: 0s }]
  listens = [
    Listen { line: 15, during: Span { from: 80m, to: 140m } },
    Listen { line: 16, during: Span { from: 0s, to: 3s } },
  ]
  expect plan.radios
    == [Setup { name: "ana", party: 1, budget: 50, drift: -40, switched_on: 3s, restarts, listens }]

  expect plan.silence == 90s and plan.rolls == [1h, 0s]
  expect plan.dues == [Due { party: 1, at: 70m }, Due { party: 0, at: 5m }]
}

const mistakes: List<(Text, Problem)> = [
  ("walk 5", :unknown_line),
  ("run 0s", :bad_run),
  ("run 2h", :repeated_setting),
  ("range -1", :bad_range),
  ("seed x", :bad_seed),
  ("loss 5% from 1m", :bad_loss),
  ("loss 5% from 1m to 1m", :out_of_order),
  ("loss 100.01%", :bad_chance),
  ("party base camp", :bad_party),
  ("party camp", :repeated_name),
  ("party ridge", :no_waypoint),
  ("at 1m 0 0", :out_of_order),
  ("at 2m 0.5 0", :bad_waypoint),
  ("at -1s 0 0", :bad_time),
  ("at 101y 0 0", :bad_time),
  ("radio ana budget 1%", :repeated_name),
  ("radio ben", :bad_radio),
  ("radio ben budget 1% drift", :bad_radio),
  ("radio ben budget 0%", :bad_budget),
  ("radio ben budget 0.015%", :bad_budget),
  ("radio ben budget 1", :bad_budget),
  ("radio ben budget 1% drift -1000000", :bad_drift),
  ("restart ana", :bad_restart),
  ("restart ben at 1m", :unknown_radio),
  ("restart ben at 1m for ages", :bad_time),
  ("listen ana at 1m", :bad_listen),
  ("listen ana at 1m for 0s", :bad_listen),
  ("listen ana at 1m for 1s 2s", :bad_listen),
  ("listen ana at 1m for -1s", :bad_time),
  ("listen ana at noon for 1s", :bad_time),
  ("listen ana at 1h for 1s", :too_late),
  ("listen ben at 1m for 1s\nradio ben budget 1%", :unknown_radio),
  ("silence", :bad_silence),
  ("silence 0s", :bad_silence),
  ("silence -1m", :bad_time),
  ("roll 5m", :bad_roll),
  ("roll at 1h", :too_late),
  ("due camp 5m", :bad_due),
  ("due camp at noon", :bad_time),
  ("due camp at 1h", :too_late),
  ("due ana at 5m", :unknown_party),
]

test "a mistake is reported with its line" {
  (line, problem) = each(mistakes)
  text = "run 1h\nrange 9\nparty camp\nat 1m 0 0\nradio ana budget 1%\n{line}"
  expect parse(text) fails Invalid { line: 6, problem: found } and found == problem
}

expect parse("") fails Invalid { line: none, problem: :no_run }
expect parse("run 1h") fails Invalid { line: none, problem: :no_range }
expect parse("radio ana budget 1%") fails Invalid { line: 1, problem: :no_party }
expect parse("at 0s 0 0") fails Invalid { line: 1, problem: :no_party }
expect parse("silence 1m\nsilence 1m") fails Invalid { line: 2, problem: :repeated_setting }
expect parse("due camp at 1m\nparty camp") fails Invalid { line: 1, problem: :unknown_party }
expect parse("run 1h\nrange 0").silence == 10m

test "the first time that's too late is reported, even above the `run` line" {
  text = "party camp\nat 0s 0 0\nroll at 59m\ndue camp at 2h\nroll at 1h\nrun 1h\nrange 0"
  expect parse(text) fails Invalid { line: 4, problem: :too_late }
}

test "damaged text is read or refused, without a panic" (position: u16, new_byte: u8?) {
  var input = copy every_kind_of_line.bytes
  index = Int(position) % input.size
  if new_byte is some(byte) { input[index] = byte } else { input.truncate(index) }
  _ = parse(input.utf8_lossy()) catch _ { return }
}

type Second = Int where 0 <= it < 12

test "the loss at any time is that of the last line that covers it" (lines: [(Second, Second)]) {
  storms = lines.map(((at, more)) => Span { from: 1s * at, to: 1s * (at + 1 + more) })
  var text = "run 1m\nrange 0\n"
  for index, storm in storms {
    text += "loss {index % 100}% from {storm.from} to {storm.to}\n"
  }

  plan = parse(text + "loss 100%")
  for second in 0..25 {
    for time in [1s * second, 1s * (second + 1) - 1us] {
      last = storms.find_last_where(storm => storm.from <= time < storm.to)
      expect plan.loss_at(time) == 100 * (last.map(index => index % 100) else 100)
    }
  }
}
