import ./scenario { Listen }

// The radio is off from 20 s to 30 s, and restarts at 50 s.
fn times_for(lines: [(Duration, Duration)]) -> List<(Duration, Duration)> {
  lives = [Span { from: 5s, to: 20s }, Span { from: 30s, to: 50s }, Span { from: 50s, to: 1m }]
  listens = lines.map(((from, to)) => Listen { line: 1, during: Span { from, to } })
  setup = Setup { name: "ana", party: 0, budget: 100, listens }
  Listening(0, setup, lives).times.map(during => (during.from, during.to))
}

test "listening merges overlaps, ends with a life, and doesn't begin while the radio is off" {
  expect times_for([(50s, 51s), (8s, 12s), (9s, 10s), (6s, 9s), (4s, 1m), (20s, 1m), (45s, 55s)])
    == [(6s, 12s), (45s, 51s)]
  expect times_for([(45s, 55s)]) == [(45s, 50s)]
}

test "a line begins with its first slot, and comes to nothing if it has none" {
  expect times_for([(6.001s, 6.011s), (7.001s, 7.01s)]) == [(6.01s, 6.011s)]
}
