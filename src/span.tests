test "common keeps the times that are in both lists, and doesn't join spans that touch" {
  lives = [Span { from: 1s, to: 4s }, Span { from: 4s, to: 9s }]
  expect common(lives, [Span { from: 0s, to: 1s }, Span { from: 3s, to: 6s }])
    == [Span { from: 3s, to: 4s }, Span { from: 4s, to: 6s }]
}

type Second = Int where 0 <= it < 3

test "a search finds what a look at every span would" (steps: [(Second, Second)], second: u8) {
  var spans = List<Span>(), end = 0s
  for (gap, more) in steps {
    from = end + 1s * gap
    end = from + 1s * (more + 1)
    spans.push(Span { from, to: end })
  }

  time = 1s * second - each(0s, 1us)
  expect current(spans, time) == spans.first_where(one => one.from <= time < one.to)
  expect current_or_next(spans, time) == spans.first_where(one => time < one.to)
}
