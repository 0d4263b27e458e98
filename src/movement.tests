fn route(stops: [(Duration, F64, F64)]) -> Route {
  stops.map(((time, x, y)) => Waypoint { time, place: Point { x, y } })
}

fn camp() -> Route { route([(0s, 0.0, 0.0)]) }

test "a party that walks past the camp is in range along a chord" {
  walk = route([(0s, -1000.0, 300.0), (2000s, 1000.0, 300.0)])
  expect times_in_range(camp(), walk, 500.0, 1h) == [Span { from: 600s, to: 1400s }]
  expect times_in_range(camp(), walk, 500.0, 700s) == [Span { from: 600s, to: 700s }]
  expect times_in_range(camp(), walk, 300.0, 1h).is_empty()
}

test "a stay is one span however many waypoints it has, and a return is another" {
  walk = route([(100s, 0.0, 0.0), (150s, 50.0, 0.0), (300s, 200.0, 0.0), (500s, 0.0, 0.0)])
  expect times_in_range(camp(), walk, 100.0, 1h)
    == [Span { from: 0s, to: 200s }, Span { from: 400s, to: 1h }]
}

test "parties that are exactly the range apart can hear each other" {
  expect times_in_range(camp(), route([(0s, 30.0, 40.0)]), 50.0, 1h) == [Span { from: 0s, to: 1h }]
}

test "parties that walk exactly the range apart are in range, whenever the run ends" {
  lead = route([(0s, 300.0, 0.0), (1h, 1300.0, 0.0)])
  rear = route([(0s, 0.0, 0.0), (1h, 1000.0, 0.0)])
  end = 1m * each(1..=60)
  expect times_in_range(lead, rear, 300.0, end) == [Span { from: 0s, to: end }]
}

test "a party that only touches the edge of range, on a slant, is never in range" {
  walk = route([(0s, -4100.0, 3700.0), (2h, 3100.0, -1700.0)])
  expect times_in_range(camp(), walk, 500.0, 3h).is_empty()
}

fn wander(legs: [(u8, i8, i8)]) -> Route {
  var stops = camp(), time = 0s
  for (seconds, x, y) in legs {
    time += Duration.from_seconds(Int(seconds) + 1)
    stops.push(Waypoint { time, place: Point { x: F64(x), y: F64(y) } })
  }

  stops
}

test "the spans agree with the distance" (a: [(u8, i8, i8)], b: [(u8, i8, i8)], range: u8) {
  (first, second) = (wander(a), wander(b))
  spans = times_in_range(first, second, F64(range), 600s)
  for seconds in 0..600 {
    time = Duration.from_seconds(seconds)
    gap = position(first, time).minus(position(second, time))
    beyond = gap.dot(gap).sqrt() - F64(range)
    if beyond.abs() > 0.001 { expect spans.any(span => span.has(time)) == (beyond < 0.0) }
  }
}

test "common keeps the times that are in both lists, and doesn't join spans that touch" {
  lives = [Span { from: 1s, to: 4s }, Span { from: 4s, to: 9s }]
  expect common(lives, [Span { from: 0s, to: 1s }, Span { from: 3s, to: 6s }])
    == [Span { from: 3s, to: 4s }, Span { from: 4s, to: 6s }]
}
