import random

fn route(stops: [(Duration, F64, F64)]) -> Route {
  stops.map(((time, x, y)) => Waypoint { time, place: Point { x, y } })
}

fn times_in_range(a: Route, b: Route, range: F64, end: Duration) -> List<Span> {
  Track(a).times_in_range(Track(b), range, end)
}

fn camp() -> Route { route([(0s, 0.0, 0.0)]) }

test "a party that walks past the camp is in range along a chord" {
  walk = route([(0s, -1000.0, 300.0), (2000s, 1000.0, 300.0)])
  expect times_in_range(camp(), walk, 500.0, 1h) == [Span { from: 600s, to: 1400s }]
  expect times_in_range(camp(), walk, 500.0, 700s) == [Span { from: 600s, to: 700s }]
  expect times_in_range(camp(), walk, 300.0, 1h).is_empty()
}

test "a stay is one span however many waypoints it has, and a return is another" {
  walk = route([(100s, 0.0, 0.0), (150s, 50.0, 0.0), (300s, 200.0, 0.0), (500s, 0.0, 0.0)])
  expect times_in_range(camp(), walk, 100.0, 1h)
    == [Span { from: 0s, to: 200s }, Span { from: 400s, to: 1h }]
}

test "parties that are exactly the range apart can hear each other" {
  expect times_in_range(camp(), route([(0s, 30.0, 40.0)]), 50.0, 1h) == [Span { from: 0s, to: 1h }]
}

test "parties that walk exactly the range apart are in range, whenever the run ends" {
  lead = route([(0s, 300.0, 0.0), (1h, 1300.0, 0.0)])
  rear = route([(0s, 0.0, 0.0), (1h, 1000.0, 0.0)])
  end = 1m * each(1..=60)
  expect times_in_range(lead, rear, 300.0, end) == [Span { from: 0s, to: end }]
}

test "a party that only touches the edge of range, on a slant, is never in range" {
  walk = route([(0s, -4100.0, 3700.0), (2h, 3100.0, -1700.0)])
  expect times_in_range(camp(), walk, 500.0, 3h).is_empty()
}

test "a walk that's too long for floats to follow doesn't panic" {
  far = F64(Int.max_value())
  walk = route([(776_188_539_885_313us, -far, far), (2_897_406_387_309_869us, 0.0, 300.0)])
  stay = route([(2_398_550_057_684_971us, 1.0, 1.0)])
  expect times_in_range(stay, walk, 300.0, 24h * 365 * 100).size == 1
}

fn wander(legs: [(u8, i8, i8)]) -> Route {
  var stops = camp(), time = 0s
  for (seconds, x, y) in legs {
    time += Duration.from_seconds(Int(seconds) + 1)
    stops.push(Waypoint { time, place: Point { x: F64(x), y: F64(y) } })
  }

  stops
}

test "the spans agree with the distance" (a: [(u8, i8, i8)], b: [(u8, i8, i8)], range: u8) {
  (first, second) = (wander(a), wander(b))
  spans = times_in_range(first, second, F64(range), 600s)
  for seconds in 0..600 {
    time = Duration.from_seconds(seconds)
    gap = position(first, time).minus(position(second, time))
    beyond = gap.dot(gap).sqrt() - F64(range)
    if beyond.abs() > 0.001 { expect spans.any(span => span.has(time)) == (beyond < 0.0) }
  }
}

// With a range of 15, the first four are on its edge, and the last four are the ends of two lines
// that touch it.
const offsets: List<(Int, Int)> = [
  (15, 0),
  (9, 12),
  (-12, 9),
  (0, -15),
  (0, 0),
  (21, 3),
  (-15, 30),
  (15, 9),
  (15, -33),
]

type Offset = Int where 0 <= it < 9
type Pace = Int where 1 <= it <= 60

// The leader reaches 3x, 3y after another 3 × `pace` seconds. The follower is then that far from
// it.
data Stage { pace: Pace, x: i8, y: i8, offset: Offset }

// The follower has one more waypoint, a third of the way along each leg.
fn convoy(stages: [Stage]) -> (Route, Route) {
  var leader = camp(), follower = camp()
  for stage in stages {
    last = follower[follower.size - 1]
    (dx, dy) = offsets[stage.offset]
    place = Point { x: 3.0 * F64(stage.x), y: 3.0 * F64(stage.y) }
    (x, y) = (place.x + F64(dx), place.y + F64(dy))
    third = Point { x: (2.0 * last.place.x + x) / 3.0, y: (2.0 * last.place.y + y) / 3.0 }
    leader.push(Waypoint { time: last.time + 3s * stage.pace, place })
    follower.push(Waypoint { time: last.time + 1s * stage.pace, place: third })
    follower.push(Waypoint { time: last.time + 3s * stage.pace, place: Point { x, y } })
  }

  (leader, follower)
}

// This uses only whole numbers, so it's exact.
fn convoy_is_in_range(stages: [Stage], time: Duration) -> Bool {
  var x = 0, y = 0, elapsed = max(time, 0s).micros()
  for stage in stages {
    (next_x, next_y) = offsets[stage.offset]
    length = (3s * stage.pace).micros()
    if elapsed < length {
      gap_x = i128(x * (length - elapsed) + next_x * elapsed)
      gap_y = i128(y * (length - elapsed) + next_y * elapsed)
      return gap_x * gap_x + gap_y * gap_y <= i128(15 * length) * (15 * length)
    }

    x = next_x
    y = next_y
    elapsed -= length
  }

  x * x + y * y <= 15 * 15
}

test "at the edge of range, the spans agree with exact arithmetic" (stages: [Stage; 5], cut: u8) {
  (leader, follower) = convoy(stages)
  end = 1s + 3s * cut
  spans = times_in_range(leader, follower, 15.0, end)

  // A span's ends are rounded to the microsecond.
  for i, span in spans {
    expect [span.from + 1us, span.to - 1us].all(time => convoy_is_in_range(stages, time))
    if i == 0 { continue }

    // Between two spans, they may touch the edge for an instant.
    between = (spans[i - 1].to + span.from) / 2
    expect not [between, between + 1us].all(time => convoy_is_in_range(stages, time))
  }

  for seconds in 0..end.seconds() {
    time = 1s * seconds
    (before, after) =
      (convoy_is_in_range(stages, time - 1us), convoy_is_in_range(stages, time + 1us))
    if before == after { expect spans.any(span => span.has(time)) == before }
  }
}

// A plain model, which looks at every leg between two turns of either party.
fn leg_by_leg(a: Route, b: Route, range: F64, end: Duration) -> List<Span> {
  var turns = (a.map(stop => stop.time) + b.map(stop => stop.time)).filter(time => time < end)
  turns.extend([0s, end])
  turns.sort()
  turns.dedup()

  var spans = List<Span>()
  for i in 1..turns.size {
    leg = Span { from: turns[i - 1], to: turns[i] }
    start_gap = position(a, leg.from).minus(position(b, leg.from))
    end_gap = position(a, leg.to).minus(position(b, leg.to))
    near = part_in_range(leg, start_gap, end_gap, range) else continue
    if edit spans.last() is some(last) and last.to == near.from {
      last.to = near.to
    } else {
      spans.push(near)
    }
  }

  spans
}

// Up to 300 waypoints near `origin`. The party creeps or stands still, and now and then darts off
// for a single waypoint.
fn recorded_track(edit rng: random.Rng, origin: F64) -> Route {
  var time = 1s * rng.below(50), x = rng.below(12), y = rng.below(3), stops = List<Waypoint>()
  pace = rng.below(3)
  for _ in 0..=rng.below(300) {
    (dx, dy) = if rng.below(30) == 0 { (rng.below(61) - 30, rng.below(61) - 30) } else { (0, 0) }
    stops.push(Waypoint { time, place: Point { x: origin + F64(x + dx), y: F64(y + dy) - origin } })
    time += [1us, 1s, 1s, 3s][rng.below(4)]
    x += pace * (rng.below(3) - 1)
    y += pace * (rng.below(3) - 1)
  }

  stops
}

test "long tracks lose and move no encounter, to the microsecond" (seed: u32) {
  var rng = random.new(seed)
  for origin in [0.0, 5e6, 1e16] {
    (a, b) = (recorded_track(edit rng, origin), recorded_track(edit rng, origin))
    end = 1s + 1s * rng.below(500)
    for meters in 0..12 {
      range = F64(meters)
      expect times_in_range(a, b, range, end) == leg_by_leg(a, b, range, end)
    }
  }
}
