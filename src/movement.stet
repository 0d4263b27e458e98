// Where parties are, and when two of them are within radio range of each other.

// A stretch of the run's true time, which includes `from` but not `to`.
pub data Span { from: Duration, to: Duration } where from < to

pub fn Span.has(self, time: Duration) -> Bool { @from <= time < @to }

pub fn Span.length(self) -> Duration { @to - @from }

// Returns the first span that ends after `time`. The spans are in order, and don't overlap.
pub fn span_from(spans: [Span], time: Duration) -> Span? {
  spans.get(spans.partition_point(span => span.to <= time))
}

// The same, but only if that span has begun by `time`.
pub fn span_at(spans: [Span], time: Duration) -> Span? {
  span = try span_from(spans, time)
  if span.has(time) { span } else { none }
}

// Returns the times that are in both lists. Each list's spans are in order, and don't overlap.
pub fn common(a: [Span], b: [Span]) -> List<Span> {
  var both = List<Span>(), i = 0, j = 0
  while i < a.size and j < b.size {
    from = max(a[i].from, b[j].from)
    to = min(a[i].to, b[j].to)
    if from < to { both.push(Span { from, to }) }
    if a[i].to < b[j].to { i += 1 } else { j += 1 }
  }

  both
}

// A position or an offset, in meters.
pub data Point { x: F64, y: F64 }

fn Point.minus(self, other: Point) -> Point { Point { x: @x - other.x, y: @y - other.y } }

fn Point.dot(self, other: Point) -> F64 { @x * other.x + @y * other.y }

fn Point.length(self) -> F64 { @dot(self).sqrt() }

fn Point.moved(self, step: Point, times: F64) -> Point {
  Point { x: @x + step.x * times, y: @y + step.y * times }
}

pub data Waypoint { time: Duration, place: Point }

// A party walks straight from each waypoint to the next. It stands still before the first and after
// the last.
pub type Route = List<Waypoint>
  where it.size > 0 and every i in 1..it.size { it[i - 1].time < it[i].time }

fn position(route: Route, time: Duration) -> Point {
  passed = route.partition_point(waypoint => waypoint.time <= time)
  if passed == 0 { return route[0].place }
  last = route[passed - 1]
  next = route.get(passed) else return last.place
  progress = F64((time - last.time).micros()) / F64((next.time - last.time).micros())
  last.place.moved(next.place.minus(last.place), progress)
}

// Returns the spans before `end` in which two parties are at most `range` meters apart.
pub fn times_in_range(a: Route, b: Route, range: F64, end: Duration) -> List<Span> {
  var turns = (a.map(stop => stop.time) + b.map(stop => stop.time)).filter(time => time < end)
  turns.extend([0s, end])
  turns.sort()
  turns.dedup()

  var spans = List<Span>()
  for i in 1..turns.size {
    leg = Span { from: turns[i - 1], to: turns[i] }
    start_gap = position(a, leg.from).minus(position(b, leg.from))
    end_gap = position(a, leg.to).minus(position(b, leg.to))
    near = part_in_range(leg, start_gap, end_gap, range) else continue
    if edit spans.last() is some(last) and last.to == near.from {
      last.to = near.to
    } else {
      spans.push(near)
    }
  }

  spans
}

// A distance within this many meters of the range counts as exactly the range. It's far more than
// the rounding of any position on Earth, so rounding can't decide which side of the edge it's on.
const edge_width = 1e-6

// Whether two parties are at most `range` meters apart at that instant.
pub fn are_in_range(a: Route, b: Route, range: F64, time: Duration) -> Bool {
  position(a, time).minus(position(b, time)).length() <= range + edge_width
}

// During a leg neither party turns, so the gap between them moves along a straight line. It's in
// range for an equal time on either side of its closest approach.
fn part_in_range(leg: Span, start_gap: Point, end_gap: Point, range: F64) -> Span? {
  starts_in_range = start_gap.length() <= range + edge_width
  ends_in_range = end_gap.length() <= range + edge_width
  if starts_in_range and ends_in_range { return leg }

  step = end_gap.minus(start_gap)
  if step.dot(step) == 0.0 { return none }
  closest_at = -start_gap.dot(step) / step.dot(step)

  // Touching the edge takes no time.
  if start_gap.moved(step, closest_at.clamp(0.0, 1.0)).length() >= range - edge_width {
    return none
  }

  closest = start_gap.moved(step, closest_at)
  room = range * range - closest.dot(closest)

  // Only rounding gets here, on a walk far longer than any on Earth.
  if room < 0.0 { return none }
  half = (room / step.dot(step)).sqrt()
  from = if starts_in_range { leg.from } else { leg.time_at(closest_at - half) }
  to = if ends_in_range { leg.to } else { leg.time_at(closest_at + half) }
  if from < to { Span { from, to } } else { none }
}

// Returns the time at that fraction of the span, or the nearer end for a fraction outside it.
fn Span.time_at(self, fraction: F64) -> Duration {
  if fraction <= 0.0 { return @from }
  if fraction >= 1.0 { return @to }
  micros = (fraction * F64(@length().micros())).round().to_int() else panic("it's inside the span")
  @from + micros * 1us
}
