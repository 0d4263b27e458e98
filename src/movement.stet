// Where parties are, and when two of them are within radio range of each other.

import ./span { Span }

// A position or an offset, in meters.
pub data Point { x: F64, y: F64 }

fn Point.minus(self, other: Point) -> Point { Point { x: @x - other.x, y: @y - other.y } }

fn Point.dot(self, other: Point) -> F64 { @x * other.x + @y * other.y }

fn Point.length(self) -> F64 { @dot(self).sqrt() }

fn Point.moved(self, step: Point, times: F64) -> Point {
  Point { x: @x + step.x * times, y: @y + step.y * times }
}

pub data Waypoint { time: Duration, place: Point }

// A party walks straight from each waypoint to the next. It stands still before the first and after
// the last.
pub type Route = List<Waypoint>
  where it.size > 0 and every i in 1..it.size { it[i - 1].time < it[i].time }

fn position(route: Route, time: Duration) -> Point {
  Progress { stops: route, passed: route.partition_point(stop => stop.time <= time) }.position(time)
}

// How many of its waypoints a party has reached.
data Progress { stops: [Waypoint], passed: Int = 0 }

// `time` has to be on the party's current leg.
fn Progress.position(self, time: Duration) -> Point {
  if @passed == 0 { return @stops[0].place }
  last = @stops[@passed - 1]
  next = @stops.get(@passed) else return last.place
  share = F64((time - last.time).micros()) / F64((next.time - last.time).micros())
  last.place.moved(next.place.minus(last.place), share)
}

// Moves on to `time`, and returns the party's position then.
fn Progress.advance(edit self, time: Duration) -> Point {
  while @passed < @stops.size and @stops[@passed].time <= time { @passed += 1 }
  @position(time)
}

// When the party next turns, or `limit` if that's sooner.
fn Progress.next_turn(self, limit: Duration) -> Duration {
  if @passed < @stops.size { min(@stops[@passed].time, limit) } else { limit }
}

// A route that's cut into stretches, each with a box around it. While two parties' boxes are out of
// range of each other, their legs needn't be compared.
pub type Track { stretches: List<Stretch> }

// A stretch begins at the waypoint that ends the one before. The last one never ends.
data Stretch { stops: [Waypoint], until: Duration?, x: Extent, y: Extent }

// Longer stretches are fewer to compare, but their boxes rule out less.
const legs_per_stretch = 32

pub fn Track.new(route: Route) -> Track {
  var stretches = List<Stretch>()
  for first in 0..route.size by legs_per_stretch {
    last = first + legs_per_stretch
    stops = route[first..min(last + 1, route.size)]
    (x, y) = (extent(stops.map(stop => stop.place.x)), extent(stops.map(stop => stop.place.y)))
    stretches.push(Stretch { stops, until: route.get(last)?.time, x, y })
  }

  Track { stretches }
}

// One side of a box.
data Extent { low: F64, high: F64 }

// The margin is far more than rounding can move a position by, however large the coordinates are.
fn extent(coordinates: [F64]) -> Extent {
  var low = coordinates[0], high = coordinates[0]
  for coordinate in coordinates {
    low = min(low, coordinate)
    high = max(high, coordinate)
  }

  margin = edge_width + 1e-12 * max(low.abs(), high.abs())
  Extent { low: low - margin, high: high + margin }
}

fn Extent.is_near(self, other: Extent, range: F64) -> Bool {
  @low - other.high <= range and other.low - @high <= range
}

// Returns the spans before `end` in which two parties are at most `range` meters apart.
pub fn Track.times_in_range(self, other: Track, range: F64, end: Duration) -> List<Span> {
  var spans = List<Span>(), from = 0s, i = 0, j = 0
  while from < end {
    (a, b) = (@stretches[i], other.stretches[j])
    to = min(end, min(a.until else end, b.until else end))
    if a.x.is_near(b.x, range) and a.y.is_near(b.y, range) {
      add_times_in_range(edit spans, a.stops, b.stops, range, Span { from, to })
    }

    if a.until == to { i += 1 }
    if b.until == to { j += 1 }
    from = to
  }

  spans
}

// Follows two parties from turn to turn. A span that continues the last one is joined to it.
fn add_times_in_range(
  edit spans: List<Span>,
  a: [Waypoint],
  b: [Waypoint],
  range: F64,
  during: Span,
) {
  var ours = Progress { stops: a }, theirs = Progress { stops: b }, time = during.from
  var gap = ours.advance(time).minus(theirs.advance(time))
  while time < during.to {
    leg = Span { from: time, to: ours.next_turn(theirs.next_turn(during.to)) }
    start_gap = gap
    time = leg.to
    gap = ours.advance(time).minus(theirs.advance(time))
    near = part_in_range(leg, start_gap, gap, range) else continue
    span.add_joined(edit spans, near)
  }
}

// A distance within this many meters of the range counts as exactly the range. It's far more than
// the rounding of any position on Earth, so rounding can't decide which side of the edge it's on.
const edge_width = 1e-6

// Whether two parties are at most `range` meters apart at that instant.
pub fn are_in_range(a: Route, b: Route, range: F64, time: Duration) -> Bool {
  position(a, time).minus(position(b, time)).length() <= range + edge_width
}

// During a leg neither party turns, so the gap between them moves along a straight line. It's in
// range for an equal time on either side of its closest approach.
fn part_in_range(leg: Span, start_gap: Point, end_gap: Point, range: F64) -> Span? {
  starts_in_range = start_gap.length() <= range + edge_width
  ends_in_range = end_gap.length() <= range + edge_width
  if starts_in_range and ends_in_range { return leg }

  step = end_gap.minus(start_gap)
  if step.dot(step) == 0.0 { return none }
  closest_at = -start_gap.dot(step) / step.dot(step)

  // Touching the edge takes no time.
  if start_gap.moved(step, closest_at.clamp(0.0, 1.0)).length() >= range - edge_width {
    return none
  }

  closest = start_gap.moved(step, closest_at)
  room = range * range - closest.dot(closest)

  // Only rounding gets here, on a walk far longer than any on Earth.
  if room < 0.0 { return none }
  half = (room / step.dot(step)).sqrt()
  from = if starts_in_range { leg.from } else { leg.time_at(closest_at - half) }
  to = if ends_in_range { leg.to } else { leg.time_at(closest_at + half) }
  if from < to { Span { from, to } } else { none }
}
