// Stretches of the run's true time, and lists of them. Every list here is in order of time, and its
// spans may touch but don't overlap.

// It includes `from` but not `to`.
pub data Span { from: Duration, to: Duration } where from < to

pub fn Span.has(self, time: Duration) -> Bool { @from <= time < @to }

pub fn Span.length(self) -> Duration { @to - @from }

// Returns the time at that fraction of the span, or the nearer end for a fraction outside it.
pub fn Span.time_at(self, fraction: F64) -> Duration {
  if fraction <= 0.0 { return @from }
  if fraction >= 1.0 { return @to }
  micros = (fraction * F64(@length().micros())).round().to_int() else panic("it's inside the span")
  @from + micros * 1us
}

// Anything that lasts for a span, such as a storm or an encounter.
pub trait Timed { span(self) -> Span }

pub Span is Timed {
  fn span(self) -> Span { self }
}

// Returns the first item that ends after `time`.
pub fn current_or_next<T: Timed>(items: [T], time: Duration) -> edit T? {
  items.get(items.partition_point(item => item.span().to <= time))
}

// The same, but only if that item has begun by `time`.
pub fn current<T: Timed>(items: [T], time: Duration) -> edit T? {
  edit item = try current_or_next(edit items, time)
  if item.span().has(time) { item } else { none }
}

// Adds a span that begins no sooner than the last one, and joins the two if they touch or overlap.
pub fn add_joined(edit spans: List<Span>, next: Span) {
  if edit spans.last() is some(last) and next.from <= last.to {
    last.to = max(last.to, next.to)
  } else {
    spans.push(next)
  }
}

// Returns the times that are in both lists. Spans that touch stay apart, since a restart ends an
// encounter even if the radio is back at once.
pub fn common(a: [Span], b: [Span]) -> List<Span> {
  var both = List<Span>(), i = 0, j = 0
  while i < a.size and j < b.size {
    from = max(a[i].from, b[j].from)
    to = min(a[i].to, b[j].to)
    if from < to { both.push(Span { from, to }) }
    if a[i].to < b[j].to { i += 1 } else { j += 1 }
  }

  both
}
