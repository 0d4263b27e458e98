// The simulator's record of when each pair of radios could have met, and when they did.
import ./directory { RadioId }
import ./movement { Track }
import ./scenario { Scenario }
import ./span { Span, Timed }

// Why two radios were awake together. With `chance`, one was waiting for somebody else, and neither
// was listening outside its prime slots.
pub table Means | title: Str {
  primes        | "primes"
  introduction  | "introduction"
  check_in      | "check-in"
  chance        | "chance"
  listening     | "listening"
}

pub data Discovery { delay: Duration, means: Means }

// An unbroken time in which two radios are both switched on and in range. They have found each
// other once each has heard the other during it.
pub data Encounter {
  low: RadioId,
  high: RadioId,
  during: Span,
  low_has_heard: Bool = false,
  high_has_heard: Bool = false,
  discovery: Discovery? = none,
} where low < high

Encounter is Timed {
  fn span(self) -> Span { @during }
}

pub fn Encounter.record(edit self, listener: RadioId, time: Duration, means: Means) {
  require listener == @low or listener == @high

  if listener == @low { @low_has_heard = true } else { @high_has_heard = true }
  if @low_has_heard and @high_has_heard and @discovery is none {
    @discovery = Discovery { delay: time - @during.from, means }
  }
}

pub type Link {
  encounters: List<Encounter>,
  pub last_loss: Duration? = none,
  apart: Span? = none,  // the gap between encounters that was last asked about
}

// Whether the two are in an encounter. This is asked of every two radios that are awake together.
// Most of those are far apart, so remembering the gap saves nearly every search.
pub fn Link.is_open_at(edit self, time: Duration, run_end: Duration) -> Bool {
  require time < run_end

  if @apart is some(gap) and gap.has(time) { return false }
  gap_end = span.current_or_next(@encounters, time)?.during.from else run_end
  if time < gap_end { @apart = Span { from: time, to: gap_end } }
  gap_end <= time
}

pub fn Link.encounter_at(self, time: Duration) -> edit Encounter? {
  span.current(edit @encounters, time)
}

// Each radio has a row, with a link to each radio that has a lower id.
pub type Links { rows: List<List<Link>> }

// `lives` has the spans in which each radio runs.
pub fn Links.new(plan: Scenario, lives: [List<Span>]) -> Links {
  tracks = plan.parties.map(party => Track(party.route))
  in_range = List.filled_by(tracks.size, high => List.filled_by(high + 1, low => {
    tracks[low].times_in_range(tracks[high], F64(plan.range), plan.length)
  }))

  rows = List.filled_by(plan.radios.size, high => List.filled_by(high, low => {
    (a, b) = (plan.radios[low].party, plan.radios[high].party)
    near = in_range[max(a, b)][min(a, b)]
    spans = span.common(near, span.common(lives[low], lives[high]))
    Link { encounters: spans.map(during => Encounter { low, high, during }) }
  }))

  Links { rows }
}

pub fn Links.between(self, a: RadioId, b: RadioId) -> edit Link { @rows[max(a, b)][min(a, b)] }

// Returns every encounter, in the order in which they began.
pub fn Links.encounters(self) -> List<Encounter> {
  var all = @rows.flat_map(row => row.flat_map(link => link.encounters))
  all.sort_by(encounter => (encounter.during.from, encounter.low, encounter.high))
  all
}
