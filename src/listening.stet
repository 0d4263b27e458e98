// A radio's `listen` lines: which slots they cover, and which of them it didn't carry out in full.
// Whether it can pay for a slot is up to its meter.
import ./clock
import ./crystal { Crystal }
import ./directory { RadioId }
import ./scenario { Setup }
import ./span { Span }

// `cut_short` has the start of the line's first slot that the radio slept through.
pub type Shortfall = skipped | cut_short(Duration)
pub data Warning { line: Int, radio: RadioId, shortfall: Shortfall }

// What a line comes to in the run. It lasts from the start of the line's first slot until its
// length is up or the radio goes off.
data Stint { line: Int, during: Span }

pub type Listening {
  radio: RadioId,
  pub readonly times: List<Span>,  // the radio is told to listen in each slot that begins in these
  unjudged: List<Stint>,           // with the earliest last
  found: List<Warning>,
  awake_until: Duration = 0s,
}

// `lives` has the spans in which the radio runs.
pub fn Listening.new(radio: RadioId, setup: Setup, lives: [Span]) -> Listening {
  var stints = List<Stint>(), found = List<Warning>()
  for listen in setup.listens {
    life = span.current(lives, listen.during.from) else {
      found.push(Warning { line: listen.line, radio, shortfall: :skipped })
      continue
    }

    crystal = Crystal { switched_on: life.from, drift: setup.drift }
    from = crystal.reaches(clock.start_of(crystal.first_slot_from(listen.during.from)))
    to = min(listen.during.to, life.to)
    if from < to {
      stints.push(Stint { line: listen.line, during: Span { from, to } })
    }
  }

  stints.sort_by(stint => stint.during.from)
  var times = List<Span>()
  for stint in stints { span.add_joined(edit times, stint.during) }
  Listening { radio, times, unjudged: stints.reversed(), found }
}

// Whether the radio is told to listen in the slot that begins at `start`.
pub fn Listening.covers(self, start: Duration) -> Bool { span.current(@times, start) is not none }

// The radio is awake for `slot`, and has been asleep or off since the last one that was noted. Each
// stint is judged once, by the first sleep that ends after the stint has begun.
pub fn Listening.note_wake(edit self, slot: Span) {
  require slot.from >= @awake_until

  has_slept = @awake_until < slot.from
  while has_slept and @unjudged.last() is some(stint) and stint.during.from < slot.from {
    if @judge(stint) is some(warning) { @found.push(warning) }
    _ = @unjudged.pop()
  }

  @awake_until = slot.to
}

// Judges a stint by the sleep that follows the latest wake.
fn Listening.judge(self, stint: Stint) -> Warning? {
  slept_from = max(stint.during.from, @awake_until)
  if slept_from >= stint.during.to { return none }
  Warning { line: stint.line, radio: @radio, shortfall: :cut_short(slept_from) }
}

// Returns all of the radio's warnings, once it has woken for the last time.
pub fn Listening.warnings(self) -> List<Warning> {
  @found + @unjudged.filter_map(stint => @judge(stint))
}
