// Finds the `listen` lines that a radio didn't carry out in full. It's told when the radio is
// awake, and it tells the radio nothing.
import ./clock
import ./crystal { Crystal }
import ./directory { RadioId }
import ./scenario { Listen, Setup }
import ./span { Span }

// `cut_short` has the start of the line's first slot that the radio slept through.
pub type Shortfall = skipped | cut_short(Duration)
pub data Warning { line: Int, radio: RadioId, shortfall: Shortfall }

// A line is judged once, by the first sleep that ends after its first slot has begun.
pub type Audit {
  radio: RadioId,
  waiting: List<Listen>,  // each cut to its own slots, with the earliest last
  found: List<Warning>,
  awake_until: Duration = 0s,
}

// `lives` has the spans in which the radio runs.
pub fn Audit.new(radio: RadioId, setup: Setup, lives: [Span]) -> Audit {
  var waiting = List<Listen>(), found = List<Warning>()
  for listen in setup.listens {
    life = span.current(lives, listen.during.from) else {
      found.push(Warning { line: listen.line, radio, shortfall: :skipped })
      continue
    }

    crystal = Crystal { switched_on: life.from, drift: setup.drift }
    from = crystal.reaches(clock.start_of(crystal.first_slot_from(listen.during.from)))
    to = min(listen.during.to, life.to)
    if from < to { waiting.push(Listen { ..listen, during: Span { from, to } }) }
  }

  Audit { radio, waiting: waiting.sorted_by(listen => listen.during.from).reversed(), found }
}

// The radio is awake for `slot`, and has been asleep or off since the last one that was noted.
pub fn Audit.note_wake(edit self, slot: Span) {
  require slot.from >= @awake_until

  has_slept = @awake_until < slot.from
  while has_slept and @waiting.last() is some(listen) and listen.during.from < slot.from {
    if @judge(listen) is some(warning) { @found.push(warning) }
    _ = @waiting.pop()
  }

  @awake_until = slot.to
}

// Judges a line by the sleep that follows the latest wake.
fn Audit.judge(self, listen: Listen) -> Warning? {
  slept_from = max(listen.during.from, @awake_until)
  if slept_from >= listen.during.to { return none }
  Warning { line: listen.line, radio: @radio, shortfall: :cut_short(slept_from) }
}

// Returns all of the radio's warnings, once it has woken for the last time.
pub fn Audit.warnings(self) -> List<Warning> {
  @found + @waiting.filter_map(listen => @judge(listen))
}
