// A radio and its hardware: the clock that turns its slots into the run's true time, and the switch
// that restarts it.
import ./clock { Slot }
import ./crystal { Crystal }
import ./diary { Miss, Purpose }
import ./directory { RadioId }
import ./listening { Listening }
import ./radio { Packet, Radio }
import ./results { RadioResult, Usage }
import ./scenario { Setup }
import ./span { Span }
import ./timeline { SlotEdge }

pub type Station {
  pub readonly setup: Setup,
  pub readonly lives: List<Span>,  // the radio's count of restarts is the index of its current life
  pub readonly radio: Radio,
  pub readonly listening: Listening,
  crystal: Crystal,  // it starts again with each life
  life_end: Duration,

  // This is noted as the radio wakes, since packets change its diary.
  pub readonly woke_for: Map<RadioId, Purpose> = Map(),
  time_awake: Duration = 0s,

  // The slots of the lives before this one, which the radio's own meter has forgotten.
  earlier_prime_slots: Size = 0,
  earlier_extra_slots: Size = 0,
}

pub fn Station.new(id: RadioId, setup: Setup, take lives: List<Span>) -> Station {
  listening = Listening(id, setup, lives)
  radio = switch_on(id, boot: 0, setup: setup)

  // A radio that's never on has no time for any slot.
  (from, to) = lives.first().map(life => (life.from, life.to)) else (0s, 0s)
  crystal = Crystal { switched_on: from, drift: setup.drift }
  Station { setup, lives, radio, listening, crystal, life_end: to }
}

fn switch_on(id: RadioId, boot: Size, setup: Setup) -> Radio {
  Radio(id, boot, setup.budget, drifts: setup.drift != 0)
}

pub fn Station.is_on_at(self, time: Duration) -> Bool { span.current(@lives, time) is not none }

pub fn Station.start_of(self, slot: Slot) -> Duration { @crystal.reaches(clock.start_of(slot)) }

pub fn Station.is_in_prime_slot(self) -> Bool { @radio.meter.schedule.wakes_in(@radio.meter.slot) }

pub fn Station.listens_in_extra_slot(self) -> Bool {
  not @is_in_prime_slot() and @listening.covers(@start_of(@radio.meter.slot))
}

// Passes over the slots and the lives in which the radio has nothing to do. Returns the start of
// the next slot in which it has something, or none if there's no such slot in the run.
pub fn Station.skip_to_next_slot(edit self) -> SlotEdge? {
  loop {
    slot = @radio.next_wake(@listens_from())
    time = @start_of(slot)
    if time < @life_end { return SlotEdge { time, begins: true, id: @radio.id, slot } }
    @restart(try @lives.get(@radio.boot + 1))
  }
}

// The first slot to come that begins once the radio's current or next listening has begun.
fn Station.listens_from(self) -> Slot? {
  if @listening.times.is_empty() { return none }
  next = @radio.meter.slot + 1
  told = try span.current_or_next(@listening.times, @start_of(next))
  max(next, @crystal.first_slot_from(told.from))
}

fn Station.restart(edit self, life: Span) {
  @earlier_prime_slots += @radio.meter.prime_slots
  @earlier_extra_slots += @radio.meter.extra_slots
  @radio = switch_on(@radio.id, @radio.boot + 1, @setup)
  @crystal.switched_on = life.from
  @life_end = life.to
}

// A slot ends early if the power goes.
pub fn Station.end_of(self, slot: Slot) -> Duration { min(@start_of(slot + 1), @life_end) }

// Returns whether the radio wakes.
pub fn Station.begin_slot(edit self, slot: Slot, during: Span) -> Bool {
  if not @radio.begin_slot(slot, listens: @listening.covers(during.from)) { return false }
  @time_awake += during.length()
  @listening.note_wake(during)
  @woke_for = @radio.visits_in(slot)
  true
}

// Returns the appointments that have now been missed. If the power went during the slot, its
// appointments were neither kept nor missed.
pub fn Station.end_slot(edit self, time: Duration) -> List<Miss> {
  if time < @life_end { @radio.end_slot() } else { [] }
}

pub fn Station.packet(self, time: Duration) -> Packet { @radio.packet(@crystal.shows(time)) }

// If the radio was waiting for this sender, it returns the purpose of that appointment.
pub fn Station.receive(edit self, packet: Packet, time: Duration) -> Purpose? {
  @radio.receive(packet, @crystal.shows(time))
}

// What the radio has to show for a run that ended at `end`.
pub fn Station.result(self, end: Duration) -> RadioResult {
  usage = Usage {
    on: @lives.sum(life => life.length().micros()) * 1us,
    awake: @time_awake,
    prime_slots: @earlier_prime_slots + @radio.meter.prime_slots,
    extra_slots: @earlier_extra_slots + @radio.meter.extra_slots,
  }

  is_on = @lives.last()?.to == end
  RadioResult {
    schedule: @radio.meter.schedule,
    usage,
    directory: if is_on { @radio.directory } else { none },
  }
}
