// Keeps the roll call for one radio, the watch. It's told what that radio hears, and it tells the
// radio nothing.
import ./contact { Answer, Change, Contact }
import ./crystal { Crystal }
import ./directory { Directory, RadioId }
import ./scenario { Drift, Scenario }
import ./span { Span }

// What was really so of a radio, which the watch can't know.
pub table Truth | title: Str {
  off           | "off"
  in_range      | "in range"
  out_of_range  | "out of range"
}

// The watch itself goes `on` or `off`, or changes what it holds of another radio.
pub type Event = on | off | changed(Change, Truth)

pub fn Event.change(self) -> Change? {
  if self is :changed(change, _) { change } else { none }
}

pub fn Event.truth(self) -> Truth? {
  if self is :changed(_, truth) { truth } else { none }
}

pub fn Event.title(self) -> Str {
  match self {
    :on => "on"
    :off => "off"
    :changed(change, _) => change.name
  }
}

pub data LogRow { time: Duration, radio: RadioId, event: Event }
pub data RollRow { time: Duration, radio: RadioId, answer: Answer }

// Both lists go by time, and then by radio, with the watch itself first.
pub data RollCall { log: List<LogRow>, roll: List<RollRow> }

// What the watch does at a time that's known beforehand.
type Duty = switch_off | switch_on | judge(party: Size) | take_roll

// At one instant, duties and hearings go in order of rank.
const hearing_rank = 2

table rank(duty: Duty) -> Int {
  :switch_off => 0
  :switch_on  => 1
  :judge(_)   => 3
  :take_roll  => 4
}

pub type Watch {
  pub readonly id: RadioId,
  parties: List<Size>,              // each radio's party
  duties: List<(Duration, Duty)>,   // those that are left, with the next one last
  contacts: Map<RadioId, Contact>,  // every other radio, in the scenario's order
  own_log: List<LogRow> = [],       // its going on and off, which no contact logs
  roll: List<RollRow> = [],
}

// `lives` has the spans in which the watch runs.
pub fn Watch.new(plan: Scenario, id: RadioId, lives: [Span]) -> Watch {
  var contacts = Map<RadioId, Contact>()
  for other in 0..plan.radios.size {
    if other != id {
      contacts[other] = Contact(plan.silence, plan.radios[id].drift)
    }
  }

  duties = duties_in_order(plan, lives, plan.radios[id].drift).reversed()
  Watch { id, parties: plan.radios.map(setup => setup.party), duties, contacts }
}

fn duties_in_order(plan: Scenario, lives: [Span], drift: Drift) -> List<(Duration, Duty)> {
  var duties = List<(Duration, Duty)>()
  for life in lives {
    duties.push((life.from, :switch_on))
    if life.to < plan.length { duties.push((life.to, :switch_off)) }
  }

  can_judge = lives.filter_map(life => after_first_silence(life, drift, plan.silence))
  for due in plan.dues {
    ready = span.current_or_next(can_judge, due.at) else continue
    duties.push((max(due.at, ready.from), :judge(due.party)))
  }

  for time in Set.of(plan.rolls + [plan.length]) { duties.push((time, :take_roll)) }
  duties.sort_by(((time, duty)) => (time, rank(duty)))
  duties
}

// The part of a life in which the watch has been on for a whole silence, by its own clock.
fn after_first_silence(life: Span, drift: Drift, silence: Duration) -> Span? {
  crystal = Crystal { switched_on: life.from, drift }
  if crystal.shows(life.to - 1us) < silence { return none }
  Span { from: crystal.reaches(silence), to: life.to }
}

// The watch has received a packet from `sender`, and `known` is its directory after that.
pub fn Watch.hear(edit self, sender: RadioId, time: Duration, known: Directory) {
  while @duties.last() is some((next, duty)) and (next, rank(duty)) < (time, hearing_rank) {
    @do_next_duty()
  }

  @contacts[sender].hear(time)
  for id, entry in known.entries { @contacts[id].learn(entry.sighting.taken) }
}

fn Watch.do_next_duty(edit self) {
  (time, duty) = @duties.pop() else panic("there's a duty left")
  match duty {
    :switch_off => {
      @own_log.push(LogRow { time, radio: @id, event: :off })
      for _, edit contact in @contacts { contact.switch_off(time) }
    }
    :switch_on => {
      @own_log.push(LogRow { time, radio: @id, event: :on })
      for _, edit contact in @contacts { contact.switch_on(time) }
    }
    :judge(party) => for radio, edit contact in @contacts {
      if @parties[radio] == party { contact.judge(time) }
    }
    :take_roll => for radio, edit contact in @contacts {
      @roll.push(RollRow { time, radio, answer: contact.answer(time) })
    }
  }
}

// Ends the run. Its last roll logs the silences that have run out since the last hearing.
pub fn Watch.finish(take self, truth_of: fn(RadioId, Duration) -> Truth) -> RollCall {
  while not @duties.is_empty() { @do_next_duty() }

  var log = @own_log
  for radio, contact in @contacts {
    for entry in contact.log {
      truth = truth_of(radio, entry.time)
      log.push(LogRow { time: entry.time, radio, event: :changed(entry.change, truth) })
    }
  }

  // The sort is stable, so one radio's events at one instant stay in the order they happened.
  log.sort_by(row => (row.time, row.radio != @id, row.radio))
  RollCall { log, roll: @roll }
}
