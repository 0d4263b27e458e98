// A slow, plain roll call to compare the real one with. It looks at every radio at every tick, and
// shares no rule with the watch.
import ./contact { Answer, Change, Status }
import ./directory { Directory, RadioId }
import ./scenario { Scenario }
import ./span { Span }
import ./watch { LogRow, RollCall, RollRow, Truth }

// Everything in the scenario has to happen on a tick, and every party has to walk along the x axis.
pub const tick = 2ms

// What happened in a run that nobody watched. `known` has the radio's directory after each instant
// at which it was awake.
pub data History { watch: RadioId, lives: List<List<Span>>, known: Map<Duration, Directory> }

type Model {
  plan: Scenario,
  history: History,
  started: Duration? = none,
  known: Directory = Directory(),
  heard: Map<RadioId, Duration> = Map(),
  here: Set<RadioId> = Set(),
  overdue: Set<RadioId> = Set(),
  waiting: Set<Size> = Set(),  // the parties that are due, and yet to be judged
  log: List<LogRow> = [],
  roll: List<RollRow> = [],
}

pub fn roll_call(plan: Scenario, history: History) -> RollCall {
  var model = Model { plan, history }
  for count in 0..=plan.length / tick { model.step(tick * count) }
  RollCall { log: model.log, roll: model.roll }
}

fn Model.step(edit self, now: Duration) {
  @switch(now)
  after_own_rows = @log.size
  @listen(now)
  for id in @here.keys() {
    if @status(id, now) != :here {
      @note(now, id, :lost)
      _ = @here.swap_remove(id)
    }
  }

  for due in @plan.dues {
    if due.at == now { @waiting.add(due.party) }
  }

  if @started is not none and @reading(now) >= @plan.silence and now < @plan.length { @judge(now) }
  @log[after_own_rows..].sort_by(row => row.radio)
  if now == @plan.length or @plan.rolls.has(now) { @take_roll(now) }
}

fn Model.others(self) -> List<RadioId> {
  List.filled_by(@plan.radios.size, id => Size(id)).filter(id => id != @history.watch)
}

fn Model.switch(edit self, now: Duration) {
  id = @history.watch
  if now < @plan.length and @history.lives[id].any(life => life.to == now) {
    @log.push(LogRow { time: now, radio: id, event: :off })
    @started = none
    @known = Directory()
    @heard.clear()
    @here.clear()
  }

  if @history.lives[id].any(life => life.from == now) {
    @log.push(LogRow { time: now, radio: id, event: :on })
    @started = now
  }
}

fn Model.listen(edit self, now: Duration) {
  known = copy (@history.known.get(now) else return)
  for id in @others() {
    if known.last_heard(id) == @known.last_heard(id) { continue }
    if @overdue.has(id) {
      @note(now, id, :back)
    } else if not @here.has(id) {
      @note(now, id, :here)
    }

    @heard[id] = now
    @here.add(id)
    _ = @overdue.swap_remove(id)
  }

  @known = known
}

fn Model.judge(edit self, now: Duration) {
  if @waiting.is_empty() { return }
  for id in @others() {
    if @waiting.has(@plan.radios[id].party) and @status(id, now) != :here and not @overdue.has(id) {
      @note(now, id, :overdue)
      @overdue.add(id)
    }
  }

  @waiting.clear()
}

fn Model.take_roll(edit self, now: Duration) {
  for id in @others() {
    answer = Answer {
      status: @status(id, now),
      last_heard: @heard.get(id),
      is_overdue: @overdue.has(id),
    }

    @roll.push(RollRow { time: now, radio: id, answer })
  }
}

fn Model.reading(self, now: Duration) -> Duration {
  started = @started else panic("the watch is on")
  (now - started) * (1_000_000 + @plan.radios[@history.watch].drift) / 1_000_000
}

fn Model.status(self, id: RadioId, now: Duration) -> Status {
  entry = @known.entries.get(id) else return :unknown
  if entry.standing is :heard(at) and @reading(now) - at < @plan.silence { return :here }
  if @reading(now) - entry.sighting.taken < @plan.silence { :nearby } else { :gone }
}

fn Model.note(edit self, now: Duration, id: RadioId, change: Change) {
  @log.push(LogRow { time: now, radio: id, event: :changed(change, @truth(id, now)) })
}

fn Model.truth(self, id: RadioId, now: Duration) -> Truth {
  if not @history.lives[id].any(
    life => life.from <= now and (now < life.to or life.to == @plan.length)
  ) {
    return :off
  }

  gap = (@x_of(id, now) - @x_of(@history.watch, now)).abs()
  if gap < F64(@plan.range) + 1e-9 { :in_range } else { :out_of_range }
}

fn Model.x_of(self, id: RadioId, now: Duration) -> F64 {
  route = @plan.parties[@plan.radios[id].party].route
  last = route.last_where(stop => stop.time <= now) else return route[0].place.x
  next = route.first_where(stop => stop.time > now) else return last.place.x
  share = (now - last.time).float_seconds() / (next.time - last.time).float_seconds()
  last.place.x * (1.0 - share) + next.place.x * share
}
