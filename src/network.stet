// Runs a scenario's radios on a simulated network. Only this side knows the true time, who is in
// range and which packets were lost.
import random
import ./clock { Slot }
import ./crystal { Crystal }
import ./diary { Miss, Purpose }
import ./directory { RadioId }
import ./encounters { Links, Means }
import ./listening { Listening }
import ./movement
import ./radio { Packet, Radio }
import ./results { Fate, RadioResult, Results, Usage }
import ./scenario { Scenario, Setup }
import ./span { Span }
import ./timeline { SlotEdge, Timeline }
import ./watch { RollCall, Truth, Watch }

// Unless the scenario says when, radios are switched on at random during this time.
const switch_on_period = 1m

// A radio and its hardware. Its count of restarts is the index of its current life.
data Station {
  radio: Radio,
  lives: List<Span>,
  listening: Listening,
  usage: Usage = Usage {},
  setup: Setup,
  woke_for: Map<RadioId, Purpose> = Map(),  // noted as it wakes, since packets change its diary
}

fn Station.life(self) -> Span { @lives[@radio.boot] }

fn Station.is_on_at(self, time: Duration) -> Bool { span.current(@lives, time) is not none }

fn Station.crystal(self) -> Crystal { Crystal { switched_on: @life().from, drift: @setup.drift } }

fn Station.start_of(self, slot: Slot) -> Duration { @crystal().reaches(clock.start_of(slot)) }

fn Station.is_in_prime_slot(self) -> Bool { @radio.meter.schedule.wakes_in(@radio.meter.slot) }

fn Station.listens_in_extra_slot(self) -> Bool {
  not @is_in_prime_slot() and @listening.covers(@start_of(@radio.meter.slot))
}

// The first slot to come that begins once the radio's current or next listening has begun.
fn Station.listens_from(self) -> Slot? {
  if @listening.times.is_empty() { return none }
  next = @radio.meter.slot + 1
  told = try span.current_or_next(@listening.times, @start_of(next))
  max(next, @crystal().first_slot_from(told.from))
}

fn switch_on(id: RadioId, boot: Size, setup: Setup) -> Radio {
  Radio(id, boot, setup.budget, drifts: setup.drift != 0)
}

type Network {
  plan: Scenario,
  carries_introductions: Bool,
  stations: List<Station>,
  links: Links,
  losses: random.Rng,
  timeline: Timeline = Timeline(),  // it has exactly one edge for each radio that has one to come
  awake: List<RadioId> = [],
  appointments: Map<(Purpose, Fate), Int> = Map(),
  watch: Watch?,
}

// It can't read a real clock or draw a real random number, so the same plan gives the same results.
pub fn run(plan: Scenario, introductions: Bool = true, watched: RadioId? = none) -> Results
    uses nothing {
  var network = Network(plan, introductions, watched)
  while network.step() is not none {}
  network.finish()
}

fn Network.new(plan: Scenario, carries_introductions: Bool, watched: RadioId? = none) -> Network {
  var switches = random.stream(plan.seed, 0), stations = List<Station>()
  for id, setup in plan.radios {
    drawn = switches.below(switch_on_period.micros()) * 1us
    lives = setup.lives(setup.switched_on else drawn, plan.length)
    radio = switch_on(id, boot: 0, setup: setup)
    stations.push(Station { radio, lives, listening: Listening(id, setup, lives), setup })
  }

  links = Links(plan, stations.map(station => station.lives))
  losses = random.stream(plan.seed, 1)
  watch = watched.map(id => Watch(plan, id, stations[id].lives))
  var network = Network { plan, carries_introductions, stations, links, losses, watch }
  for id in 0..plan.radios.size {
    if not network.stations[id].lives.is_empty() { network.sleep(id) }
  }

  network
}

// Begins or ends the next slot of any radio, and returns which. It's none once the run is over.
fn Network.step(edit self) -> SlotEdge? {
  edge = try @timeline.take_next()
  if edge.begins { @begin_slot(edge) } else { @end_slot(edge) }
  edge
}

// Lets a radio sleep until it next has something to do, restarting it if its life ends first.
fn Network.sleep(edit self, id: RadioId) {
  edit station = @stations[id]
  loop {
    slot = station.radio.next_wake(station.listens_from())
    time = station.start_of(slot)
    if time < station.life().to {
      @timeline.add(SlotEdge { time, begins: true, id, slot })
      return
    }

    station.usage.on += station.life().length()
    station.usage.prime_slots += station.radio.meter.prime_slots
    station.usage.extra_slots += station.radio.meter.extra_slots
    boot = station.radio.boot + 1
    if boot == station.lives.size { return }
    station.radio = switch_on(id, boot, station.setup)
  }
}

fn Network.begin_slot(edit self, edge: SlotEdge) {
  edit station = @stations[edge.id]
  end = min(station.start_of(edge.slot + 1), station.life().to)
  @timeline.add(SlotEdge { ..edge, time: end, begins: false })
  listens = station.listening.covers(edge.time)
  if not station.radio.begin_slot(edge.slot, listens) { return }

  station.usage.awake += end - edge.time
  station.listening.note_wake(Span { from: edge.time, to: end })
  station.woke_for = station.radio.visits_in(edge.slot)
  @broadcast(edge.id, edge.time)
  @awake.push(edge.id)
}

fn Network.end_slot(edit self, edge: SlotEdge) {
  @awake.retain(id => id != edge.id)

  // If the power went during the slot, its appointments were neither kept nor missed.
  if edge.time < @stations[edge.id].life().to {
    for miss in @stations[edge.id].radio.end_slot() {
      @appointments.increment((miss.appointment.purpose, @explain(edge.id, miss, edge.time)))
    }
  }

  @sleep(edge.id)
}

// Every radio that's awake and in range may hear the broadcast, and each that does replies.
fn Network.broadcast(edit self, caller: RadioId, time: Duration) {
  listeners = @awake.filter(id => @links.between(caller, id).is_open_at(time))
  if listeners.is_empty() { return }

  call = @packet_from(caller, time)
  for listener in listeners {
    if @loses_packet(caller, listener, time) { continue }
    @deliver(call, listener, time)
    is_answered = not @loses_packet(listener, caller, time)
    if is_answered { @deliver(@packet_from(listener, time), caller, time) }

    means = @means(caller, listener)
    edit encounter =
      @links.between(caller, listener).encounter_at(time) else panic("a listener is in range")
    encounter.record(listener, time, means)
    if is_answered { encounter.record(caller, time, means) }
  }
}

fn Network.packet_from(self, sender: RadioId, time: Duration) -> Packet {
  station = @stations[sender]
  var packet = station.radio.packet(station.crystal().shows(time))
  if not @carries_introductions { packet.introductions.clear() }
  packet
}

fn Network.loses_packet(edit self, sender: RadioId, receiver: RadioId, time: Duration) -> Bool {
  is_lost = @losses.below(scenario.certain_loss) < @plan.loss_at(time)
  if is_lost { @links.between(sender, receiver).last_loss = time }
  is_lost
}

fn Network.deliver(edit self, packet: Packet, receiver: RadioId, time: Duration) {
  edit station = @stations[receiver]
  kept = station.radio.receive(packet, station.crystal().shows(time))
  if kept is some(purpose) { @appointments.increment((purpose, Fate.kept)) }
  if edit @watch is some(watch) and watch.id == receiver {
    watch.hear(packet.sender, time, station.radio.directory)
  }
}

// Says why two radios are awake together. If each woke for the other, the listener woke first.
fn Network.means(self, caller: RadioId, listener: RadioId) -> Means {
  if [caller, listener].all(id => @stations[id].is_in_prime_slot()) { return :primes }
  match @stations[listener].woke_for.get(caller) else @stations[caller].woke_for.get(listener) {
    some(:introduction) => :introduction
    some(:check_in) => :check_in
    none if [caller, listener].any(id => @stations[id].listens_in_extra_slot()) => :listening
    none => :chance
  }
}

// Says why an appointment that ended at `time` was missed, which the radio itself can't know.
fn Network.explain(self, id: RadioId, miss: Miss, time: Duration) -> Fate {
  if miss.failure is :unaffordable { return :unaffordable }

  opened = @stations[id].start_of(miss.appointment.window.first)
  link = @links.between(id, miss.peer)
  if link.last_loss is some(loss) and loss >= opened { return :packet_lost }
  if @stations[miss.peer].lives[miss.appointment.boot].to < time { return :restarted }
  stayed_in_range = link.encounter_at(opened) is some(encounter) and time <= encounter.during.to
  if stayed_in_range { :drifted } else { :out_of_range }
}

fn Network.finish_watch(edit self) -> RollCall? {
  watch = try @watch.take()
  watched = watch.id
  watch.finish((id, time) => @truth(watched, id, time))
}

// Says what was really so of a radio at `time`, when the watch was on.
fn Network.truth(self, watched: RadioId, id: RadioId, time: Duration) -> Truth {
  // The run's end switches nobody off.
  if not @stations[id].is_on_at(min(time, @plan.length - 1us)) { return :off }
  if @links.between(watched, id).encounter_at(time) is not none { return :in_range }

  // An encounter leaves out its last instant, and isn't made by touching the edge of range.
  (ours, theirs) = (@plan.route_of(watched), @plan.route_of(id))
  if movement.are_in_range(ours, theirs, F64(@plan.range), time) {
    :in_range
  } else {
    :out_of_range
  }
}

// Collects the results, once there's no step left.
fn Network.finish(take self) -> Results {
  radios = @stations.map(station => {
    is_on = station.lives.last()?.to == @plan.length
    RadioResult {
      schedule: station.radio.meter.schedule,
      usage: station.usage,
      directory: if is_on { station.radio.directory } else { none },
    }
  })

  var warnings = @stations.flat_map(station => station.listening.warnings())
  warnings.sort_by(warning => warning.line)
  roll_call = @finish_watch()
  Results {
    radios,
    encounters: @links.encounters(),
    appointments: @appointments,
    warnings,
    roll_call,
  }
}
