// Runs a scenario's radios on a simulated network. Only this side knows the true time, who is in
// range and which packets were lost.
import random
import ./diary { Miss, Purpose }
import ./directory { RadioId }
import ./encounters { Links, Means }
import ./movement
import ./radio { Packet }
import ./results { Fate, Results }
import ./scenario { Scenario }
import ./span { Span }
import ./station { Station }
import ./timeline { SlotEdge, Timeline }
import ./watch { RollCall, Truth, Watch }

// Unless the scenario says when, radios are switched on at random during this time.
const switch_on_period = 1m

type Network {
  plan: Scenario,
  carries_introductions: Bool,
  stations: List<Station>,
  links: Links,
  losses: random.Rng,
  timeline: Timeline = Timeline(),  // it has exactly one edge for each radio that has one to come
  awake: List<RadioId> = [],
  appointments: Map<(Purpose, Fate), Int> = Map(),
  watch: Watch?,
}

// It can't read a real clock or draw a real random number, so the same plan gives the same results.
pub fn run(plan: Scenario, introductions: Bool = true, watched: RadioId? = none) -> Results
    uses nothing {
  var network = Network(plan, introductions, watched)
  while network.step() is not none {}
  network.finish()
}

fn Network.new(plan: Scenario, carries_introductions: Bool, watched: RadioId? = none) -> Network {
  var switches = random.stream(plan.seed, 0), stations = List<Station>()
  for id, setup in plan.radios {
    drawn = switches.below(switch_on_period.micros()) * 1us
    lives = setup.lives(setup.switched_on else drawn, plan.length)
    stations.push(Station(id, setup, lives))
  }

  links = Links(plan, stations.map(station => station.lives))
  losses = random.stream(plan.seed, 1)
  watch = watched.map(id => Watch(plan, id, stations[id].lives))
  var network = Network { plan, carries_introductions, stations, links, losses, watch }
  for id in 0..plan.radios.size { network.sleep(id) }
  network
}

// Begins or ends the next slot of any radio, and returns which. It's none once the run is over.
fn Network.step(edit self) -> SlotEdge? {
  edge = try @timeline.take_next()
  if edge.begins { @begin_slot(edge) } else { @end_slot(edge) }
  edge
}

// Lets a radio sleep until it next has something to do.
fn Network.sleep(edit self, id: RadioId) {
  if @stations[id].skip_to_next_slot() is some(start) { @timeline.add(start) }
}

fn Network.begin_slot(edit self, edge: SlotEdge) {
  edit station = @stations[edge.id]
  during = Span { from: edge.time, to: station.end_of(edge.slot) }
  @timeline.add(SlotEdge { ..edge, time: during.to, begins: false })
  if not station.begin_slot(edge.slot, during) { return }

  @broadcast(edge.id, edge.time)
  @awake.push(edge.id)
}

fn Network.end_slot(edit self, edge: SlotEdge) {
  @awake.retain(id => id != edge.id)
  for miss in @stations[edge.id].end_slot(edge.time) {
    @appointments.increment((miss.appointment.purpose, @explain(edge.id, miss, edge.time)))
  }

  @sleep(edge.id)
}

// Every radio that's awake and in range may hear the broadcast, and each that does replies.
fn Network.broadcast(edit self, caller: RadioId, time: Duration) {
  listeners = @awake.filter(id => @links.between(caller, id).is_open_at(time))
  if listeners.is_empty() { return }

  call = @packet_from(caller, time)
  for listener in listeners {
    if @loses_packet(caller, listener, time) { continue }
    @deliver(call, listener, time)
    is_answered = not @loses_packet(listener, caller, time)
    if is_answered { @deliver(@packet_from(listener, time), caller, time) }

    means = @means(caller, listener)
    edit encounter =
      @links.between(caller, listener).encounter_at(time) else panic("a listener is in range")
    encounter.record(listener, time, means)
    if is_answered { encounter.record(caller, time, means) }
  }
}

fn Network.packet_from(self, sender: RadioId, time: Duration) -> Packet {
  var packet = @stations[sender].packet(time)
  if not @carries_introductions { packet.introductions.clear() }
  packet
}

fn Network.loses_packet(edit self, sender: RadioId, receiver: RadioId, time: Duration) -> Bool {
  is_lost = @losses.below(scenario.certain_loss) < @plan.loss_at(time)
  if is_lost { @links.between(sender, receiver).last_loss = time }
  is_lost
}

fn Network.deliver(edit self, packet: Packet, receiver: RadioId, time: Duration) {
  edit station = @stations[receiver]
  kept = station.receive(packet, time)
  if kept is some(purpose) { @appointments.increment((purpose, Fate.kept)) }
  if edit @watch is some(watch) and watch.id == receiver {
    watch.hear(packet.sender, time, station.radio.directory)
  }
}

// Says why two radios are awake together. If each woke for the other, the listener woke first.
fn Network.means(self, caller: RadioId, listener: RadioId) -> Means {
  if [caller, listener].all(id => @stations[id].is_in_prime_slot()) { return :primes }
  match @stations[listener].woke_for.get(caller) else @stations[caller].woke_for.get(listener) {
    some(:introduction) => :introduction
    some(:check_in) => :check_in
    none if [caller, listener].any(id => @stations[id].listens_in_extra_slot()) => :listening
    none => :chance
  }
}

// Says why an appointment that ended at `time` was missed, which the radio itself can't know.
fn Network.explain(self, id: RadioId, miss: Miss, time: Duration) -> Fate {
  if miss.failure is :unaffordable { return :unaffordable }

  opened = @stations[id].start_of(miss.appointment.window.first)
  link = @links.between(id, miss.peer)
  if link.last_loss is some(loss) and loss >= opened { return :packet_lost }
  if @stations[miss.peer].lives[miss.appointment.boot].to < time { return :restarted }
  stayed_in_range = link.encounter_at(opened) is some(encounter) and time <= encounter.during.to
  if stayed_in_range { :drifted } else { :out_of_range }
}

fn Network.finish_watch(edit self) -> RollCall? {
  watch = try @watch.take()
  watched = watch.id
  watch.finish((id, time) => @truth(watched, id, time))
}

// Says what was really so of a radio at `time`, when the watch was on.
fn Network.truth(self, watched: RadioId, id: RadioId, time: Duration) -> Truth {
  // The run's end switches nobody off.
  if not @stations[id].is_on_at(min(time, @plan.length - 1us)) { return :off }
  if @links.between(watched, id).encounter_at(time) is not none { return :in_range }

  // An encounter leaves out its last instant, and isn't made by touching the edge of range.
  (ours, theirs) = (@plan.route_of(watched), @plan.route_of(id))
  if movement.are_in_range(ours, theirs, F64(@plan.range), time) {
    :in_range
  } else {
    :out_of_range
  }
}

// Collects the results, once there's no step left.
fn Network.finish(take self) -> Results {
  radios = @stations.map(station => station.result(@plan.length))
  var warnings = @stations.flat_map(station => station.listening.warnings())
  warnings.sort_by(warning => warning.line)
  roll_call = @finish_watch()
  Results {
    radios,
    encounters: @links.encounters(),
    appointments: @appointments,
    warnings,
    roll_call,
  }
}
