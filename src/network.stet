// Runs a scenario's radios slot by slot, and carries their packets. Only this side knows the true
// time, who is in range and which packets were lost.
import random
import ./diary { Purpose }
import ./directory { RadioId }
import ./encounters { Links }
import ./radio { Packet }
import ./results { Fate, Results }
import ./scenario { Scenario }
import ./span { Span }
import ./station { Station }
import ./timeline { SlotEdge, Timeline }
import ./verdicts
import ./watch { RollCall, Watch }

// Unless the scenario says when, radios are switched on at random during this time.
const switch_on_period = 1m

type Network {
  plan: Scenario,
  carries_introductions: Bool,
  stations: List<Station>,
  links: Links,
  losses: random.Rng,
  timeline: Timeline = Timeline(),  // it has exactly one edge for each radio that has one to come
  awake: List<RadioId> = [],
  appointments: Map<(Purpose, Fate), Int> = Map(),
  watch: Watch?,
}

// It can't read a real clock or draw a real random number, so the same plan gives the same results.
pub fn run(plan: Scenario, introductions: Bool = true, watched: RadioId? = none) -> Results
    uses nothing {
  var network = Network(plan, introductions, watched)
  while network.step() is not none {}
  network.finish()
}

fn Network.new(plan: Scenario, carries_introductions: Bool, watched: RadioId? = none) -> Network {
  var switches = random.stream(plan.seed, 0), stations = List<Station>()
  for id, setup in plan.radios {
    drawn = switches.below(switch_on_period.micros()) * 1us
    lives = setup.lives(setup.switched_on else drawn, plan.length)
    stations.push(Station(id, setup, lives))
  }

  links = Links(plan, stations.map(station => station.lives))
  losses = random.stream(plan.seed, 1)
  watch = watched.map(id => Watch(plan, id, stations[id].lives))
  var network = Network { plan, carries_introductions, stations, links, losses, watch }
  for id in 0..plan.radios.size { network.sleep(id) }
  network
}

// Begins or ends the next slot of any radio, and returns which. It's none once the run is over.
fn Network.step(edit self) -> SlotEdge? {
  edge = try @timeline.take_next()
  if edge.begins { @begin_slot(edge) } else { @end_slot(edge) }
  edge
}

// Lets a radio sleep until it next has something to do.
fn Network.sleep(edit self, id: RadioId) {
  if @stations[id].skip_to_next_slot() is some(start) { @timeline.add(start) }
}

fn Network.begin_slot(edit self, edge: SlotEdge) {
  edit station = @stations[edge.id]
  during = Span { from: edge.time, to: station.end_of(edge.slot) }
  @timeline.add(SlotEdge { ..edge, time: during.to, begins: false })
  if not station.begin_slot(edge.slot, during) { return }

  @broadcast(edge.id, edge.time)
  @awake.push(edge.id)
}

fn Network.end_slot(edit self, edge: SlotEdge) {
  @awake.retain(id => id != edge.id)
  for miss in @stations[edge.id].end_slot(edge.time) {
    link = @links.between(edge.id, miss.peer)
    fate = verdicts.explain(miss, @stations[edge.id], @stations[miss.peer], link, edge.time)
    @appointments.increment((miss.appointment.purpose, fate))
  }

  @sleep(edge.id)
}

// Every radio that's awake and in range may hear the broadcast, and each that does replies.
fn Network.broadcast(edit self, caller: RadioId, time: Duration) {
  listeners = @awake.filter(id => @links.between(caller, id).is_open_at(time, @plan.length))
  if listeners.is_empty() { return }

  call = @packet_from(caller, time)
  for listener in listeners {
    if @loses_packet(caller, listener, time) { continue }
    @deliver(call, listener, time)
    is_answered = not @loses_packet(listener, caller, time)
    if is_answered { @deliver(@packet_from(listener, time), caller, time) }

    means = verdicts.means(@stations[caller], @stations[listener])
    edit encounter =
      @links.between(caller, listener).encounter_at(time) else panic("a listener is in range")
    encounter.record(listener, time, means)
    if is_answered { encounter.record(caller, time, means) }
  }
}

fn Network.packet_from(self, sender: RadioId, time: Duration) -> Packet {
  var packet = @stations[sender].packet(time)
  if not @carries_introductions { packet.introductions.clear() }
  packet
}

fn Network.loses_packet(edit self, sender: RadioId, receiver: RadioId, time: Duration) -> Bool {
  is_lost = @losses.below(scenario.certain_loss) < @plan.loss_at(time)
  if is_lost { @links.between(sender, receiver).last_loss = time }
  is_lost
}

fn Network.deliver(edit self, packet: Packet, receiver: RadioId, time: Duration) {
  edit station = @stations[receiver]
  kept = station.receive(packet, time)
  if kept is some(purpose) { @appointments.increment((purpose, Fate.kept)) }
  if edit @watch is some(watch) and watch.id == receiver {
    watch.hear(packet.sender, time, station.radio.directory)
  }
}

fn Network.finish_watch(edit self) -> RollCall? {
  watch = try @watch.take()
  watched = watch.id
  watch.finish((id, time) => {
    verdicts.truth(@plan, @stations[watched], @stations[id], @links.between(watched, id), time)
  })
}

// Collects the results, once there's no step left.
fn Network.finish(take self) -> Results {
  radios = @stations.map(station => station.result(@plan.length))
  var warnings = @stations.flat_map(station => station.listening.warnings())
  warnings.sort_by(warning => warning.line)
  roll_call = @finish_watch()
  Results {
    radios,
    encounters: @links.encounters(),
    appointments: @appointments,
    warnings,
    roll_call,
  }
}
