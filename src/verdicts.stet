// Says what really happened, which no radio can know: why two were awake together, why an
// appointment was missed, and where a radio was when the watch logged it.
import ./diary { Miss }
import ./encounters { Link, Means }
import ./movement
import ./results { Fate }
import ./scenario { Scenario }
import ./station { Station }
import ./watch { Truth }

// Says why two radios are awake together. If each woke for the other, the listener woke first.
pub fn means(caller: Station, listener: Station) -> Means {
  if caller.is_in_prime_slot() and listener.is_in_prime_slot() { return :primes }
  match listener.woke_for.get(caller.radio.id) else caller.woke_for.get(listener.radio.id) {
    some(:introduction) => :introduction
    some(:check_in) => :check_in
    none if caller.listens_in_extra_slot() or listener.listens_in_extra_slot() => :listening
    none => :chance
  }
}

// Says why the visitor's appointment with `peer`, which ended at `time`, was missed.
pub fn explain(miss: Miss, visitor: Station, peer: Station, link: Link, time: Duration) -> Fate {
  if miss.failure is :unaffordable { return :unaffordable }

  opened = visitor.start_of(miss.appointment.window.first)
  if link.last_loss is some(loss) and loss >= opened { return :packet_lost }
  if peer.lives[miss.appointment.boot].to < time { return :restarted }
  stayed_in_range = link.encounter_at(opened) is some(encounter) and time <= encounter.during.to
  if stayed_in_range { :drifted } else { :out_of_range }
}

// Says what was really so of the other radio at `time`, when the watch was on.
pub fn truth(plan: Scenario, watch: Station, other: Station, link: Link, time: Duration) -> Truth {
  // The run's end switches nobody off.
  if not other.is_on_at(min(time, plan.length - 1us)) { return :off }
  if link.encounter_at(time) is not none { return :in_range }

  // An encounter leaves out its last instant, and isn't made by touching the edge of range.
  (ours, theirs) = (plan.route_of(watch.radio.id), plan.route_of(other.radio.id))
  if movement.are_in_range(ours, theirs, F64(plan.range), time) { :in_range } else { :out_of_range }
}
