// One radio, which ties together the rules of its meter, its diary and its directory. It sees only
// its own clock and the packets that reach it.
//
// Whatever drives it sleeps until `next_wake` and calls `begin_slot`. If the radio wakes, it
// broadcasts its `packet`, and until the slot ends it answers each broadcast that it receives with
// a `packet` of its own. Whether or not it woke, `end_slot` comes next. The driver also says in
// which slots the radio has been told to listen.
import ./clock { Slot }
import ./diary { Diary, Miss, Purpose }
import ./directory { Directory, RadioId }
import ./meter { Meter }
import ./schedule { Budget }
import ./sighting { Sighting }

// Each `taken` in a packet is on its sender's clock, which showed `own.taken` when it was sent.
pub data Packet { sender: RadioId, own: Sighting, introductions: List<Introduction> = [] }
pub data Introduction { id: RadioId, sighting: Sighting }

// A radio introduces only those that it has heard for itself this recently. So rumors of a radio
// that has left die out.
const introduces_for = 5m

pub type Radio {
  pub readonly id: RadioId,
  pub readonly boot: Size,
  pub readonly meter: Meter,
  pub readonly directory: Directory,
  diary: Diary,
  is_awake: Bool = false,
  check_in_slots: Size = 0,  // the extra slots that were spent on check-ins
}
  // Nothing but the start of a slot moves the meter, so no packet or miss can refill the budget.
  claim every method except [begin_slot] { identical(@meter, old @meter) }
  claim every method { @meter.budget == old @meter.budget }

  // A radio learns of others only from packets, so waking and sleeping list nobody as heard.
  claim every method except [receive] { identical(@directory, old @directory) }

  // Others plan their visits by these, so only a restart may change them.
  claim every method {
    @id == old @id and @boot == old @boot and @meter.schedule == old @meter.schedule
  }

  // Check-ins never take more than a tenth of the budget, which is half of what appointments get.
  claim 10 * @check_in_slots * 10_000 <= @meter.budget * @meter.slot

// Switches a radio on. Its count of restarts is all that it remembers from before.
pub fn Radio.new(id: RadioId, boot: Size, budget: Budget, drifts: Bool = false) -> Radio {
  claim result.directory.entries.is_empty() and result.meter.budget == budget
  claim result.id == id and result.boot == boot and result.meter.slot == 0

  Radio { id, boot, meter: Meter(budget, drifts), directory: Directory(), diary: Diary() }
}

// Returns the next slot in which the radio has something to do, supposing that it's told to listen
// in every slot from `listens_from` on.
pub fn Radio.next_wake(self, listens_from: Slot? = none) -> Slot {
  claim result > @meter.slot
  claim every skipped in @meter.slot + 1..result { not @meter.schedule.wakes_in(skipped) }

  own_slot = match listens_from {
    some(start) => @meter.next_listening_wake(start)
    none => @meter.schedule.next_wake(@meter.slot)
  }

  booked_slot = @diary.first_booked_slot() else return own_slot
  min(own_slot, max(booked_slot, @meter.slot + 1))
}

// Returns whether the radio wakes.
pub fn Radio.begin_slot(edit self, slot: Slot, listens: Bool = false) -> Bool {
  require slot > @meter.slot
  claim if @meter.schedule.wakes_in(slot) { result }
  claim if listens and (old @meter).can_pay_for(slot) { result }
  claim if not listens { @meter.listening_slots == old @meter.listening_slots }

  // Every slot that it wakes for is counted against the budget.
  claim @meter.prime_slots + @meter.extra_slots
    == old @meter.prime_slots + old @meter.extra_slots + if result { 1 } else { 0 }
  claim @meter.slot == slot

  purpose = @reason_for_extra_slot(slot)
  @is_awake = @meter.admit(slot, wants_extra: purpose is not none, listens: listens)
  if purpose == :check_in { @check_in_slots += 1 }
  @is_awake
}

// Check-ins get at most half of what's earned, so a crowded camp can still afford to greet a party.
fn Radio.reason_for_extra_slot(self, slot: Slot) -> Purpose? {
  if @meter.schedule.wakes_in(slot) { return none }
  savings = @meter.savings(slot)
  if @diary.can_afford(:introduction, slot, savings) { return :introduction }
  left_for_check_ins = min(savings, @meter.earned(slot) / 2 - @check_in_slots)
  if @diary.can_afford(:check_in, slot, left_for_check_ins) { :check_in } else { none }
}

// Whom the radio would wake for in `slot`, and why. In a prime slot, it wakes for nobody's sake.
pub fn Radio.visits_in(self, slot: Slot) -> Map<RadioId, Purpose> {
  if @meter.schedule.wakes_in(slot) { Map() } else { @diary.due_in(slot) }
}

// Returns the appointments that have now been missed.
pub fn Radio.end_slot(edit self) -> List<Miss> {
  require @meter.slot >= 1

  @diary.settle(@meter.slot, replace(edit @is_awake, false), @directory)
}

pub fn Radio.packet(self, now: Duration) -> Packet {
  claim result.sender == @id
  claim result.own.boot == @boot and result.own.schedule == @meter.schedule
  claim result.own.taken == now and result.own.reading == now

  // News is passed on just as it's held, and so is no fresher for it.
  claim every told in result.introductions {
    @directory.entries.has(told.id) and @directory.entries[told.id].sighting == told.sighting
  }

  own = Sighting { boot: @boot, schedule: @meter.schedule, taken: now, reading: now }
  introductions = @directory.entries.filter_map((id, entry) => {
    :heard(at) = entry.standing else return none
    if now - at <= introduces_for { Introduction { id, sighting: entry.sighting } } else { none }
  })

  Packet { sender: @id, own, introductions }
}

// Whether `held` is what a packet `told`, on the clock of a radio that received it at `now`. It was
// taken as long ago as it was for the sender.
spec fn is_same_news(held: Sighting, told: Sighting, packet: Packet, now: Duration) -> Bool {
  held.boot == told.boot
    and held.schedule == told.schedule
    and held.reading == told.reading
    and held.taken == told.taken + (now - packet.own.taken)
}

// If the radio was waiting for this sender, it returns the purpose of that appointment.
pub fn Radio.receive(edit self, packet: Packet, now: Duration) -> Purpose? {
  claim @directory.last_heard(packet.sender) is not none

  // Nobody but the sender is listed as heard because of this packet, whatever it says.
  claim every other: RadioId {
    other == packet.sender or @directory.last_heard(other) == (old @directory).last_heard(other)
  }

  // Each sighting is either as it was, or what the packet said of that radio, and just as old.
  claim every id, entry in @directory.entries {
    (id != packet.sender and (old @directory).entries.get(id)?.sighting == entry.sighting)
      or (id == packet.sender and is_same_news(entry.sighting, packet.own, packet, now))
      or any told in packet.introductions {
        told.id == id and is_same_news(entry.sighting, told.sighting, packet, now)
      }
  }

  // Hearsay never replaces newer news, or the same news.
  claim every id, before in (old @directory).entries {
    id == packet.sender
      or (@directory.entries.get(id) is some(entry)
        and (entry.sighting == before.sighting or entry.sighting.was_heard_after(before.sighting)))
  }

  // Nor is it ignored if it's the newer.
  claim every told in packet.introductions {
    told.id == @id
      or (@directory.entries.get(told.id) is some(entry)
        and not told.sighting.was_heard_after(entry.sighting))
  }

  lead = now - packet.own.taken
  sender = packet.own.shifted(lead)
  @directory.hear(packet.sender, sender)
  for introduction in packet.introductions {
    if introduction.id == @id { continue }
    sighting = introduction.sighting.shifted(lead)
    if @directory.introduce(introduction.id, sighting, introducer: packet.sender) {
      @diary.follow_up(introduction.id, sighting, now)
    }
  }

  @diary.meet(packet.sender, sender, now)
}
