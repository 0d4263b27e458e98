// The rules that each radio follows. A radio sees only its own clock and the packets that reach it.
//
// Whatever drives it sleeps until `next_wake` and calls `begin_slot`. If the radio wakes, it
// broadcasts its `packet`, and until the slot ends it answers each broadcast that it receives with
// a `packet` of its own.
import ./clock { Slot }
import ./directory { Directory, RadioId }
import ./meter { Meter }
import ./schedule { Budget }
import ./sighting { Sighting }

// A packet's times are on its sender's clock, which showed `own.taken` when it was sent.
pub data Packet { sender: RadioId, own: Sighting }

pub type Radio {
  pub readonly id: RadioId,
  pub readonly boot: Size,
  pub readonly meter: Meter,
  pub readonly directory: Directory,
}

// Switches a radio on. Its count of restarts is all that it remembers from before.
pub fn Radio.new(id: RadioId, boot: Size, budget: Budget) -> Radio {
  claim result.directory.entries.is_empty() and result.meter.budget == budget

  Radio { id, boot, meter: Meter(budget), directory: Directory() }
}

// Returns the next slot in which the radio has something to do.
pub fn Radio.next_wake(self) -> Slot {
  claim result > @meter.slot
  claim every skipped in @meter.slot + 1..result { not @meter.schedule.wakes_in(skipped) }

  @meter.schedule.next_wake(@meter.slot)
}

// Returns whether the radio wakes.
pub fn Radio.begin_slot(edit self, slot: Slot) -> Bool {
  require slot > @meter.slot
  claim if @meter.schedule.wakes_in(slot) { result }

  // Every slot that it wakes for is counted against the budget.
  claim @meter.awake_slots() == (old @meter).awake_slots() + if result { 1 } else { 0 }
  claim @meter.slot == slot and @meter.budget == old @meter.budget

  @meter.admit(slot, wants_extra: false)
}

pub fn Radio.packet(self, now: Duration) -> Packet {
  claim result.sender == @id

  own = Sighting { boot: @boot, schedule: @meter.schedule, switched_on: 0s, taken: now }
  Packet { sender: @id, own }
}

pub fn Radio.receive(edit self, packet: Packet, now: Duration) {
  claim @directory.last_heard(packet.sender) is not none

  lead = now - packet.own.taken
  @directory.hear(packet.sender, packet.own.shifted(lead))
}
