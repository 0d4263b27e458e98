// Counts the slots that a radio is awake for, and refuses any that its budget can't pay for.
part proofs/meter

import ./clock { Slot }
import ./schedule { Budget, Schedule, fits_budget, whole_budget }

// Appointments get a fifth of the budget. With a budget of 1, it takes this many slots to earn one.
const extra_slot_price = 5 * whole_budget

// The slots of a clock that drifts begin on whole microseconds, so one can be up to a 5,000th
// longer than the average. Listening can spend a budget to the last slot, and so has to allow for
// that.
const uneven_slot_cost = whole_budget + whole_budget / 5_000

type SlotCost = Int where whole_budget <= it <= uneven_slot_cost

pub type Meter {
  pub readonly budget: Budget,
  pub readonly schedule: Schedule,
  pub readonly slot: Size = 0,  // the latest slot that was counted
  pub readonly prime_slots: Size = 0,
  pub readonly extra_slots: Size = 0,
  pub readonly listening_slots: Size = 0,  // the extra slots that no appointment paid for
  slot_cost: SlotCost,
}
  // The radio has never been awake for more than its budget.
  claim (@prime_slots + @extra_slots) * 10_000 <= @budget * @slot
  claim fits_budget(@schedule, @budget)
  claim @prime_slots <= @slot / @schedule.small + @slot / @schedule.large
  claim (@extra_slots - @listening_slots) * extra_slot_price <= @budget * @slot

  // Listening leaves enough for the prime slots, which are never refused.
  claim if @listening_slots > 0 {
    leaves_enough(@schedule, @budget, @slot, @prime_slots + @extra_slots)
  }
  claim every method { @slot_cost == old @slot_cost }

pub fn Meter.new(budget: Budget, drifts: Bool = false) -> Meter {
  claim result.budget == budget and result.slot == 0 and result.listening_slots == 0
  claim if not drifts or budget == 10_000 { result.slot_cost == 10_000 }

  slot_cost = if drifts and budget < whole_budget { uneven_slot_cost } else { whole_budget }
  Meter { budget, schedule: schedule.choose(budget), slot_cost }
}

// How many slots the radio has earned for appointments by `slot`, whether or not it has spent them.
pub fn Meter.earned(self, slot: Slot) -> Int { @budget * slot / extra_slot_price }

// What's left for appointments. Listening takes from that only once the rest of the budget is gone.
pub fn Meter.savings(self, slot: Slot) -> Int {
  unspent = @earned(slot) - (@extra_slots - @listening_slots)
  if @listening_slots == 0 { unspent } else { min(unspent, @room(slot)) }
}

// How many slots in all the radio may have been awake for by the end of `slot`.
fn Meter.allowance(self, slot: Slot) -> Int { @budget * slot / @slot_cost }

// How many extra slots the whole budget can pay for at `slot`, and still pay for every later prime
// slot. Only the next two can come too soon to pay for themselves.
fn Meter.room(self, slot: Slot) -> Int {
  claim if result > 0 {
    leaves_enough(@schedule, @budget, slot, @prime_slots + @extra_slots + 1)
  }

  claim if @can_pay_for(slot) { result > 0 }

  first = @schedule.next_wake(slot)
  second = @schedule.next_wake(first)
  prove is_multiple(@schedule, first) and is_multiple(@schedule, second)
  most = min(@allowance(slot), min(@allowance(first) - 1, @allowance(second) - 2))
  most - @prime_slots - @extra_slots
}

// Returns the next slot that the radio would wake for if it were to listen from `start` on.
pub fn Meter.next_listening_wake(self, start: Slot) -> Slot {
  require start > @slot
  claim @slot < result <= @schedule.next_wake(@slot)

  prime_slot = @schedule.next_wake(@slot)
  slot = max(start, ((@prime_slots + @extra_slots + 1) * @slot_cost).ceil_div(@budget))
  if slot < prime_slot and @room(slot) > 0 { slot } else { prime_slot }
}

// Decides whether the radio wakes for `slot`, and counts it if so.
pub fn Meter.admit(edit self, slot: Slot, wants_extra: Bool, listens: Bool = false) -> Bool {
  require slot > @slot
  claim result
    == (@schedule.wakes_in(slot)
      or (wants_extra and (old self).savings(slot) > 0)
      or (listens and (old self).room(slot) > 0))
  claim @prime_slots + @extra_slots
    == old @prime_slots + old @extra_slots + if result { 1 } else { 0 }
  claim @prime_slots == old @prime_slots + if @schedule.wakes_in(slot) { 1 } else { 0 }
  claim @slot == slot and @budget == old @budget and @schedule == old @schedule

  // Only the budget stops a radio from listening.
  claim if listens and (old self).can_pay_for(slot) { result }
  claim if not listens { @listening_slots == old @listening_slots }

  is_prime_slot = @schedule.wakes_in(slot)
  is_visit = not is_prime_slot and wants_extra and @savings(slot) > 0
  only_listens = listens and not is_prime_slot and not is_visit and @room(slot) > 0
  is_extra_slot = is_visit or only_listens
  proof primes_leave_a_fifth(@schedule, @budget, slot)
  proof pair_pays_for_itself(@schedule, @budget, slot)
  prove is_prime_slot == is_multiple(@schedule, slot)
  prove if @listening_slots > 0 and is_prime_slot {
    leaves_enough(@schedule, @budget, slot, @prime_slots + @extra_slots + 1)
  }

  @slot = slot
  if is_prime_slot { @prime_slots += 1 }
  if is_extra_slot { @extra_slots += 1 }
  if only_listens { @listening_slots += 1 }
  is_prime_slot or is_extra_slot
}

proof fn primes_leave_a_fifth(primes: Schedule, budget: Budget, slot: Slot) {
  require fits_budget(primes, budget)
  claim (slot / primes.small + slot / primes.large) * extra_slot_price <= 4 * budget * slot

  p = primes.small
  q = primes.large
  prove slot / p * p * q <= slot * q and slot / q * q * p <= slot * p
  prove slot * (extra_slot_price * (p + q)) <= slot * (4 * budget * p * q)
}
