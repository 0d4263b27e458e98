// Counts the slots that a radio is awake for, and refuses any that its budget can't pay for.
import ./clock { Slot }
import ./schedule { Budget, Schedule, fits_budget, whole_budget }

// Appointments get a fifth of the budget. With a budget of 1, it takes this many slots to earn one.
const extra_slot_price = 5 * whole_budget

pub type Meter {
  pub readonly budget: Budget,
  pub readonly schedule: Schedule,
  pub readonly slot: Size = 0,  // the latest slot that was counted
  pub readonly prime_slots: Size = 0,
  pub readonly extra_slots: Size = 0,
}
  // The radio has never been awake for more than its budget.
  claim (@prime_slots + @extra_slots) * 10_000 <= @budget * @slot
  claim fits_budget(@schedule, @budget)
  claim @prime_slots <= @slot / @schedule.small + @slot / @schedule.large
  claim @extra_slots * extra_slot_price <= @budget * @slot

pub fn Meter.new(budget: Budget) -> Meter {
  claim result.budget == budget and result.slot == 0

  Meter { budget, schedule: schedule.choose(budget) }
}

// How many extra slots the radio has earned by `slot`, whether or not it has spent them.
pub fn Meter.earned(self, slot: Slot) -> Int { @budget * slot / extra_slot_price }

pub fn Meter.savings(self, slot: Slot) -> Int { @earned(slot) - @extra_slots }

// Decides whether the radio wakes for `slot`, and counts it if so.
pub fn Meter.admit(edit self, slot: Slot, wants_extra: Bool) -> Bool {
  require slot > @slot
  claim result == (@schedule.wakes_in(slot) or (wants_extra and (old self).savings(slot) > 0))
  claim @prime_slots + @extra_slots
    == old @prime_slots + old @extra_slots + if result { 1 } else { 0 }
  claim @prime_slots == old @prime_slots + if @schedule.wakes_in(slot) { 1 } else { 0 }
  claim @slot == slot and @budget == old @budget and @schedule == old @schedule

  is_prime_slot = @schedule.wakes_in(slot)
  is_extra_slot = not is_prime_slot and wants_extra and @savings(slot) > 0
  proof primes_leave_a_fifth(@schedule, @budget, slot)
  @slot = slot
  if is_prime_slot { @prime_slots += 1 }
  if is_extra_slot { @extra_slots += 1 }
  is_prime_slot or is_extra_slot
}

proof fn primes_leave_a_fifth(primes: Schedule, budget: Budget, slot: Slot) {
  require fits_budget(primes, budget)
  claim (slot / primes.small + slot / primes.large) * extra_slot_price <= 4 * budget * slot

  p = primes.small
  q = primes.large
  prove slot / p * p * q <= slot * q and slot / q * q * p <= slot * p
  prove slot * (extra_slot_price * (p + q)) <= slot * (4 * budget * p * q)
}
