// What a run gives the report.
import ./diary { Purpose }
import ./directory { Directory }
import ./encounters { Encounter }
import ./listening { Warning }
import ./schedule { Schedule }
import ./watch { RollCall }

// What became of an appointment.
pub table Fate | title: Str {
  kept         | "kept"
  out_of_range | "out of range"
  packet_lost  | "packet lost"
  restarted    | "off or restarted"
  drifted      | "clock drift"
  unaffordable | "over budget"
}

// A radio's totals, over all its restarts.
pub data Usage {
  on: Duration = 0s,
  awake: Duration = 0s,
  prime_slots: Size = 0,
  extra_slots: Size = 0,
}

// A radio that's off at the end of the run has no directory.
pub data RadioResult { schedule: Schedule, usage: Usage, directory: Directory? }

pub data Results {
  radios: List<RadioResult>,
  encounters: List<Encounter>,
  appointments: Map<(Purpose, Fate), Int>,
  warnings: List<Warning> = [],  // in the order of their lines
  roll_call: RollCall? = none,   // if a radio was watched
}

pub fn Results.count(self, purpose: Purpose, fate: Fate) -> Int {
  @appointments.get((purpose, fate)) else 0
}
