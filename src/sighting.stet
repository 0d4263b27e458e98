// What one radio has learned about when another wakes.
import ./schedule { Schedule }

// The times are on the clock of whoever holds the sighting.
pub data Sighting {
  boot: Size,  // how many times the other radio had restarted
  schedule: Schedule,
  switched_on: Duration,  // when the other radio's clock showed zero
  taken: Duration,        // when somebody last heard it and compared clocks
} where switched_on <= taken

// Returns the same sighting for a clock that's ahead by `lead`.
pub fn Sighting.shifted(self, lead: Duration) -> Sighting {
  Sighting { ..self, switched_on: @switched_on + lead, taken: @taken + lead }
}
