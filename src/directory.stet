// The other radios that a radio knows of, and how it knows them.
import ./sighting { Sighting }

pub type RadioId = Size
pub type Standing = heard(at: Duration)
pub data Entry { standing: Standing, sighting: Sighting }

pub type Directory { pub readonly entries: Map<RadioId, Entry> }

pub fn Directory.new() -> Directory {
  claim result.entries.is_empty()

  Directory { entries: Map() }
}

// When a packet last came from that radio itself, if one ever has.
pub fn Directory.last_heard(self, id: RadioId) -> Duration? {
  match (try @entries.get(id)).standing {
    :heard(at) => at
  }
}

// Records a packet that came from `sender` itself.
pub fn Directory.hear(edit self, sender: RadioId, sighting: Sighting) {
  @entries[sender] = Entry { standing: :heard(sighting.taken), sighting }
}
