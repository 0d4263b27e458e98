// The other radios that a radio knows of, and how it knows them.
import ./sighting { Sighting }

pub type RadioId = Size
pub type Standing = heard(at: Duration) | introduced(introducer: RadioId)
pub data Entry { standing: Standing, sighting: Sighting }

pub type Directory {
  pub readonly entries: Map<RadioId, Entry>,
  senders: ProofOnly<List<RadioId>> = proof_only([]),  // the sender of every packet so far
}
  // A radio known only through an introduction is never listed as directly heard.
  claim every id, entry in @entries {
    if entry.standing is :heard(_) { @senders.has(id) }
  }

  // And one that has been heard stays listed.
  claim every id in @senders { @entries.has(id) and @entries[id].standing is :heard(_) }
  claim every method except [hear] { @senders == old @senders }

pub fn Directory.new() -> Directory {
  claim result.entries.is_empty() and result.senders.is_empty()

  Directory { entries: Map() }
}

// When a packet last came from that radio itself, if one ever has.
pub fn Directory.last_heard(self, id: RadioId) -> Duration? {
  claim (result is not none) == (@entries.has(id) and @entries[id].standing is :heard(_))

  match (try @entries.get(id)).standing {
    :heard(at) => at
    :introduced(_) => none
  }
}

pub fn Directory.heard(self) -> List<RadioId> {
  claim every id in result { @senders.has(id) }
  claim every id: RadioId { result.has(id) == (@last_heard(id) is not none) }

  @entries.keys().filter(id => @last_heard(id) is not none)
}

pub fn Directory.only_introduced(self) -> List<RadioId> {
  claim every id: RadioId {
    result.has(id) == (@entries.has(id) and not @senders.has(id))
  }

  @entries.keys().filter(id => @last_heard(id) is none)
}

// Records a packet that came from `sender` itself.
pub fn Directory.hear(edit self, sender: RadioId, sighting: Sighting) {
  claim @senders == old @senders + [sender]

  @entries[sender] = Entry { standing: :heard(sighting.taken), sighting }
  @senders = proof_only(@senders + [sender])
}

// Records what `introducer` says of another radio, and returns whether that was news.
pub fn Directory.introduce(
  edit self,
  id: RadioId,
  sighting: Sighting,
  introducer: RadioId,
) -> Bool {
  claim every any_id: RadioId { @last_heard(any_id) == (old self).last_heard(any_id) }
  claim @entries.has(id) and if result { @entries[id].sighting == sighting }

  // Old news never replaces newer news, and the same news is never taken twice.
  claim if (old @entries).get(id) is some(before) {
    now = @entries[id].sighting
    now == before.sighting or now.was_heard_after(before.sighting)
  }

  if edit @entries.get(id) is some(entry) {
    if not sighting.is_newer_than(entry.sighting) { return false }
    entry.sighting = sighting
  } else {
    @entries[id] = Entry { standing: :introduced(introducer), sighting }
  }

  true
}
