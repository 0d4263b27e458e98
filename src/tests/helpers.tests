// Ways to run a scenario and to question its results, for the tests in this folder.
import ../bound
import ../diary { Purpose }
import ../directory { RadioId }
import ../network
import ../results { Fate, Results }
import ../scenario_file

pub fn run_text(text: Str, introductions: Bool = true) -> Results {
  network.run(scenario_file.parse(text), introductions)
}

// Ana and Ben at camp for an hour, with `ana` and `ben` added to their lines.
pub fn run_pair(ana: Str = "", ben: Str = "", extra: Str = "") -> Results {
  run_text("""
    run 1h
    range 100
    party camp
      at 0s 0 0
      radio ana budget 1% on 0s {ana}
      radio ben budget 1% on 1.003s {ben}
    {extra}
    """)
}

// How many appointments had that fate, whatever their purpose.
pub fn total(results: Results, fate: Fate) -> Int {
  Purpose.all.sum(purpose => results.count(purpose, fate))
}

// The fates that any appointment had.
pub fn fates(results: Results) -> List<Fate> { Fate.all.filter(fate => total(results, fate) > 0) }

pub fn has_heard(results: Results, listener: RadioId, sender: RadioId) -> Bool {
  results.radios[listener].directory?.last_heard(sender) is not none
}

pub fn expect_all_within_bound(results: Results) {
  for encounter in results.encounters {
    limit =
      bound.as_time(results.radios[encounter.low].schedule, results.radios[encounter.high].schedule)

    expect (encounter.discovery?.delay else encounter.during.length() - 1us) < limit
  }
}
