// Whom a radio has heard for itself, and whom it has only been introduced to.
import server/scenarios { run_command }
import ../main { with_tool }
import ../network { run }
import ../results { Usage }
import ../scenario
import ./generated { Expedition }
import ./helpers { run_pair, run_text }
import ./samples { chain }

test "radios at the two ends of a chain know of each other, and never hear each other" {
  results = run_text(chain)
  expect results.radios[0].directory?.entries.get(2)?.standing == :introduced(1)
  expect results.radios[2].directory?.entries.get(0)?.standing == :introduced(1)
  expect results.count(:introduction, :out_of_range) > 0
  expect results.count(:introduction, :kept) == 0
}

const chain_neighbors = """
  radio  heard directly  only introduced
  ana    ben             cat
  ben    ana cat         -
  cat    ben             ana

  """

test "a radio that's out of range is listed only as introduced" with scenarios {
  with_tool(() => {
    expect run_command("--details", input: chain).stdout.ends_with(chain_neighbors)
  })
}

test "a radio is listed as heard only if it was heard in range" (
  expedition: Expedition,
  loss: scenario.Loss,
) {
  results = run(expedition.plan(loss, drift_times: 1))
  for id, result in results.radios {
    known = result.directory else continue
    for other, entry in known.entries {
      if entry.standing is :introduced(_) { continue }
      expect results.encounters.any(one => {
        (one.low == id and one.high == other and one.low_has_heard)
          or (one.high == id and one.low == other and one.high_has_heard)
      })
    }
  }
}

test "a radio that's off at the end has no directory" {
  results = run_pair(extra: "restart ana at 0s for 2h\nrestart ben at 59m for 1m")
  expect results.radios.all(one => one.directory is none) and results.encounters.is_empty()
  expect results.radios[0].usage == Usage {}
}
