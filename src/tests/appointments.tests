// Which appointments are kept, in spite of drift, restarts and storms.
import server/scenarios { CommandResult, run_command }
import ../diary { Purpose }
import ../main { with_tool }
import ../network { run, run_checking_wakes }
import ../results { Results }
import ../scenario
import ../scenario_file
import ./generated { Expedition }
import ./helpers { fates, has_heard, run_pair, run_text, total }

test "check-ins survive the worst drift that's allowed for, but not more" {
  expect fates(run_pair("drift 50", "drift -50")) == [:kept]
  expect total(run_pair("drift 500", "drift -500"), :drifted) > 0
}

test "a restart costs some check-ins, and then the radios find each other again" {
  results = run_pair(extra: "restart ben at 30m for 5m")
  expect fates(results) == [:kept, :restarted]
  expect results.encounters.size == 2 and results.encounters.all(one => one.discovery is not none)
  expect results.radios[1].usage.on == 55m - 1.003s
  expect results.radios[0].directory?.entries.get(1)?.sighting.boot == 1
}

test "a storm loses check-ins, and nobody is found while every packet is lost" {
  expect fates(run_pair(extra: "loss 100% from 30m to 40m")) == [:kept, :packet_lost]
  expect run_pair(extra: "loss 100%").encounters[0].discovery is none
}

// Six radios that stay together and lose nothing. Half run fast by `drift`, and half slow. They're
// switched on `gap` apart, so each newcomer is given news that has had time to age.
fn run_quiet_camp(drift: Int, gap: Duration) -> Results {
  var text = "run 2h\nrange 0\nparty camp\nat 0s 0 0\n"
  for id in 0..6 {
    text += "radio r{id} budget 1% drift {if id % 2 == 0 { drift } else { -drift }} on {gap * id}\n"
  }

  run_text(text)
}

test "in a quiet camp, every visit that's paid for is kept until drift is out of tolerance" {
  gap = 10m + 1.237s * each(0..5)
  tolerable = run_quiet_camp(drift: 50, gap: gap)
  expect fates(tolerable).filter(fate => fate != :unaffordable) == [:kept]
  expect Purpose.all.all(purpose => tolerable.count(purpose, :kept) > 0)

  wild = run_quiet_camp(drift: 1_000, gap: gap)
  expect fates(wild).filter(fate => fate is not :unaffordable | :kept) == [:drifted]
  expect Purpose.all.all(purpose => wild.count(purpose, :drifted) > 0)
}

// The masts hear Ana at 250 s, and then pass that news among themselves many times a second. Ben
// arrives just before she next wakes, at 500 s.
test "news that has gone round a busy camp still leads to the radio that it's about" {
  var text = "run 501s\nrange 0\nparty camp\nat 0s 0 0\nradio ana budget 0.01% drift 50 on 0s\n"
  text += "radio ben budget 10% drift -50 on 490s\n"
  for id in 0..5 {
    text += "radio mast{id} budget 100% drift -50 on {240s + 7ms * id}\n"
  }

  results = run_checking_wakes(scenario_file.parse(text))
  expect total(results, :drifted) == 0 and has_heard(results, 1, 0)
}

test "drift within tolerance misses no appointment" (expedition: Expedition, loss: scenario.Loss) {
  expect total(run(expedition.plan(each(0, loss), drift_times: 1)), :drifted) == 0
}

const bent_chain = """
  run 1h
  range 100
  party west
    radio ana budget 2% on 0s
    at 0s -100 0
  party middle
    radio ben budget 2% on 3s
    radio dev budget 2% drift 900 on 7s
    at 0s 0 0
  party east
    radio cat budget 2% on 11s
    at 0s 60 80
  restart dev at 50m for 1h
  """

const bent_chain_report = """
  DISCOVERY
  parties        encounters  found  missed  waiting  over bound  median     90%  longest
  west - middle           2      2       0        0           0  13.95s  68.11s   68.11s
  within middle           1      1       0        0           0  36.64s  36.64s   36.64s
  middle - east           2      2       0        0           0   2.53s  35.17s   35.17s
  all                     5      5       0        0           0  35.17s  68.11s   68.11s

  FOUND BY
  means         encounters
  primes                 4
  introduction           1
  check-in               0
  chance                 0

  APPOINTMENTS
  outcome                   introductions  check-ins
  kept                                  1         46
  missed: out of range                103          0
  missed: packet lost                   0          0
  missed: off or restarted              0         12
  missed: clock drift                   7         10
  missed: over budget                   0          0

  ENERGY
  radio  party    primes  budget   awake  prime slots  extra slots  joules
  ana    west    127,131   2.00%  1.575%         5561          108   3.508
  ben    middle  127,131   2.00%  1.562%         5556           61   3.476
  dev    middle  127,131   2.00%  1.552%         4626           23   2.875
  cat    east    127,131   2.00%  1.588%         5543          156   3.525

  ENCOUNTERS
  radio  radio  outcome          from       to   delay    bound
  ana    ben    primes        0:00:03  1:00:00  68.11s  166.37s
  ana    dev    primes        0:00:07  0:50:00  13.95s  166.37s
  ben    dev    primes        0:00:07  0:50:00  36.64s  166.37s
  ben    cat    introduction  0:00:11  1:00:00  35.17s  166.37s
  dev    cat    primes        0:00:11  0:50:00   2.53s  166.37s

  NEIGHBORS
  radio  heard directly  only introduced
  ana    ben dev         cat
  ben    ana dev cat     -
  dev    (switched off)
  cat    ben dev         ana

  """

test "misses by range, restart and drift are told apart in one run" with scenarios {
  with_tool(() => {
    expect run_command("--details", input: bent_chain)
      == CommandResult { stdout: bent_chain_report }
  })
}
