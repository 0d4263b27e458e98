// What radios spend, and that it's never more than their budgets.
import ../diary { Purpose }
import ../network { run, run_checking_wakes }
import ../results { Usage }
import ../scenario { Scenario }
import ../scenario_file
import ./generated { Expedition }
import ./helpers { expect_all_within_bound, run_pair, total }

test "the totals include the slots that were spent before each restart" {
  usage = run_pair(extra: "restart ana at 20m\nrestart ana at 40m for 5m").radios[0].usage
  expect usage.on == 55m
  expect usage.prime_slots == 2 * prime_slots_in(20m) + prime_slots_in(15m)
  expect usage.awake == 10ms * (usage.prime_slots + usage.extra_slots)
}

fn prime_slots_in(life: Duration) -> Int {
  slots = life / 10ms
  slots / 251 + slots / 257 - slots / (251 * 257)
}

test "a restart in the last millisecond changes no totals" {
  before = run_pair().radios.map(one => one.usage)
  after = run_pair(extra: "restart ana at 3599.999s\nrestart ben at 3599.999s")
  expect after.radios.map(one => one.usage) == before
  expect before.any(usage => usage.extra_slots > 0)
}

test "a slot that a restart cuts short costs only the time that it lasted" {
  usage = run_pair(extra: "restart ana at 2.504s for 1h").radios[0].usage
  expect usage == Usage { on: 2.504s, awake: 4ms, prime_slots: 1 }
}

test "no radio is awake for more than its budget" (expedition: Expedition, loss: scenario.Loss) {
  plan = expedition.plan(loss, drift_times: each(1, 1_000))
  for id, result in run(plan).radios {
    expect result.usage.awake * 10_000 <= result.usage.on * plan.radios[id].budget
  }
}

test "a radio that restarts again and again stays within its budget" {
  // At 1%, the first wake is from 2.5 s to 2.51 s, and the first extra slot is earned at 5 s.
  (budget, life) =
    each(("100%", 25ms), ("100%", 30ms), ("1%", 2.505s), ("1%", 2.57s), ("1%", 5.14s))
  var text = "run {life * 100}\nrange 0\nparty camp\nat 0s 0 0\nradio ana budget {budget} on 0s\n"
  for id in 1..4 { text += "radio mast{id} budget 100% on {id * 7}ms\n" }
  for count in 1..100 { text += "restart ana at {life * count}\n" }
  expect run_checking_wakes(scenario_file.parse(text)).radios[0].usage.prime_slots >= 100
}

// Thirty radios for three hours. Twenty stay in camp, and ten come home after an hour. Every third
// radio restarts twice.
fn crowd(budget: Str, loss: Str, drift: Int) -> Scenario {
  var text = "run 3h\nrange 300\nloss {loss}\nparty camp\nat 0s 0 0\n"
  for id in 0..30 {
    if id == 20 { text += "party ridge\nat 0s 5000 0\nat 1h 0 0\n" }
    text += "radio r{id} budget {budget} drift {if id % 2 == 0 { drift } else { -drift }}\n"
    if id % 3 == 0 {
      text += "restart r{id} at {70 + id}m\nrestart r{id} at 2h for {id}s\n"
    }
  }

  scenario_file.parse(text)
}

test "a crowd on a small budget keeps the rules at every wake" {
  set_time_limit(120s)
  (loss, drift) = each(("0%", 0), ("0%", 50), ("30%", 50))
  results = run_checking_wakes(crowd(each("0.1%", "0.3%"), loss, drift))
  expect total(results, :drifted) == 0
  if drift == 0 { expect_all_within_bound(results) }

  // The budget really was under strain, and still paid for both kinds of appointment.
  for purpose in Purpose.all {
    expect results.count(purpose, :unaffordable) > 0 and results.count(purpose, :kept) > 0
  }
}

test "a generated expedition keeps the rules at every wake" (
  expedition: Expedition,
  loss: scenario.Loss,
) {
  _ = run_checking_wakes(expedition.plan(loss, drift_times: 1))
}
