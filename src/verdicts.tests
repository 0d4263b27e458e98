import ./diary { Appointment, Purpose }
import ./encounters { Links }
import ./scenario_file
import ./sighting { Window }

// The order is the one in NOTES.md.
table first_cause(is_unaffordable: Bool, is_lost: Bool, restarts: Bool, leaves: Bool) -> Fate {
  true  | _     | _     | _     => :unaffordable
  false | true  | _     | _     => :packet_lost
  false | false | true  | _     => :restarted
  false | false | false | true  => :out_of_range
  false | false | false | false => :drifted
}

// Ana's window runs from 100 s to 101 s. Each mishap falls just inside it, or just outside.
test "a miss is put down to its first cause, and to drift only if there's no other" {
  (is_unaffordable, is_lost) = (each(false, true), each(false, true))
  (restarts, leaves, is_late) = (each(false, true), each(false, true), each(false, true))
  plan = scenario_file.parse("""
    run 1h
    range 0
    party camp
      radio ana budget 1% on 0s
      at 0s 0 0
    party ridge
      radio ben budget 1% on 0s
      at 0s 1 0
      at {if is_late { 100.001s } else { 100s }} 0 0
      at {if leaves { 100.999s } else { 101s }} 0 0
      at 1h 1 0
    restart ben at 1s
    restart ben at {if restarts { 100.999s } else { 101s }}
    """)

  stations = List.filled_by(2, id => Station(id, plan.radios[id], plan.radios[id].lives(0s, 1h)))
  var links = Links(plan, stations.map(station => station.lives))
  links.between(0, 1).last_loss = if is_lost { 100s } else { 99.999s }
  appointment = Appointment {
    purpose: each(Purpose.all),
    boot: 1,
    window: Window { first: 10_001, last: 10_100 },
    earlier_misses: 0,
  }

  miss = Miss {
    peer: 1,
    appointment,
    failure: if is_unaffordable { :unaffordable } else { :unanswered },
  }

  expect explain(miss, stations[0], stations[1], links.between(0, 1), 101s)
    == first_cause(is_unaffordable, is_lost, restarts, leaves or is_late)
}
