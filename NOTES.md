# Notes

## Open questions about the spec
- **Does the waking budget cover the prime schedule too, or only the extra appointments?** It's taken
  to cover both, which is the stricter reading.
- **Over what period is the budget measured?** From power-on up to any moment, as a battery would
  measure it. So a radio can save up while it's alone, and spend that in a burst at camp.
- **How do two radios "arrange" a check-in?** An agreement could be lost on the air, so there's a
  convention instead: each plans to wake for one of the other's prime slots, and whichever visit
  comes first serves for both.
- **What is a "missed meeting"?** Both readings are reported: two radios that parted without finding
  each other, and an appointment at which the other radio wasn't heard.
- **Should radios guard against a neighbor's faulty clock?** They don't. News is aged by the clock of
  whoever holds it, so an introducer that's 500 ppm slow can make two perfect clocks miss each other.
  Their primes still bring them together. Wider windows would cover more, and cost more energy.
- **Should packets collide, take time or have a size limit?** They don't, which flatters a large camp:
  among 200 radios, one 10 ms slot carries up to 199 schedules each way. A limit would slow discovery,
  and delays would need a check on the age of what a radio says of itself.

## Rules that must always hold
1. Without loss or drift, two radios that stay in range meet within the bound calculated from their
   primes.
2. A radio is never awake for more than its budget, however many appointments it has and however
   often it restarts.
3. A radio known only through an introduction is never listed as directly heard.
4. An appointment isn't missed because of drift, as long as both clocks, and those of any radios that
   passed on the news, are within tolerance.
5. Old news never replaces newer news, so a schedule from before a restart can't come back.
6. The same scenario and seed always give the same report.

## Other rules that a user would notice
- A missed appointment is tried again at the other radio's next wake, then after 15 s, then after a
  minute. After that the radio gives up, and ignores introductions to that radio for three minutes,
  unless they say that it has restarted.
- An appointment is skipped, and counts as missed, if the savings can't pay for its whole window.
- An appointment that the visitor's own restart cuts short counts as neither kept nor missed.
- Check-ins may spend at most half of what's earned for appointments. Introductions may spend it all.
- What a radio says of itself always replaces what was known of it.
- A radio stays on the list of those heard after it leaves, until the listener restarts.
- A reply is heard only by the radio that it answers. The broadcast and the reply are lost
  independently, so one radio can hear another without being heard.
- A discovery is credited to an appointment only if one of the two woke for the other, outside its own
  prime slots. If each did, the one that was awake first decides.
- `--no-introductions` keeps the same primes and still checks in.
- If a missed appointment has several causes, the report gives the first of: over budget, packet lost,
  off or restarted, out of range, clock drift.
- Radios in one party are in the same place. Two that are exactly the range apart, to the
  micrometer, are in range. Touching that edge for an instant isn't an encounter.
- Where times of loss overlap, the one that's listed last applies. Overlapping restarts merge, and a
  `restart` has to come below its radio's line.
- Times go up to 100 years, which keeps the arithmetic exact.
