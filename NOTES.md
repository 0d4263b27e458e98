# Notes

## Open questions about the spec
None.

## Rules that must always hold
1. Without loss or drift, two radios that stay in range meet within the bound calculated from their
   primes.
2. A radio is never awake for more than its budget, however many appointments it has, however long
   it's told to listen and however often it restarts.
3. A radio known only through an introduction is never listed as directly heard.
4. An appointment isn't missed because of drift, as long as both clocks, and those of any radios that
   passed on the news, are within tolerance.
5. Old news never replaces newer news, so a schedule from before a restart can't come back.
6. The same scenario and seed always give the same report.
7. A radio is `here` exactly when the watch itself has heard it within the silence, since starting.
   No introduction makes it here, or ends its being overdue.
8. LOG, read from the top as it's printed, agrees with every roll on who's here and who's overdue.
9. Watching changes nothing that any radio does, and the `silence`, `roll` and `due` lines change no
   report but the watch's.
10. Without a `listen` line, listening changes nothing in any report.
11. Each slot that a radio is awake for shows in ENERGY exactly once, however many reasons it had to
    wake.
12. A `listen` line gets a warning exactly when it found its radio off, or the radio slept through one
    of its slots. Warnings change neither the report nor the exit code.

## Other rules that a user would notice
- The budget covers primes, appointments and listening together, from power-on up to any moment. So
  a radio can save up while it's alone, and spend that in a burst at camp.
- Listening may spend all of the budget but what the coming prime slots need. When that runs out, the
  radio listens in each further slot that it earns, until the length is up. A radio whose clock drifts
  keeps back a 5,000th of any budget below 100%, since its slots are rounded to the microsecond.
- Listening first spends what the primes leave of their four fifths, and only then the savings for
  appointments. A slot that an appointment can pay for is charged to it, listening or not.
- An appointment goes ahead in any slot that the radio listens in, whatever its savings.
- A `listen` line that finds the radio off stays without effect when the radio comes on. It still
  gives FOUND BY its `listening` row.
- A `listen` line so short that no slot begins in it gets no warning, unless it finds the radio off.
- Warnings are printed before the report, so they appear even if it can't be written.
- A check-in isn't agreed over the air. Each radio plans to wake for one of the other's prime slots,
  and whichever visit comes first serves for both.
- A "missed meeting" is reported in both senses: two radios that parted without finding each other,
  and an appointment at which the other radio wasn't heard.
- A missed appointment is tried again at the other radio's next wake, then after 15 s, then after a
  minute. After that the radio gives up, and ignores introductions to that radio for three minutes,
  unless they say that it has restarted.
- An appointment is skipped, and counts as missed, if the savings can't pay for its whole window.
- An appointment that the visitor's own restart cuts short counts as neither kept nor missed.
- Check-ins may spend at most half of what's earned for appointments. Introductions may spend it all.
- What a radio says of itself always replaces what was known of it.
- A radio stays on the list of those heard after it leaves, until the listener restarts.
- A reply is heard only by the radio that it answers. The broadcast and the reply are lost
  independently, so one radio can hear another without being heard.
- A discovery is credited to an appointment only if one of the two woke for the other, outside its own
  prime slots. If each did, the one that was awake first decides.
- `--no-introductions` keeps the same primes and still checks in.
- If a missed appointment has several causes, the report gives the first of: over budget, packet lost,
  off or restarted, out of range, clock drift.
- Radios in one party are in the same place. Two that are exactly the range apart, to the
  micrometer, are in range. Touching that edge for an instant isn't an encounter.
- Where times of loss overlap, the one that's listed last applies. Overlapping restarts merge, and a
  `restart` has to come below its radio's line.
- Times go up to 100 years, which keeps the arithmetic exact.
- A radio that's heard at the very instant that its silence would run out stays here, with no event.
- A silence that runs out exactly at the run's end is logged, since the last roll shows it. A restart
  at that instant is outside the run.
- The whole silence that the watch waits for before judging is on its own clock too. A due time that
  was put off is judged by who's here when the wait ends.
- `nearby` goes by the newest news that the watch holds, as aged by the clocks that it passed through.
- `in fact` goes by the distance at that instant, so a party that's just crossing the edge is in range.
