# Notes

## Open questions about the spec
None.

## Rules that must always hold
1. Without loss or drift, two radios that stay in range meet within the bound calculated from their
   primes.
2. From power-on up to any moment, a radio is never awake for more than its budget, counting its
   primes, appointments and listening together, however often it restarts. So it can save up while
   it's alone, and spend that in a burst at camp.
3. A radio known only through an introduction is never listed as directly heard.
4. An appointment isn't missed because of drift, as long as both clocks, and those of any radios that
   passed on the news, are within tolerance.
5. Old news never replaces newer news, so a schedule from before a restart can't come back.
6. The same scenario and seed always give the same report.
7. A radio is `here` exactly when the watch itself has heard it within the silence, since starting.
   No introduction makes it here, or ends its being overdue.
8. LOG, read from the top as it's printed, agrees with every roll on who's here and who's overdue.
9. Watching changes nothing that any radio does, and the `silence`, `roll` and `due` lines change no
   report but the watch's.
10. Each slot that a radio is awake for shows in ENERGY exactly once, however many reasons it had to
    wake.
11. A `listen` line gets a warning exactly when it found its radio off, or the radio slept through one
    of its slots. So a line in which no slot begins gets none while the radio is on. Warnings change
    neither the report nor the exit code.

## Other rules that a user would notice
**Scenarios**
- Times go up to 100 years.
- Radios in one party are in the same place. Two that are exactly the range apart, to the
  micrometer, are in range. Touching that edge for an instant isn't an encounter, though LOG's
  `in fact` calls it in range.
- Where times of loss overlap, the one that's listed last applies.
- Overlapping restarts merge, and a `restart` has to come below its radio's line. One at the run's
  very end is outside the run.

**Packets and appointments**
- A reply is heard only by the radio that it answers. The broadcast and the reply are lost
  independently, so one radio can hear another without being heard.
- A check-in isn't agreed over the air. Each radio plans to wake for one of the other's prime slots,
  and whichever visit comes first serves for both.
- Check-ins may spend at most half of what's earned for appointments. Introductions may spend it all.
- An appointment is skipped, and counts as missed, if the savings can't pay for its whole window. But
  it goes ahead in any slot that the radio listens in.
- A missed appointment is tried again at the other radio's next wake, then after 15 s, then after a
  minute. News that the other has restarted ends the three-minute rest that follows.
- `--no-introductions` keeps the same primes and still checks in.

**Listening**
- Listening may spend all of the budget but what the coming prime slots need. It first spends what
  the primes leave of their four fifths, and only then the savings for appointments. A slot that an
  appointment can pay for is charged to the appointment.
- Of any budget below 100%, a radio whose clock drifts keeps a 5,000th back from listening, since its
  slots are rounded to the microsecond.
- Warnings are printed before the report, so they appear even if it can't be written.

**The report**
- A discovery is credited to an appointment only if one of the two woke for the other, outside its own
  prime slots. If each did, the one that was awake first decides.
- If a missed appointment has several causes, the report gives the first of: over budget, packet lost,
  off or restarted, out of range, clock drift.
- An appointment that the visitor's own restart cuts short counts as neither kept nor missed.

**The roll call**
- A radio that's heard at the very instant that its silence would run out stays here, with no event.
  A silence that runs out exactly at the run's end is logged, since the last roll shows it.
- A due time that was put off is judged by who's here when the wait ends.
- `nearby` goes by the newest news that the watch holds, as aged by the clocks that it passed through.
