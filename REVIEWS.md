# Reviews

## 2027-01-08, at 7e9bd38 (after the `listen` ticket)
One bug was found, in speed. No report broke a rule in README.md or NOTES.md, apart from the order of
LOG in question 3 below, and nothing panicked.

### What was tried
- 1,000 random scenarios against an independent slot-by-slot model, with listening, drift, restarts,
  blackouts and many ties, but no movement or partial loss. Slot counts, appointments, each discovery's
  delay and means, and every roll matched.
- 8,000 more with movement, loss, and budgets and drifts at both ends of their ranges. Each was checked
  for the bound, the budget, misses by drift within tolerance, and the log's agreeing with the last roll.
- Odd times, percentages and names, a byte-order mark, CR LF, a scenario given twice, cut short or
  through a link, a report fed back in, and a full disk. README.md's figures for base camp are right.
- Large inputs: 100 years, 1,000 radios in a chain, 200,000 `listen` lines, 260,000 waypoints, and a
  day with 100 radios in one place or 50 all listening. Each took under 25 s.

### Bugs
1. **A long record of packet loss takes minutes, where seconds would do.** This is a 90-day season for
   ten radios, with the loss given minute by minute, as a logger would give it (4 MB):

       { printf 'run 90d\nrange 300\nparty camp\nat 0s 0 0\n'; seq -f 'radio r%g budget 1%%' 10; } > camp.txt
       { cat camp.txt; echo 'loss 10%'; } > flat.txt
       { cat camp.txt; seq 129600 | awk '{print "loss 10% from " $1-1 "m to " $1 "m"}'; } > logged.txt

   - Right: logged.txt takes about as long as flat.txt, which is 7 s. They describe the same run, and
     their reports match to the byte. Nothing limits the number of `loss` lines or warns of a cost.
   - Seen: it takes 331 s. The same for 15, 30 and 60 days takes 7 s, 23 s and 108 s. README.md's day
     with 50 radios goes from 4 s to 59 s when the loss is given for each second.

### For the owner to decide
1. **A listening of a few minutes can miss the walker that it's meant for, and nothing says so.** This is
   the open question in NOTES.md. The ticket has the radio awake in every slot, and the program stops at
   the budget.

       run 2h30m
       range 300
       party camp
         radio cook budget 1%
         at 0s 0 0
       party ridge
         radio ana budget 1%
         at 1h 4000 0
         at 2h 0 0
       due ridge at 2h
       listen cook at 1h55m for 5m

   Ana is in range from 1:55:30, so by the ticket she's heard within 3 s. But cook's savings are gone in
   about 15 s. With `--watch cook --seed 11`, she's `overdue` and `in range` at 2:00:00, and heard at
   2:01:36. That false alarm comes on 21 of seeds 1 to 200, against 46 with no listening and none with
   `at 1h58m for 3s`. Even 3 s is cut short in a 1% radio's first 23 minutes or so: at 5 minutes it gets
   64 extra slots of about 298. Should listening be allowed past the budget? If not, should a report
   say that it was cut short?
2. **A long listening costs appointments,** though the ticket has them "booked and counted as usual".
   Take two 1% radios side by side for 2 h, switched on at 0s and 1s. They miss no check-in. If both
   listen `at 1h for 30m`, they miss 40 as `over budget`. Should listening leave those savings alone?
3. **LOG can list a hearing above the restart that came before it.** Put ana and then cook in one party,
   both with `budget 100% on 0s`, for 2 h. Add `restart cook at 1h`, `listen cook at 1h for 1s` and
   `listen ana at 59m for 2m`. With `--watch cook`, LOG ends `ana here`, `cook off`, `cook on`, all at
   1:00:00. Read from the top, that leaves ana unknown, while ROLL rightly has her here. It follows the
   order of radios that the owner settled, and needs a watch on a budget of 100%. Should the watch's own
   rows come first?
4. **A radio with no `on` is off at 0s,** so `listen cook at 0s for 1h` does nothing, without a warning.
   That's the ticket's rule, but it's also the obvious way to ask for listening from the start.

## 2027-01-08, at 3f28ad6 (a second look, at what the first left out)
One more bug was found, also in speed. No report gave a wrong answer, and nothing panicked. The code
hasn't changed since the review above, so its bug and its questions still stand.

### What was tried
- 3,000 random scenarios with movement, many on the very edge of range, against exact geometry. All
  41,000 encounters matched, as did `in fact` for 2,000 overdue alarms.
- Each of those again: turned and scaled, started 50 years later, with its loss given in pieces and its
  other lines reversed and repeated, and moved to map coordinates in the millions. Only the last changed
  any report, and just two, where rounding printed an encounter's end a second earlier.
- 2,000 more, with every radio as the watch in turn, and with names such as `at`, `budget` and `all`.
  The last roll agreed with NEIGHBORS, DISCOVERY and FOUND BY with ENCOUNTERS, and ALARMS with LOG. In
  the half without restarts, each `nearby` radio was `here` for some other radio at that time.
- Losses of 1%, 10%, 50% and 90%, over 100,000 first meetings each, which succeeded at the right rates.
- Odd and repeated options, a folder for a file, and closed input and output. Each exit code was right.
- Gaps that README.md names. A LOG of 1.2 million rows took 520 MB, as it warns. A neighbor's faulty
  clock cost check-ins, a limit that the owner has accepted.
- Large budgets in one camp for a day: 50 radios on 10% took 137 s, and ten on 100% took 57 s. That isn't
  counted as a bug, since the radios really do exchange that many packets.

### Bugs
1. **Recorded tracks for many parties take minutes, where seconds would do.** This is one day for 100
   walkers, 200 m apart on a trail, with a position for each second, as a GPS logger gives it (154 MB):

       walk() { awk -v step=$1 'BEGIN { print "run 24h\nrange 300"; for (p = 0; p < 100; p++) {
         print "party p" p "\nradio r" p " budget 1%"
         for (t = 0; t <= 86400; t += step) print "at " t "s", 200 * p + t, 0 } }'; }
       walk 86400 > ends.txt
       walk 1 > tracks.txt

   - Right: tracks.txt takes a few seconds. It describes the same run as ends.txt, which takes 0.8 s, and
     their reports match to the byte. Reading it takes only 0.7 s, as a mistake on its last line shows,
     and only 99 pairs are ever in range. README.md gives five seconds for a day with 50 radios, and
     warns only of radios in one place.
   - Seen: it takes 114 s. The first 50 walkers take 32 s, against 0.4 s. A week of 200 parties that
     wander freely, with a position each minute (52 MB), took 116 s while three other runs were going.

### For the owner to decide
1. **A radio can spend all its savings, for good, on radios that it can never reach.** Put cook at 0 0,
   one radio at 250 0 and ten at 500 0, all on 1% and standing still, with `range 300`. The middle radio
   keeps introducing the ten, so cook tries each again after every three-minute rest. In 4 h it wakes for
   nearly 2,900 extra slots, which is all that it earns, and uses 8.9 J against 7.2 J with
   `--no-introductions`. That follows NOTES.md and keeps to the budget, but it's a quarter more battery.
   Should the rest grow each time that a radio gives up on the same one?
