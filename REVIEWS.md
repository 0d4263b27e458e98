# Reviews

## 2027-01-08, at 7e9bd38 (after the `listen` ticket)
One bug was found, in speed. No report broke a rule in README.md or NOTES.md, apart from the order of
LOG in question 3 below, and nothing panicked.

### What was tried
- 1,000 random scenarios against an independent slot-by-slot model, with listening, drift, restarts,
  blackouts and many ties, but no movement or partial loss. Slot counts, appointments, each discovery's
  delay and means, and every roll matched.
- 8,000 more with movement, loss, and budgets and drifts at both ends of their ranges. Each was checked
  for the bound, the budget, misses by drift within tolerance, and the log's agreeing with the last roll.
- Odd times, percentages and names, a byte-order mark, CR LF, a scenario given twice, cut short or
  through a link, a report fed back in, and a full disk. README.md's figures for base camp are right.
- Large inputs: 100 years, 1,000 radios in a chain, 200,000 `listen` lines, 260,000 waypoints, and a
  day with 100 radios in one place or 50 all listening. Each took under 25 s.

### Bugs
1. **A long record of packet loss takes minutes, where seconds would do.** This is a 90-day season for
   ten radios, with the loss given minute by minute, as a logger would give it (4 MB):

       { printf 'run 90d\nrange 300\nparty camp\nat 0s 0 0\n'; seq -f 'radio r%g budget 1%%' 10; } > camp.txt
       { cat camp.txt; echo 'loss 10%'; } > flat.txt
       { cat camp.txt; seq 129600 | awk '{print "loss 10% from " $1-1 "m to " $1 "m"}'; } > logged.txt

   - Right: logged.txt takes about as long as flat.txt, which is 7 s. They describe the same run, and
     their reports match to the byte. Nothing limits the number of `loss` lines or warns of a cost.
   - Seen: it takes 331 s. The same for 15, 30 and 60 days takes 7 s, 23 s and 108 s. README.md's day
     with 50 radios goes from 4 s to 59 s when the loss is given for each second.

### For the owner to decide
1. **A listening of a few minutes can miss the walker that it's meant for, and nothing says so.** This is
   the open question in NOTES.md. The ticket has the radio awake in every slot, and the program stops at
   the budget.

       run 2h30m
       range 300
       party camp
         radio cook budget 1%
         at 0s 0 0
       party ridge
         radio ana budget 1%
         at 1h 4000 0
         at 2h 0 0
       due ridge at 2h
       listen cook at 1h55m for 5m

   Ana is in range from 1:55:30, so by the ticket she's heard within 3 s. But cook's savings are gone in
   about 15 s. With `--watch cook --seed 11`, she's `overdue` and `in range` at 2:00:00, and heard at
   2:01:36. That false alarm comes on 21 of seeds 1 to 200, against 46 with no listening and none with
   `at 1h58m for 3s`. Even 3 s is cut short in a 1% radio's first 23 minutes or so: at 5 minutes it gets
   64 extra slots of about 298. Should listening be allowed past the budget? If not, should a report
   say that it was cut short?
2. **A long listening costs appointments,** though the ticket has them "booked and counted as usual".
   Take two 1% radios side by side for 2 h, switched on at 0s and 1s. They miss no check-in. If both
   listen `at 1h for 30m`, they miss 40 as `over budget`. Should listening leave those savings alone?
3. **LOG can list a hearing above the restart that came before it.** Put ana and then cook in one party,
   both with `budget 100% on 0s`, for 2 h. Add `restart cook at 1h`, `listen cook at 1h for 1s` and
   `listen ana at 59m for 2m`. With `--watch cook`, LOG ends `ana here`, `cook off`, `cook on`, all at
   1:00:00. Read from the top, that leaves ana unknown, while ROLL rightly has her here. It follows the
   order of radios that the owner settled, and needs a watch on a budget of 100%. Should the watch's own
   rows come first?
4. **A radio with no `on` is off at 0s,** so `listen cook at 0s for 1h` does nothing, without a warning.
   That's the ticket's rule, but it's also the obvious way to ask for listening from the start.
