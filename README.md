# Sleeping radios

Simulates expedition radios that sleep nearly all the time and still find each other. From a
scenario of movements, packet losses, clock drift and restarts, it reports discovery delays, missed
meetings and energy spent.

    stet release                                         # builds out/main
    out/main scenarios/base-camp.txt
    out/main scenarios/base-camp.txt --no-introductions  # to see what introductions are worth
    out/main scenarios/base-camp.txt --details --seed 2
    out/main scenarios/base-camp.txt --watch cook        # a roll call, with overdue alarms

In that scenario, introductions cut the median delay from 119 s to 20 s, and a passing runner finds
all eight radios in reach instead of four. With no file, the scenario is read from standard input.
The exit code is 1 for a mistake in the scenario, 2 for a wrong option or a file that can't be read,
and 3 if the report can't be written. A day with 50 radios on a 1% budget takes about five seconds.
Twice as many radios in one place take about eight times as long.

Long records of loss or movement add little to that. A day of 100 walkers with a position for each
second takes about 3 s. A week of 200 wandering parties with a position for each minute takes 12 s
to 30 s, depending on how often they meet, and nearly all of that goes on the radios' wakes.

## What each radio does
- **It wakes on two primes.** Time is cut into 10 ms slots. The radio takes the first two consecutive
  primes that fit four fifths of its budget (251 and 257 for 1%), and wakes in every slot whose number
  is a multiple of either. It broadcasts as it wakes, and any radio that's awake and hears it replies.
- **The bound** for two radios is the smallest product of two different primes, one from each, in
  slots. For two 1% radios that's 251 × 257 slots, or 645 s.
- **It introduces others.** Each packet carries the schedules of the radios that its sender heard in
  the last five minutes. The receiver books an extra wake for each new one's next prime slot.
- **It checks in** two minutes after it last heard a radio. Every appointment is widened for clocks
  that are off by up to 50 ppm, and is paid for from the last fifth of the budget.
- **It gives up** on a radio after four missed appointments in a row, and ignores introductions to it
  for three minutes. A longer rest would slow finding a party that then walks in. But trying a
  neighbor's neighbors that stay out of reach can take all of a radio's savings, and a quarter more
  energy.
- **It listens** when it's told to, by waking in every slot that its budget can pay for.
- **A restart** wipes its clock, its savings and what it knew, apart from a count of restarts. That
  count tells others which schedule is the newer one.

src/radio.stet has these rules, and src/network.stet is the simulated network.

## Writing a scenario
    run 2h                      # required
    range 300                   # required, in meters
    seed 7                      # 1 if left out
    loss 10%                    # of packets, and 0% if left out
    loss 80% from 1h to 1h20m

    party camp                  # the `radio` and `at` lines below belong to it
      radio cook budget 1%      # from 0.01% to 100%
      at 0s 0 0                 # a time, then x and y in meters

    party ridge
      radio ana budget 0.5% drift -40 on 5m  # its clock is 40 ppm slow
      at 10m 2000 500           # it walks straight from each point to the next
      at 50m 20 0

    restart ana at 90m for 2m   # without `for`, it's back at once
    listen cook at 48m for 3s   # below that radio's line, as often as you like

    silence 5m                  # for --watch: above 0s, and 10m if left out
    roll at 45m                 # take the roll then, as well as at the run's end
    due ridge at 1h             # below that party's line, as often as you like

A radio with no `on` is switched on at a random time in the first minute. Roll and due times come
in any order, and have to be before the run's end.

A `listen` line keeps a radio awake in each of its slots that begins in that time, and it broadcasts
and replies in each. The start has to be before the run's end, and the length above 0s. The lines come
in any order, and overlaps merge. Going off or restarting ends the listening, and a line that finds
the radio off does nothing. At one instant, the radio goes off or on first.

**Listening never takes a radio over its budget,** so keep it short. A 1% radio that's alone saves up
nearly 8 s an hour, and 3 s is enough to hear any 1% radio in range, unless packets are lost. Once
the budget is spent, the radio wakes only for its primes and for each slot that it earns, and it
misses appointments as `over budget` until the listening ends and it has saved up again.

A line that finds its radio off, or covers a slot that the radio sleeps through, gets a warning on
standard error:

    radios: line 9: listening skipped: cook is off
    radios: line 11: listening cut short: cook ran out of budget at 1:55:14

The time is when the first such slot began, on the run's clock. Each line is judged by its own slots,
even where lines overlap. Going off, restarting or the run's end ends those slots, and is no reason to
warn. Warnings come in the order of the lines, with every option, and change neither the report nor
the exit code.

## Reading the report
An *encounter* is an unbroken time in which two radios are both on and in range, so a restart or a
return begins a new one. Its *delay* lasts until each has heard the other.

| Table | What it shows |
|-|-|
| DISCOVERY | Encounters that ended in discovery (`found`), that ended without it (`missed`), or that the end of the run cut short (`waiting`). `over bound` counts those that went a whole bound without discovery. The delays are of those that were found. |
| FOUND BY | Why the two were awake together. `chance` means that one was waiting for somebody else. `listening` takes its place if either was listening outside its own prime slots, and has a row only if the scenario has a `listen` line. |
| APPOINTMENTS | How many were kept, and why the rest were missed. Each retry counts as one. |
| ENERGY | Time awake, as a share of the time switched on, and joules at 60 mW awake and 0.03 mW asleep. Extra slots are those for appointments or listening, outside the prime slots. Each counts once. |
| ENCOUNTERS, NEIGHBORS | With `--details`: each encounter beside its bound, and whom each radio has heard, or only been introduced to, since it last started. |

## Keeping a roll call
`--watch RADIO` makes that radio the *watch*, and prints its LOG, ROLL and ALARMS in place of the
usual report. It goes with every option but `--details`. These are some of the rows for
`scenarios/base-camp.txt --watch cook`, where a snowstorm starts at 3:00:00:

    LOG
    time     radio   event    in fact
    0:39:16  eli     lost     out of range
    3:00:00  eli     overdue  out of range
    3:04:46  cat     lost     in range
    3:07:29  cat     here     in range
    3:09:30  eli     back     in range

    ROLL
    time     radio   party    status  last heard  overdue
    3:05:00  ben     ridge    here    3:01:15     -
    3:05:00  cat     ridge    nearby  2:59:46     -
    3:05:00  eli     glacier  gone    0:34:16     yes

    ALARMS
    alarm    raised  false
    lost         10      7
    overdue       2      0

With that scenario's silence of 5 minutes, the storm raises seven false alarms. With 10 it raises
none, but a radio that really leaves is lost five minutes later.

The watch times silences by its own clock, while the times that are written or printed are the
run's. It holds every other radio to be the first of these that fits:

| Status | What it means |
|-|-|
| `here` | The watch itself heard it less than a silence ago. |
| `nearby` | The watch has news that some radio heard it less than a silence ago, counted from that hearing. |
| `gone` | The watch knows of it, directly or by introduction. |
| `unknown` | None of those. Going off wipes what the watch knew, so everyone is unknown while it's off. |

At a due time, each radio of that party that isn't here becomes *overdue*, except the watch. If the
watch is off, or hasn't been on for a whole silence since it last started, judging is put off until
it has, if that's before the run's end. A radio stays overdue until the watch itself hears it, even
across the watch's restarts.

| Table | What it shows |
|-|-|
| LOG | When a radio becomes `here` (or is `back` from being overdue), is `lost` because its silence ran out, or becomes `overdue`, and when the watch goes `on` or `off`. Going off loses nobody. `in fact` is the truth about that radio then: `off`, `in range` or `out of range`. |
| ROLL | Every other radio at each roll. `last heard` is when the watch itself last heard it since starting. |
| ALARMS | The `lost` and `overdue` events. Those for a radio that was in range are false. |

At one instant the watch goes off or on first, and then come hearings, silences running out, due times
and the roll. Rows go by exact time. Of those at one instant, the watch's own `off` and `on` come
first, and the others are in the scenario's order of radios, whatever their kinds. The report is laid
out in memory, at about 500 bytes a row, so a silence far shorter than the time between hearings
can take gigabytes.

## What's proved, and what's only tested
The proofs are about the rules that one radio follows. The simulated network that drives the radios
is only tested.

**Meeting in time**
- Proved: every budget gets two consecutive primes that fit it, and any two radios have a bound.
  Without drift, their schedules have them awake together within that bound, whenever they were
  switched on and whenever they came into range. A radio keeps its primes, and neither appointments
  nor listening make it skip a prime slot.
- Only tested: that the network then lets each hear the other, and that the primes are the smallest
  that fit (for all 10,000 budgets).

**The budget**
- Proved: from when it's switched on, a radio never wakes for a larger share of its slots than its
  budget, counting its primes, its appointments and its listening together. Every wake is counted
  exactly once, and no packet or missed appointment changes the count or the budget. The slots that it
  charges to check-ins stay within a tenth of the budget.
- Only tested: which slots are charged to check-ins, the budget in true time and over restarts, and
  the report's totals. The tests check the budget at every wake, in runs that include 30 radios on
  0.1% and 0.3% for three hours.

**Listening**
- Proved: a radio that's told to listen as a slot begins does wake, unless that would take it over its
  budget then or at a later prime slot. That's for a radio that keeps none of its budget back for
  drift. It isn't a promise that the radio stays awake for a whole `listen` line, or hears anyone.
- Only tested: that a radio keeps nothing back if it has no drift or a budget of 100%, and how the
  others listen. Also which slots a `listen` line covers and that the radio doesn't sleep past them,
  what listening leaves for appointments, and that reports without it are as before. The warnings of
  generated runs are compared with a record of every slot.

**Heard, or only introduced**
- Proved: a radio's list of those heard directly holds exactly the senders of the packets that it has
  received since it started, whatever those packets say of others. Every other radio that it knows of
  is listed as only introduced.
- Only tested: that the network delivers packets only in range, and printing those lists.

**Drift**
- Proved: an appointment's *window*, the slots that a radio sets aside for it, overlaps one of the other
  radio's prime slots. That's if it heard the other for itself up to a day before, each clock runs at a
  steady rate within 50 ppm, and the other hasn't restarted.
- Only tested: how soon and how wide the window is, that the radio books it and stays awake for it,
  that news is still good enough after passing through other radios' clocks, and therefore that
  drift costs no appointment in a run where every clock is within 50 ppm. One clock that's further off
  can also spoil the introductions that it makes between others.

**Old news**
- Proved: a radio passes news on just as it holds it, and the receiver keeps its age. An introduction
  replaces what was known exactly when it's the newer. Newer means after more restarts, or else heard
  later by the clock of the radio that it's about, so no drift can make old news seem new.
- Only tested: whom a radio introduces, and that what it knows never gets older in a whole run. What a
  radio says of itself is always believed, so this relies on packets arriving at once.

**The roll call**

These proofs are about the watch's record of one other radio, given the hearings, news, due times and
restarts that are passed to it.
- Proved: the roll calls a radio here exactly when the watch's last hearing of it was less than a
  silence ago, by the watch's clock. Going off forgets that hearing. A radio is logged as lost
  exactly when its silence has run out, and at that very microsecond. Judging leaves it overdue exactly
  when it isn't here, and only a hearing ends that. News from others changes neither who's here nor
  who's overdue. Each answer in the roll agrees on both with that radio's events so far, taken in the
  order that they happened.
- Only tested: passing those things to the record, in order, what the watch's clock shows, when
  judging is put off, `nearby`, `gone` and `unknown`, `in fact`, merging the radios' logs, counting
  alarms, and that watching changes nothing that any radio does. Generated runs are compared with a
  plain model, src/watch_model.tests, and their printed LOG is replayed against every roll.

**Long records**
- Only tested: that the right `loss` line applies, that long tracks give exactly the encounters of a
  leg-by-leg search, and the time that such runs take (test/records.sh).

**Repeating a run**
- Checked by the compiler: parsing a scenario, running it and laying out the report use no real clock,
  random source or file. That two runs give the same report is tested too.

Choosing primes and calculating the bound in slots are proved never to panic. The other proofs are
about calls that return. Overflow, indexes and the order of a radio's slots are checked at run time,
where a failed check stops the program.

Also only tested: that introductions speed up discovery, and the retries, packet losses, causes given
for discoveries and for missed appointments, movement, scenario reader and report.

Packets arrive at once and never collide, they have no size limit, and radios don't lie. Nor do
they guard against a neighbor's faulty clock, which also misjudges the age of the news behind `nearby`.
