# Sleeping radios

Expedition radios save their batteries by sleeping nearly all the time, which makes it hard for them
to notice each other. This program simulates radios that manage it by waking on multiples of prime
numbers, and by telling each other when their neighbors wake. You describe an expedition in a text
file, called a *scenario*. The program tells you how long the radios took to find each other, which
meetings they missed and how much energy they spent.

## A first run
This is scenarios/homecoming.txt. It lasts an hour, and the radios reach 300 m. Each has a *budget*
of 1%, which is the share of its time that it may be awake. Ana starts 2 km from camp, and gets there
after 40 minutes.

    # Ana walks back to a camp that has two radios.
    run 1h
    range 300

    party camp
      radio cook budget 1%
      radio medic budget 1%
      at 0s 0 0

    party ridge
      radio ana budget 1%
      at 0s 2000 0
      at 40m 0 0

Build the program, and run it on that file:

    stet build
    tmp/main scenarios/homecoming.txt

It prints this report:

    DISCOVERY
    parties       encounters  found  missed  waiting  over bound  median     90%  longest
    within camp            1      1       0        0           0  27.60s  27.60s   27.60s
    camp - ridge           2      2       0        0           0   6.75s   6.77s    6.77s
    all                    3      3       0        0           0   6.77s  27.60s   27.60s

    FOUND BY
    means         encounters
    primes                 2
    introduction           1
    check-in               0
    chance                 0

    APPOINTMENTS
    outcome                   introductions  check-ins
    kept                                  1         30
    missed: out of range                  0          0
    missed: packet lost                   0          0
    missed: off or restarted              0          0
    missed: clock drift                   0          0
    missed: over budget                   0          0

    ENERGY
    radio  party   primes  budget   awake  prime slots  extra slots  joules
    cook   camp   251,257   1.00%  0.788%         2796            8   1.788
    medic  camp   251,257   1.00%  0.790%         2804           16   1.798
    ana    ridge  251,257   1.00%  0.789%         2802           11   1.794

- DISCOVERY counts *encounters*, which are unbroken times in which two radios are both on and in
  range. Ana had one with each of the camp's radios, and found both within 6.77 s of coming into range.
- FOUND BY says how. Two pairs happened to wake together on their primes. Ana and the cook met through
  an *introduction*: the medic's radio told hers when the cook's would wake.
- APPOINTMENTS counts the extra wakes that the radios planned, either to follow up an introduction or
  to *check in* with a radio that they had already met. None was missed.
- ENERGY shows that each radio was awake for about 0.79% of its time, and spent about 1.8 joules.

## Running it
The program reads the scenario from the file that you name, or else from standard input.
scenarios/base-camp.txt is a larger one to try, with a storm, restarts and a passing runner.

| Option | What it does |
|-|-|
| `--details` | It also lists every encounter, and whom each radio knows at the end. |
| `--seed N` | It draws the switch-on times and the lost packets from this seed, in place of the scenario's. |
| `--no-introductions` | It runs without introductions, to show what they're worth. At base camp, the median delay rises from 20 s to 119 s, and the runner finds only four of the eight radios in reach. |
| `--watch RADIO` | It prints that radio's [roll call](#keeping-a-roll-call) in place of the usual report. It can't be used with `--details`. |

The exit code is 1 for a mistake in the scenario, 2 for a wrong option or a file that can't be read,
and 3 if the report can't be written.

## Writing a scenario
This one has every kind of line. A `#` begins a comment.

    run 2h                      # required
    range 300                   # required, in meters
    seed 7                      # 1 if left out
    loss 10%                    # of packets, and 0% if left out
    loss 80% from 1h to 1h20m

    party camp                  # the `radio` and `at` lines below belong to it
      radio cook budget 1%      # from 0.01% to 100%
      at 0s 0 0                 # a time, then x and y in meters

    party ridge
      radio ana budget 0.5% drift -40 on 5m  # its clock is 40 ppm slow
      at 10m 2000 500           # it walks straight from each point to the next
      at 50m 20 0

    restart ana at 90m for 2m   # without `for`, it's back at once
    listen cook at 48m for 3s   # below that radio's line, as often as you like

    silence 5m                  # for --watch: above 0s, and 10m if left out
    roll at 45m                 # take the roll then, as well as at the run's end
    due ridge at 1h             # below that party's line, as often as you like

A radio with no `on` is switched on at a random time in the first minute. Roll and due times come
in any order, and have to be before the run's end.

## Reading the report
An encounter's *delay* lasts until each of the two radios has heard the other. A restart or a return
begins a new encounter. A meeting can be missed in two senses, and the report gives both: two radios
can part without finding each other, and a radio can go unheard at an appointment.

| Table | What it shows |
|-|-|
| DISCOVERY | It counts the encounters that ended in discovery (`found`), that ended without it (`missed`), or that the end of the run cut short (`waiting`). `over bound` counts those that went a whole [bound](#what-each-radio-does) without discovery. The delays are of those that were found. |
| FOUND BY | It says why the two were awake together. `chance` means that one was waiting for somebody else. `listening` takes its place if either was listening outside its own prime slots. That row is there only if the scenario has a `listen` line, even one that does nothing. |
| APPOINTMENTS | It says how many were kept, and why the rest were missed. Each retry counts as one. |
| ENERGY | It gives the time awake, as a share of the time switched on, and joules at 60 mW awake and 0.03 mW asleep. Extra slots are those for appointments or listening, outside the prime slots. |
| ENCOUNTERS | With `--details`, it shows each encounter beside its bound. |
| NEIGHBORS | With `--details`, it shows whom each radio has heard, or only been introduced to, since it last started. |

## What each radio does
- **It wakes on two primes.** Time is cut into 10 ms slots. The radio takes the first two consecutive
  primes that fit four fifths of its budget (251 and 257 for 1%), and wakes in every slot whose number
  is a multiple of either. It broadcasts as it wakes, and any radio that's awake and hears it replies.
- **The bound** for two radios is the smallest product of two different primes, one from each, in
  slots. For two 1% radios that's 251 × 257 slots, or 645 s.
- **It introduces others.** Each packet carries the schedules of the radios that its sender heard in
  the last five minutes. The receiver books an extra wake for each new one's next prime slot.
  What a radio says of itself is always believed.
- **It checks in** two minutes after it last heard a radio. Every appointment is widened for clocks
  that are off by up to 50 ppm, and is paid for from the last fifth of the budget.
- **It gives up** on a radio after four missed appointments in a row, and ignores introductions to it
  for three minutes. A longer rest would slow finding a party that then walks in. But trying a
  neighbor's neighbors that stay out of reach can take all of a radio's savings, and a quarter more
  energy.
- **It listens** when it's told to, by waking in every slot that its budget can pay for.
- **A restart** wipes its clock, its savings and what it knew, apart from a count of restarts. That
  count tells others which schedule is the newer one.

The simulation is simpler than the real world. Packets arrive at once, never collide and have no size
limit, and radios don't lie. Nor do radios guard against a neighbor's faulty clock, which can spoil the
introductions that it makes, and misjudge the age of the news that it passes on.

## Telling a radio to listen
A `listen` line keeps a radio awake in each of its slots that begins in that time, and it broadcasts
and replies in each. The start has to be before the run's end, and the length above 0s. The lines come
in any order, and overlaps merge. Going off or restarting ends the listening, and a line that finds
the radio off does nothing, even once it comes on. At one instant, the radio goes off or on first.

**Listening never takes a radio over its budget,** so keep it short. A 1% radio that's alone saves up
nearly 8 s an hour, and 3 s is enough to hear any 1% radio in range, unless packets are lost. Once
the budget is spent, the radio wakes only for its primes and for each slot that it earns, and it
misses appointments as `over budget` until the listening ends and it has saved up again.

A line that finds its radio off, or covers a slot that the radio sleeps through, gets a warning on
standard error:

    radios: line 9: listening skipped: cook is off
    radios: line 11: listening cut short: cook ran out of budget at 1:55:14

The time is when the first such slot began, on the run's clock. Each line is judged by its own slots,
even where lines overlap. Going off, restarting or the run's end ends those slots, and is no reason to
warn. Warnings come in the order of the lines, with every option, and change neither the report nor
the exit code.

## Keeping a roll call
`--watch RADIO` makes that radio the *watch*, and prints its LOG, ROLL and ALARMS in place of the
usual report. A radio that the watch hasn't heard for a while, called the *silence*, is lost. These
are some of the rows for `scenarios/base-camp.txt --watch cook`, where a snowstorm starts at 3:00:00:

    LOG
    time     radio   event    in fact
    0:39:16  eli     lost     out of range
    3:00:00  eli     overdue  out of range
    3:04:46  cat     lost     in range
    3:07:29  cat     here     in range
    3:09:30  eli     back     in range

    ROLL
    time     radio   party    status  last heard  overdue
    3:05:00  ben     ridge    here    3:01:15     -
    3:05:00  cat     ridge    nearby  2:59:46     -
    3:05:00  eli     glacier  gone    0:34:16     yes

    ALARMS
    alarm    raised  false
    lost         10      7
    overdue       2      0

With that scenario's silence of 5 minutes, the storm raises seven false alarms. With 10 it raises
none, but a radio that really leaves is lost five minutes later.

The watch times silences by its own clock, while the times that are written or printed are the
run's. It holds every other radio to be the first of these that fits:

| Status | What it means |
|-|-|
| `here` | The watch itself heard it less than a silence ago. |
| `nearby` | The watch has news that some radio heard it less than a silence ago, counted from that hearing. |
| `gone` | The watch knows of it, directly or by introduction. |
| `unknown` | None of those fits. Going off wipes what the watch knew, so everyone is unknown while it's off. |

At a due time, each radio of that party that isn't here becomes *overdue*, except the watch. If the
watch is off, or hasn't been on for a whole silence since it last started, judging is put off until
it has, if that's before the run's end. A radio stays overdue until the watch itself hears it, even
across the watch's restarts.

| Table | What it shows |
|-|-|
| LOG | It shows when a radio becomes `here` (or is `back` from being overdue), is `lost` because its silence ran out, or becomes `overdue`, and when the watch goes `on` or `off`. Going off loses nobody. `in fact` is the truth about that radio then: `off`, `in range` or `out of range`. |
| ROLL | It lists every other radio at each roll. `last heard` is when the watch itself last heard it since starting. |
| ALARMS | It counts the `lost` and `overdue` events. Those for a radio that was in range are false. |

At one instant the watch goes off or on first, and then come hearings, silences running out, due times
and the roll. Rows go by exact time. Of those at one instant, the watch's own `off` and `on` come
first, and the others are in the scenario's order of radios, whatever their kinds.

## How long it takes
A day with 50 radios on a 1% budget takes about five seconds. Twice as many radios in one place take
about eight times as long.

Long records of loss or movement add little to that. A day of 100 walkers with a position for each
second takes about 3 s. A week of 200 wandering parties with a position for each minute takes 12 s
to 30 s, depending on how often they meet, and nearly all of that goes on the radios' wakes.

A roll call is laid out in memory, at about 500 bytes a row, so a silence far shorter than the time
between hearings can take gigabytes.

## What's proved, and what's only tested
A proof covers every input, while a test tries only some. The proofs here are about the rules that one
radio follows, and the watch's record of one other radio. The simulated network that drives them is
only tested, so no whole report is proved right.

**Radios wake together in time.** It's proved that every budget gets two consecutive primes that fit
it, and that the schedules of any two radios without drift have them awake together within their
bound, whenever they were switched on and came into range. A radio keeps its primes, and neither
appointments nor listening make it skip one of their slots. It's only tested that the network then
lets each hear the other, and that the primes are the smallest that fit.

**A radio keeps to its budget.** It's proved that, from when it's switched on, a radio never wakes for
a larger share of its slots than its budget, and that it counts each wake exactly once. The slots that
it charges to check-ins stay within a tenth of the budget. It's only tested which slots it charges to
them, that the budget also holds in true time and over restarts, and that ENERGY adds up.

**A radio listens if it can afford to.** It's proved that a radio that's told to listen as a slot
begins does wake, unless that would take it over its budget then or at a later prime slot. The proof
leaves out a radio that keeps some of its budget back for drift, and it's only tested which radios do.
It's also only tested which slots a `listen` line covers, that the radio doesn't sleep past them, what
listening leaves for appointments, and which lines get warnings.

**An introduction never counts as hearing.** It's proved that a radio lists as heard directly exactly
those whose packets it has received since it started. It lists every other radio that it knows of as
only introduced. It's only tested that packets are delivered only in range, and that NEIGHBORS prints
those lists.

**Appointments allow for drift.** It's proved that the slots that a radio works out for an appointment
overlap one of the other radio's prime slots. That holds if it heard the other for itself up to a day
before, both clocks run at steady rates within 50 ppm, and the other hasn't restarted. It's only
tested how soon and how many those slots are, that the radio books them and stays awake for them, and
that news from other radios is good enough. So it's only tested that such drift costs no appointment
in a whole run.

**Old news doesn't replace newer news.** It's proved that a radio passes news on just as it holds it,
that the receiver keeps its age, and that an introduction replaces what was known exactly when it's
newer. Newer means after more restarts, or else heard later by the clock of the radio that it's about.
It's only tested whom a radio introduces, and that what it knows never gets older in a whole run.

**The roll call goes by what the watch heard.** It's proved that the watch's record calls a radio here
exactly when the watch has heard it within the silence, since it last went off. The record logs a
radio as lost exactly when that silence has run out. Judging leaves a radio overdue exactly when it
isn't here, and only a hearing ends that. The record's answers on who's here and who's overdue agree
with its own log, and news from other radios changes neither. The rest of the roll call is only
tested, mostly against a plain model. That includes what the record is told and when, the watch's
clock, the other three statuses, `in fact`, the printed tables, and that watching changes nothing that
any radio does.

**A run can be repeated.** The compiler checks that parsing a scenario, running it and laying out the
report use no real clock, random source or file. That two runs give the same report is tested too.

Everything else is only tested, including movement, packet loss, retries, the causes that the report
gives, the reading of scenarios, the program's speed, and that introductions speed up discovery.

Choosing primes and calculating the bound in slots are proved never to crash. The other proofs are
about calls that return. Overflow, indexes and the order of a radio's slots are checked as the program
runs, and a failed check stops it.

## Which file holds what
Each name in this table is a .stet file in src/.

| Job | Files |
|-|-|
| The command | `main` reads the options, `scenario_file` parses the text into a `scenario`, and `report` prints the `results`. |
| A radio's rules | `radio` ties them together. `schedule` chooses its primes, `meter` keeps its budget, `diary` holds its appointments and `directory` holds whom it knows. A `sighting` says when another radio wakes, `clock` numbers the slots, and `bound` says how long two radios can take to meet. |
| The simulation | `network` carries the packets, and takes the slots in order from the `timeline`. A `station` is a radio with its hardware, a `crystal` is its drifting clock, and `listening` works out its `listen` lines and their warnings. |
| What really happened | `movement` says when parties are in range, `encounters` records when radios could meet and did, and `verdicts` gives the causes. `span` has stretches of time. |
| The roll call | `watch` keeps it, with a `contact` for each other radio. |

The claims stand beside the code, and the longer proofs are in src/proofs/. A module's own tests are
beside it in a .tests file, the tests of whole runs are in src/tests/ by topic, and the scripts in
test/ try the built program on large inputs. NOTES.md lists the rules that must always hold, and the
finer ones that this page leaves out. To check a change, run `stet prove --thorough` and then
`stet test --thorough --scripts`.
