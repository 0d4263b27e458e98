// Turns the results of a run into tables.
import unicode { Align }
import ./bound
import ./contact { Change }
import ./diary { Purpose }
import ./directory { Directory, RadioId }
import ./encounters { Encounter, Means }
import ./results { Fate, Results, Usage }
import ./scenario { Scenario }
import ./watch { RollCall }

// What a small 2.4 GHz radio draws. Sending takes about as much as listening.
const awake_milliwatts = 60.0
const asleep_milliwatts = 0.03

pub data Report { plan: read Scenario, results: read Results }

pub fn Report.summary(self) -> Text uses nothing {
  [@discovery(), @means(), @appointments(), @energy()].join("\n")
}

pub fn Report.details(self) -> Text uses nothing { [@encounters(), @neighbors()].join("\n") }

pub fn Report.roll_call(self, kept: RollCall) -> Text uses nothing {
  [@log(kept), @roll(kept), alarms(kept)].join("\n")
}

pub fn Report.warnings(self) -> List<Text> uses nothing {
  @results.warnings.map(warning => {
    name = @plan.radios[warning.radio].name
    what = match warning.shortfall {
      :skipped => "skipped: {name} is off"
      :cut_short(time) => "cut short: {name} ran out of budget at {time_of_run(time)}"
    }

    "line {warning.line}: listening {what}"
  })
}

// Lays out a table whose first `labels` columns hold words, and whose others hold numbers.
fn section(title: Str, heading: List<Text>, rows: List<List<Text>>, labels: Int = 1) -> Text {
  if rows.is_empty() { return "{title}\nnone\n" }
  alignments = List.filled_by(heading.size, column => {
    if column < labels { Align.left } else { Align.right }
  })

  "{title}\n{unicode.format_table([heading] + rows, alignments)}"
}

fn Report.discovery(self) -> Text {
  by_parties = @results.encounters.group_by(encounter => {
    (a, b) = (@plan.radios[encounter.low].party, @plan.radios[encounter.high].party)
    (min(a, b), max(a, b))
  })

  var rows = by_parties.keys().sorted().map(((a, b)) => {
    (first, second) = (@plan.parties[a].name, @plan.parties[b].name)
    @discovery_row(if a == b { "within {first}" } else { "{first} - {second}" }, by_parties[(a, b)])
  })

  if rows.size > 1 { rows.push(@discovery_row("all", @results.encounters)) }
  heading: List<Text> = [
    "parties", "encounters", "found", "missed", "waiting", "over bound", "median", "90%", "longest",
  ]
  section("DISCOVERY", heading, rows)
}

fn Report.discovery_row(self, label: Str, group: [Encounter]) -> List<Text> {
  delays = group.filter_map(encounter => encounter.discovery?.delay).sorted()
  waiting = group.count(encounter => @is_waiting(encounter))
  missed = group.size - delays.size - waiting
  late = group.count(encounter => @is_over_bound(encounter))
  counts = [group.size, delays.size, missed, waiting, late].map(count => "{count}")
  [Text(label)] + counts + [50, 90, 100].map(percent => percentile(delays, percent))
}

// Whether the run ended while the two were still in range, and yet to find each other.
fn Report.is_waiting(self, encounter: Encounter) -> Bool {
  encounter.discovery is none and encounter.during.to == @plan.length
}

fn Report.bound(self, encounter: Encounter) -> Duration {
  bound.as_time(@results.radios[encounter.low].schedule, @results.radios[encounter.high].schedule)
}

// Whether the two went a whole bound in range without finding each other.
fn Report.is_over_bound(self, encounter: Encounter) -> Bool {
  (encounter.discovery?.delay else encounter.during.length()) >= @bound(encounter)
}

// Shows the shortest delay that's at least as long as that share of them.
fn percentile(sorted: [Duration], percent: Int) -> Text {
  if sorted.is_empty() { return "-" }
  seconds(sorted[(sorted.size * percent).ceil_div(100) - 1])
}

fn Report.means(self) -> Text {
  has_listen_line = @plan.radios.any(setup => not setup.listens.is_empty())
  rows = Means.all.filter(means => means != :listening or has_listen_line).map(means => {
    found = @results.encounters.count(encounter => encounter.discovery?.means == means)
    row: List<Text> = [means.title, "{found}"]
    row
  })

  section("FOUND BY", ["means", "encounters"], rows)
}

fn Report.appointments(self) -> Text {
  rows = Fate.all.map(fate => {
    label = if fate is :kept { Text(fate.title) } else { "missed: {fate.title}" }
    [label] + [Purpose.introduction, :check_in].map(purpose => "{@results.count(purpose, fate)}")
  })

  section("APPOINTMENTS", ["outcome", "introductions", "check-ins"], rows)
}

fn Report.energy(self) -> Text {
  var rows = List<List<Text>>()
  for id, setup in @plan.radios {
    (primes, usage) = (@results.radios[id].schedule, @results.radios[id].usage)
    rows.push([
      setup.name,
      @plan.parties[setup.party].name,
      "{primes.small},{primes.large}",
      "{(F64(setup.budget) / 100.0).to_fixed(2)}%",
      awake_share(usage),
      "{usage.prime_slots}",
      "{usage.extra_slots}",
      joules(usage).to_fixed(3),
    ])
  }

  heading: List<Text> = [
    "radio", "party", "primes", "budget", "awake", "prime slots", "extra slots", "joules",
  ]
  section("ENERGY", heading, rows, labels: 2)
}

fn awake_share(usage: Usage) -> Text {
  if usage.on == 0s { return "-" }
  "{(100.0 * usage.awake.float_seconds() / usage.on.float_seconds()).to_fixed(3)}%"
}

fn joules(usage: Usage) -> F64 {
  awake = usage.awake.float_seconds() * awake_milliwatts
  asleep = (usage.on - usage.awake).float_seconds() * asleep_milliwatts
  (awake + asleep) / 1000.0
}

fn Report.encounters(self) -> Text {
  rows = @results.encounters.map(encounter => {
    row: List<Text> = [
      @plan.radios[encounter.low].name,
      @plan.radios[encounter.high].name,
      @outcome(encounter),
      time_of_run(encounter.during.from),
      time_of_run(encounter.during.to),
      encounter.discovery.map(found => seconds(found.delay)) else "-",
      seconds(@bound(encounter)),
    ]
    row
  })

  heading: List<Text> = ["radio", "radio", "outcome", "from", "to", "delay", "bound"]
  section("ENCOUNTERS", heading, rows, labels: 3)
}

fn Report.outcome(self, encounter: Encounter) -> Str {
  if encounter.discovery is some(found) { return found.means.title }
  if @is_waiting(encounter) { "waiting" } else { "missed" }
}

fn Report.neighbors(self) -> Text {
  var rows = List<List<Text>>()
  for id, setup in @plan.radios {
    if @results.radios[id].directory is some(known) {
      rows.push([setup.name, @names(known.heard()), @names(known.only_introduced())])
    } else {
      rows.push([setup.name, "(switched off)"])
    }
  }

  section("NEIGHBORS", ["radio", "heard directly", "only introduced"], rows, labels: 3)
}

fn Report.names(self, ids: [RadioId]) -> Text {
  if ids.is_empty() { "-" } else { ids.sorted().map(id => @plan.radios[id].name).join(" ") }
}

fn Report.log(self, kept: RollCall) -> Text {
  rows = kept.log.map(entry => {
    row: List<Text> = [
      time_of_run(entry.time),
      @plan.radios[entry.radio].name,
      entry.event.title(),
      entry.event.truth()?.title else "-",
    ]
    row
  })

  section("LOG", ["time", "radio", "event", "in fact"], rows, labels: 4)
}

fn Report.roll(self, kept: RollCall) -> Text {
  rows = kept.roll.map(entry => {
    setup = @plan.radios[entry.radio]
    row: List<Text> = [
      time_of_run(entry.time),
      setup.name,
      @plan.parties[setup.party].name,
      entry.answer.status.name,
      entry.answer.last_heard.map(time => time_of_run(time)) else "-",
      if entry.answer.is_overdue { "yes" } else { "-" },
    ]
    row
  })

  section("ROLL", ["time", "radio", "party", "status", "last heard", "overdue"], rows, labels: 6)
}

fn alarms(kept: RollCall) -> Text {
  rows = [Change.lost, :overdue].map(alarm => {
    raised = kept.log.filter(entry => entry.event.change() == alarm)
    mistaken = raised.count(entry => entry.event.truth() == :in_range)
    row: List<Text> = [alarm.name, "{raised.size}", "{mistaken}"]
    row
  })

  section("ALARMS", ["alarm", "raised", "false"], rows)
}

fn time_of_run(time: Duration) -> Text {
  total = time.seconds()
  "{total / 3600}:{(total / 60 % 60).zero_pad(2)}:{(total % 60).zero_pad(2)}"
}

fn seconds(time: Duration) -> Text { "{time.float_seconds().to_fixed(2)}s" }

expect time_of_run(26h + 3m + 4.9s) == "26:03:04"

expect [50, 90, 100].map(percent => percentile([1s, 2s, 3s, 4s], percent))
  == ["2.00s", "4.00s", "4.00s"]
