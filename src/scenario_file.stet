// Reads a scenario from text, in the format that README.md describes.
import time
import ./movement { Point, Route, Waypoint }
import ./scenario { Drift, Due, Listen, Loss, Party, Restart, Scenario, Setup, Storm }
import ./schedule { Budget }
import ./span { Span }

// No time in a scenario may be longer. This keeps every sum of times, and every count of slots
// times a budget, inside an Int.
const longest_run = 24h * 365 * 100

const default_silence = 10m

pub table Problem  | message: Str {
  unknown_line     | "expected run, range, seed, loss, party, at, radio, restart, listen, silence, roll or due"
  bad_run          | "expected `run TIME`, with a time above 0s"
  bad_range        | "expected `range METERS`, with a whole number from 0"
  bad_seed         | "expected `seed NUMBER`, with a whole number"
  bad_loss         | "expected `loss PERCENT` or `loss PERCENT from TIME to TIME`"
  bad_party        | "expected `party NAME`"
  bad_waypoint     | "expected `at TIME X Y`, with whole meters"
  bad_radio        | "expected `radio NAME budget PERCENT [drift PPM] [on TIME]`"
  bad_restart      | "expected `restart NAME at TIME [for TIME]`"
  bad_listen       | "expected `listen NAME at TIME for TIME`, with a length above 0s"
  bad_silence      | "expected `silence TIME`, with a time above 0s"
  bad_roll         | "expected `roll at TIME`"
  bad_due          | "expected `due PARTY at TIME`"
  bad_time         | "expected a time from 0s to 100y, such as 90s or 1h30m"
  bad_budget       | "a budget is from 0.01% to 100%, with at most two decimals"
  bad_chance       | "a loss is from 0% to 100%, with at most two decimals"
  bad_drift        | "a drift is a whole number from -999999 to 999999"
  out_of_order     | "this time has to be later than the one before it"
  too_late         | "this time has to be before the run's end"
  repeated_setting | "this was already set"
  repeated_name    | "this name is already taken"
  no_party         | "a `party` line has to come first"
  unknown_radio    | "no radio above has this name"
  unknown_party    | "no party above has this name"
  no_waypoint      | "this party needs an `at` line"
  no_run           | "the scenario needs a `run` line"
  no_range         | "the scenario needs a `range` line"
}

pub data Invalid { line: Int?, problem: Problem }

data PartyDraft { name: Text, line: Int, waypoints: List<Waypoint> = [] }

// A time that has to be before the run's end, which a later line may give.
data TimeInRun { at: Duration, line: Int }

data Draft {
  length: Duration? = none,
  range: Size? = none,
  seed: Int? = none,
  loss: Loss? = none,
  storms: List<Storm> = [],
  parties: List<PartyDraft> = [],
  radios: List<Setup> = [],
  silence: Duration? = none,
  rolls: List<Duration> = [],
  dues: List<Due> = [],
  times_in_run: List<TimeInRun> = [],
}

pub fn parse(text: Str) -> Scenario uses nothing {
  var draft = Draft {}
  for index, content in text.lines() {
    (before_comment, _) = content.cut('#')
    line = index + 1
    draft.read(before_comment.words().list(), line) catch problem { fail Invalid { line, problem } }
  }

  draft.finish()
}

fn Draft.finish(self) -> Scenario {
  length = @length else fail Invalid { line: none, problem: :no_run }
  range = @range else fail Invalid { line: none, problem: :no_range }
  parties = @parties.map(party => {
    route = Route.of(party.waypoints) else fail Invalid { line: party.line, problem: :no_waypoint }
    Party { name: party.name, route }
  })

  if @times_in_run.first_where(given => given.at >= length) is some(late) {
    fail Invalid { line: late.line, problem: :too_late }
  }

  Scenario {
    length,
    range,
    seed: @seed else 1,
    loss: @loss else 0,
    storms: scenario.weather(@storms),
    parties,
    radios: @radios,
    silence: @silence else default_silence,
    rolls: @rolls,
    dues: @dues,
  }
}

fn Draft.read(edit self, words: [Str], line: Int) {
  keyword = words.first() else return
  rest = words[1..]
  match keyword {
    "run" => set_once(edit @length, read_lone_length(rest, :bad_run))
    "range" => set_once(edit @range, read_range(rest))
    "seed" => set_once(edit @seed, only_number(rest) else fail Problem.bad_seed)
    "loss" => @read_loss(rest)
    "party" => @read_party(rest, line)
    "at" => @read_waypoint(rest)
    "radio" => @read_radio(rest)
    "restart" => @read_restart(rest)
    "listen" => @read_listen(rest, line)
    "silence" => set_once(edit @silence, read_lone_length(rest, :bad_silence))
    "roll" => @read_roll(rest, line)
    "due" => @read_due(rest, line)
    else => fail Problem.unknown_line
  }
}

fn set_once<T>(edit setting: T?, take value: T) {
  if setting is not none { fail Problem.repeated_setting }
  setting = value
}

fn read_lone_length(words: [Str], problem: Problem) -> Duration {
  [word] = words else fail problem
  read_length(word, problem)
}

fn read_length(word: Str, problem: Problem) -> Duration {
  length = read_time(word)
  if length == 0s { fail problem }
  length
}

fn read_range(words: [Str]) -> Size {
  meters = only_number(words) else fail Problem.bad_range
  Size.of(meters) else fail Problem.bad_range
}

fn Draft.read_loss(edit self, words: [Str]) {
  match words {
    [chance] => set_once(edit @loss, read_chance(chance))
    [chance, "from", start, "to", end] => {
      (from, to) = (read_time(start), read_time(end))
      if to <= from { fail Problem.out_of_order }
      @storms.push(Storm { during: Span { from, to }, loss: read_chance(chance) })
    }
    else => fail Problem.bad_loss
  }
}

fn Draft.read_party(edit self, words: [Str], line: Int) {
  [name] = words else fail Problem.bad_party
  if @parties.any(party => party.name == name) { fail Problem.repeated_name }
  @parties.push(PartyDraft { name, line })
}

fn Draft.read_waypoint(edit self, words: [Str]) {
  [when, x, y] = words else fail Problem.bad_waypoint
  edit party = @parties.last() else fail Problem.no_party
  arrival = read_time(when)
  if party.waypoints.last() is some(last) and arrival <= last.time { fail Problem.out_of_order }
  place = Point { x: read_coordinate(x), y: read_coordinate(y) }
  party.waypoints.push(Waypoint { time: arrival, place })
}

fn Draft.read_radio(edit self, words: [Str]) {
  [name, ..] = words else fail Problem.bad_radio
  if @parties.is_empty() { fail Problem.no_party }
  if @radios.any(radio => radio.name == name) { fail Problem.repeated_name }

  var budget: Budget? = none, drift: Drift? = none, switched_on: Duration? = none
  for option in words[1..].chunks(2) {
    match option {
      ["budget", share] => set_once(edit budget, read_budget(share))
      ["drift", ppm] => set_once(edit drift, read_drift(ppm))
      ["on", when] => set_once(edit switched_on, read_time(when))
      else => fail Problem.bad_radio
    }
  }

  @radios.push(Setup {
    name,
    party: @parties.size - 1,
    budget: budget else fail Problem.bad_radio,
    drift: drift else 0,
    switched_on,
  })
}

fn Draft.read_restart(edit self, words: [Str]) {
  (name, at, downtime) = match words {
    [name, "at", when] => (name, read_time(when), 0s)
    [name, "at", when, "for", length] => (name, read_time(when), read_time(length))
    else => fail Problem.bad_restart
  }

  edit radio = @radios.first_where(radio => radio.name == name) else fail Problem.unknown_radio
  radio.restarts.push(Restart { at, downtime })
}

fn Draft.read_listen(edit self, words: [Str], line: Int) {
  [name, "at", when, "for", how_long] = words else fail Problem.bad_listen
  (at, length) = (read_time(when), read_length(how_long, :bad_listen))
  edit radio = @radios.first_where(radio => radio.name == name) else fail Problem.unknown_radio
  radio.listens.push(Listen { line, during: Span { from: at, to: at + length } })
  @times_in_run.push(TimeInRun { at, line })
}

fn Draft.read_roll(edit self, words: [Str], line: Int) {
  ["at", when] = words else fail Problem.bad_roll
  at = read_time(when)
  @rolls.push(at)
  @times_in_run.push(TimeInRun { at, line })
}

fn Draft.read_due(edit self, words: [Str], line: Int) {
  [name, "at", when] = words else fail Problem.bad_due
  party = @parties.find_where(party => party.name == name) else fail Problem.unknown_party
  at = read_time(when)
  @dues.push(Due { party, at })
  @times_in_run.push(TimeInRun { at, line })
}

fn only_number(words: [Str]) -> Int? {
  [word] = words else return none
  word.to_int()
}

fn read_coordinate(word: Str) -> F64 { F64(word.to_int() else fail Problem.bad_waypoint) }

fn read_time(word: Str) -> Duration {
  value = time.parse_duration(word) else fail Problem.bad_time
  if not 0s <= value <= longest_run { fail Problem.bad_time }
  value
}

type Percent = Decimal(2)

fn hundredths_of_percent(word: Str) -> Int? { Percent.read(try word.strip_suffix("%"))?.units }

fn read_budget(word: Str) -> Budget {
  share = hundredths_of_percent(word) else fail Problem.bad_budget
  Budget.of(share) else fail Problem.bad_budget
}

fn read_chance(word: Str) -> Loss {
  chance = hundredths_of_percent(word) else fail Problem.bad_chance
  Loss.of(chance) else fail Problem.bad_chance
}

fn read_drift(word: Str) -> Drift {
  ppm = word.to_int() else fail Problem.bad_drift
  Drift.of(ppm) else fail Problem.bad_drift
}
