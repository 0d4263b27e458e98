// The kinds of scenario that tests generate: expeditions, outings and vigils.
import ../scenario { Scenario }
import ../scenario_file
import ../span { Span }

// Generated expeditions last ten minutes, on a line that's a few ranges long. The budgets are high
// enough for many bounds to pass in that time.
pub type QuickBudget = Int where 100 <= it <= 2_000

pub type Second = Int where 0 <= it <= 600

pub type TolerableDrift = Int where -50 <= it <= 50

pub data Walker {
  budget: QuickBudget,
  drift: TolerableDrift,
  places: [u8; 3],
  restart: (Second, Second)?,
}

pub data Expedition { walkers: [Walker; 4], seed: u16 }

pub fn Expedition.plan(self, loss: scenario.Loss, drift_times: Int) -> Scenario {
  var text = "run 10m\nrange 100\nseed {@seed}\n"
  for id, walker in @walkers {
    text += "party p{id}\nradio r{id} budget 1% drift {walker.drift * drift_times}\n"
    for stop, x in walker.places { text += "at {stop * 5}m {x} 0\n" }
    if walker.restart is some((at, downtime)) { text += "restart r{id} at {at}s for {downtime}s\n" }
  }

  var plan = Scenario { ..scenario_file.parse(text), loss }
  for id, walker in @walkers { plan.radios[id].budget = walker.budget }
  plan
}

// Outings and vigils are short, and their radios and `listen` lines have few values to choose from,
// so that events often fall at the same instant. Each kind has a Scale, which gives those values.
pub type Choice = Int where 0 <= it < 3
pub type Beat = Int where 0 <= it < 100
pub type Length = Int where 1 <= it <= 200

pub data Carrier { budget: Choice, drift: Choice, on: Choice, restarts: [(Beat, Choice)?; 2] }

// A `listen` line. With no `at`, it begins just as its radio is switched on.
pub data Press { radio: Int where 0 <= it < 4, at: Beat?, length: Length }

data Scale {
  budgets: [Int; 3],  // in percent
  drifts: [Int; 3],
  on_step: Duration,
  downtime_step: Duration,
  time_of: fn(Beat) -> Duration,
  length_of: fn(Length) -> Duration,
}

fn Scale.radio_lines(self, id: Int, carrier: Carrier) -> Text {
  (budget, drift) = (@budgets[carrier.budget], @drifts[carrier.drift])
  var text = "radio r{id} budget {budget}% drift {drift} on {@on_step * carrier.on}\n"
  for restart in carrier.restarts {
    (at, downtime) = restart else continue
    text += "restart r{id} at {@time_of(at)} for {@downtime_step * downtime}\n"
  }

  text
}

fn Scale.span_of(self, press: Press, carriers: [Carrier]) -> Span {
  from = press.at.map(beat => @time_of(beat)) else (@on_step * carriers[press.radio].on)
  Span { from, to: from + @length_of(press.length) }
}

fn Scale.listen_line(self, press: Press, carriers: [Carrier]) -> Text {
  during = @span_of(press, carriers)
  "listen r{press.radio} at {during.from} for {during.length()}\n"
}

// An outing lasts two seconds, and everything in it begins at a multiple of 20 ms. The drifts keep
// every slot on one of the watch model's ticks.
pub data Outing {
  carriers: [Carrier; 4],  // the first and the last are in one party
  places: [[Choice; 3]; 3],
  silence: Int where 1 <= it <= 40,
  loss: Choice,
  rolls: [Beat; 6],
  dues: [(Choice, Beat); 4],
  seed: u16,
}

const outing_scale = Scale {
  budgets: [100, 50, 22],
  drifts: [0, 250_000, -500_000],
  on_step: 20ms,
  downtime_step: 200ms,
  time_of: outing_time,
  length_of: outing_length,
}

fn outing_time(beat: Beat) -> Duration { 20ms * beat }

fn outing_length(length: Length) -> Duration { 5ms * length }

pub fn Outing.plan(self, presses: [Press] = []) -> Scenario {
  var text = "run 2s\nrange 100\nseed {@seed}\nloss {30 * @loss}%\nsilence {10ms * @silence}\n"
  for party, places in @places {
    text += "party p{party}\n"
    for stop, place in places { text += "at {stop}s {80 * ((party + place) % 3)} 0\n" }
    for id, carrier in @carriers {
      if id % 3 == party { text += outing_scale.radio_lines(id, carrier) }
    }
  }

  for press in presses { text += outing_scale.listen_line(press, @carriers) }
  for at in @rolls { text += "roll at {outing_time(at)}\n" }
  for (party, at) in @dues { text += "due p{party} at {outing_time(at)}\n" }
  scenario_file.parse(text)
}

// A vigil is ten seconds in one camp. Its times are at or near a whole second, so that an error of
// one slot can show in a warning.
pub data Vigil { carriers: [Carrier; 4], presses: [Press; 32] }

const vigil_scale = Scale {
  budgets: [22, 5, 100],
  drifts: [0, 40, -500_000],
  on_step: 1s,
  downtime_step: 1s,
  time_of: vigil_time,
  length_of: vigil_length,
}

fn vigil_time(beat: Beat) -> Duration {
  1s * (beat % 10) + [0s, 1us, 10ms, 970ms, 990ms, 995ms][beat / 10 % 6]
}

fn vigil_length(length: Length) -> Duration { [1us, 10ms, 30ms, 200ms, 1s, 1h][(length - 1) % 6] }

// The scenario, which ends with a line for each press.
pub fn Vigil.text(self) -> Text {
  var text = "run 10s\nrange 0\nparty camp\nat 0s 0 0\n"
  for id, carrier in @carriers { text += vigil_scale.radio_lines(id, carrier) }
  for press in @presses { text += vigil_scale.listen_line(press, @carriers) }
  text
}

pub fn Vigil.span_of(self, press: Press) -> Span { vigil_scale.span_of(press, @carriers) }
