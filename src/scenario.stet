// What happens in a run: who carries which radio, where they walk, and what goes wrong.
import cost
import ./movement { Route, Span }
import ./schedule { Budget }

// The chance that a packet is lost, in hundredths of a percent.
pub type Loss = Int where 0 <= it <= certain_loss
pub const certain_loss = 10_000

// How fast a clock runs, in parts per million. At -1,000,000 it would stand still.
pub type Drift = Int where -1_000_000 < it < 1_000_000

pub data Scenario {
  length: Duration,
  range: Size,  // in meters
  seed: Int,
  loss: Loss,
  storms: List<Storm>,
  parties: List<Party>,
  radios: List<Setup>,  // a radio's id is its place in this list
  silence: Duration,    // how long the watch goes without hearing a radio before it's lost
  rolls: List<Duration>,
  dues: List<Due>,
}

pub data Storm { during: Span, loss: Loss }
pub data Party { name: Text, route: Route }
pub data Due { party: Size, at: Duration }

pub data Setup {
  name: Text,
  party: Size,
  budget: Budget,
  drift: Drift = 0,
  switched_on: Duration? = none,  // if there's none, it's drawn from the seed
  restarts: List<Restart> = [],
  listens: List<Listen> = [],  // as the scenario gives them
}

pub data Restart { at: Duration, downtime: Duration }
pub data Listen { line: Int, during: Span }

// Where storms overlap, the one that's listed last applies.
pub fn Scenario.loss_at(self, time: Duration) -> Loss {
  // This is asked for every packet, so it has to be quick however many storms there are.
  claim cost.steps() <= 200

  @storms.last_where(storm => storm.during.has(time))?.loss else @loss
}

pub fn Scenario.route_of(self, radio: Size) -> read Route { @parties[@radios[radio].party].route }

// Returns the spans before `end` in which the radio runs without a restart.
pub fn Setup.lives(self, switched_on: Duration, end: Duration) -> List<Span> {
  var lives = List<Span>(), from = switched_on
  for restart in @restarts.sorted_by(restart => restart.at) {
    to = min(restart.at, end)
    if from < to { lives.push(Span { from, to }) }
    from = max(from, restart.at + restart.downtime)
  }

  if from < end { lives.push(Span { from, to: end }) }
  lives
}

// Returns the spans in which a radio with these `lives` listens. They're in order, and don't
// overlap.
pub fn Setup.listening(self, lives: [Span]) -> List<Span> {
  var spans = List<Span>()
  for listen in @listens.map(given => given.during).sorted_by(span => span.from) {
    life = movement.span_at(lives, listen.from) else continue
    to = min(listen.to, life.to)
    if edit spans.last() is some(last) and listen.from < last.to {
      last.to = max(last.to, to)
    } else {
      spans.push(Span { from: listen.from, to })
    }
  }

  spans
}

test "restarts may be out of order, overlap, or fall outside the run" {
  restarts = [(50s, 0s), (2s, 1s), (20s, 10s), (25s, 1s), (2h, 0s)].map(
    ((at, downtime)) => Restart { at, downtime }
  )
  radio = Setup { name: "ana", party: 0, budget: 100, restarts }
  expect radio.lives(5s, 1m)
    == [Span { from: 5s, to: 20s }, Span { from: 30s, to: 50s }, Span { from: 50s, to: 1m }]
}

test "listening merges overlaps, ends with a life, and doesn't begin while the radio is off" {
  lives = [Span { from: 5s, to: 20s }, Span { from: 30s, to: 50s }, Span { from: 50s, to: 1m }]
  listens = [(50s, 51s), (8s, 12s), (9s, 10s), (6s, 9s), (4s, 1m), (20s, 1m), (45s, 55s)].map(
    ((from, to)) => Listen { line: 1, during: Span { from, to } }
  )
  radio = Setup { name: "ana", party: 0, budget: 100, listens }
  expect radio.listening(lives)
    == [Span { from: 6s, to: 12s }, Span { from: 45s, to: 50s }, Span { from: 50s, to: 51s }]
}
