// What happens in a run: who carries which radio, where they walk, and what goes wrong.
import ./movement { Route }
import ./schedule { Budget }
import ./span { Span, Timed }

// The chance that a packet is lost, in hundredths of a percent.
pub type Loss = Int where 0 <= it <= certain_loss
pub const certain_loss = 10_000

// How fast a clock runs, in parts per million. At -1,000,000 it would stand still.
pub type Drift = Int where -1_000_000 < it < 1_000_000

pub data Scenario {
  length: Duration,
  range: Size,  // in meters
  seed: Int,
  loss: Loss,
  storms: Weather,
  parties: List<Party>,
  radios: List<Setup>,  // a radio's id is its place in this list
  silence: Duration,    // how long the watch goes without hearing a radio before it's lost
  rolls: List<Duration>,
  dues: List<Due>,
}

pub data Storm { during: Span, loss: Loss }

Storm is Timed {
  fn span(self) -> Span { @during }
}

// Storms that are in order, and don't overlap.
pub type Weather = List<Storm>
  where every i in 1..it.size { it[i - 1].during.to <= it[i].during.from }

pub data Party { name: Text, route: Route }
pub data Due { party: Size, at: Duration }

pub data Setup {
  name: Text,
  party: Size,
  budget: Budget,
  drift: Drift = 0,
  switched_on: Duration? = none,  // if there's none, it's drawn from the seed
  restarts: List<Restart> = [],
  listens: List<Listen> = [],  // as the scenario gives them
}

pub data Restart { at: Duration, downtime: Duration }
pub data Listen { line: Int, during: Span }

// Where storms overlap, the one that's listed last applies.
pub fn weather(listed: [Storm]) -> Weather {
  var edges = listed.map(storm => storm.during.from) + listed.map(storm => storm.during.to)
  edges.sort()
  edges.dedup()

  // These hold places in `listed`. The next storm to begin is the last of those to come.
  var to_come = List.filled_by(listed.size, i => i).sorted_by(i => listed[i].during.from).reversed()
  var begun = Heap<Int>(), storms = List<Storm>()
  for edge in 1..edges.size {
    during = Span { from: edges[edge - 1], to: edges[edge] }
    while to_come.last() is some(next) and listed[next].during.from == during.from {
      begun.push(next, is_listed_later)
      to_come.pop()
    }

    while begun.peek() is some(top) and listed[top].during.to <= during.from {
      begun.pop(is_listed_later)
    }

    if begun.peek() is some(top) { storms.push(Storm { during, loss: listed[top].loss }) }
  }

  storms
}

fn is_listed_later(a: Int, b: Int) -> Bool { a > b }

// This is asked for every packet, so it has to be quick however many storms there are.
pub fn Scenario.loss_at(self, time: Duration) -> Loss {
  span.current(@storms, time)?.loss else @loss
}

pub fn Scenario.route_of(self, radio: Size) -> read Route { @parties[@radios[radio].party].route }

// Returns the spans before `end` in which the radio runs without a restart.
pub fn Setup.lives(self, switched_on: Duration, end: Duration) -> List<Span> {
  var lives = List<Span>(), from = switched_on
  for restart in @restarts.sorted_by(restart => restart.at) {
    to = min(restart.at, end)
    if from < to { lives.push(Span { from, to }) }
    from = max(from, restart.at + restart.downtime)
  }

  if from < end { lives.push(Span { from, to: end }) }
  lives
}

test "restarts may be out of order, overlap, or fall outside the run" {
  restarts = [(50s, 0s), (2s, 1s), (20s, 10s), (25s, 1s), (2h, 0s)].map(
    ((at, downtime)) => Restart { at, downtime }
  )
  radio = Setup { name: "ana", party: 0, budget: 100, restarts }
  expect radio.lives(5s, 1m)
    == [Span { from: 5s, to: 20s }, Span { from: 30s, to: 50s }, Span { from: 50s, to: 1m }]
}
