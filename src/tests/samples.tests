// Scenarios that the tests of several topics share.

pub const base_camp: [u8] = embed "../../scenarios/base-camp.txt"

// Ana and Ben have the primes 11 and 13. Ben's slot 11 is Ana's slot 13, so they meet 0.1 s after
// he's switched on. Cat is switched off again before she first wakes, and Dev is switched on too
// late to wake at all.
pub const small_camp = """
  run 10s
  range 50
  party camp
    radio ana budget 22% on 0s
    radio ben budget 22% on 20ms
    at 0s 0 0
  party ridge
    radio cat budget 1% on 1s
    radio dev budget 1% on 9s
    at 0s 30 40
  restart cat at 3s for 1h
  """

pub const small_summary = """
  DISCOVERY
  parties       encounters  found  missed  waiting  over bound  median    90%  longest
  within camp            1      1       0        0           0   0.10s  0.10s    0.10s
  camp - ridge           4      0       2        2           0       -      -        -
  all                    5      1       2        2           0   0.10s  0.10s    0.10s

  FOUND BY
  means         encounters
  primes                 1
  introduction           0
  check-in               0
  chance                 0

  APPOINTMENTS
  outcome                   introductions  check-ins
  kept                                  0          0
  missed: out of range                  0          0
  missed: packet lost                   0          0
  missed: off or restarted              0          0
  missed: clock drift                   0          0
  missed: over budget                   0          0

  ENERGY
  radio  party   primes  budget    awake  prime slots  extra slots  joules
  ana    camp     11,13  22.00%  16.000%          160            0   0.096
  ben    camp     11,13  22.00%  16.032%          160            0   0.096
  cat    ridge  251,257   1.00%   0.000%            0            0   0.000
  dev    ridge  251,257   1.00%   0.000%            0            0   0.000

  """

pub const small_details = """

  ENCOUNTERS
  radio  radio  outcome     from       to  delay   bound
  ana    ben    primes   0:00:00  0:00:10  0.10s   1.43s
  ana    cat    missed   0:00:01  0:00:03      -  27.61s
  ben    cat    missed   0:00:01  0:00:03      -  27.61s
  ana    dev    waiting  0:00:09  0:00:10      -  27.61s
  ben    dev    waiting  0:00:09  0:00:10      -  27.61s

  NEIGHBORS
  radio  heard directly  only introduced
  ana    ben             -
  ben    ana             -
  cat    (switched off)
  dev    -               -

  """

pub const lone_cook = "run 1h\nrange 300\nparty camp\n  radio cook budget 1%\n  at 0s 0 0\n"

// Ana and Cat are each in range of Ben, and out of range of each other.
pub const chain = """
  run 1h
  range 100
  party west
    radio ana budget 2%
    at 0s -90 0
  party middle
    radio ben budget 2%
    at 0s 0 0
  party east
    radio cat budget 2%
    at 0s 90 0
  """

// The mast introduces Ben to Ana, who wakes for him at 10.03 s. That's also when Cat first wakes.
pub const mast_camp = """
  run 11s
  range 0
  party camp
    at 0s 0 0
    radio ana budget 10% on 8s
    radio ben budget 1% on 0s
    radio cat budget 1% on 7.53s
    radio mast budget 100% on 0s
  """
