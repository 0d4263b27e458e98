#!/bin/sh
# Runs the built program, $PROGRAM, on long records such as loggers give.
set -eu

# Runs a short scenario from standard input. Its time sets the limit for long ones that describe the
# same run, so that the limit suits the machine.
run_short() {
  started=$(date +%s)
  "$PROGRAM" --details > expected
  echo $((3 * ($(date +%s) - started) + 15)) > limit
}

# Checks that a long scenario from standard input, which $1 describes, gives that report in time.
expect_same() {
  cat > long
  limit=$(cat limit)
  timeout "$limit" "$PROGRAM" long --details > out || { echo "$1: no report in $limit s"; exit 1; }
  cmp -s expected out || { echo "$1: the report differs"; exit 1; }
}

# Ten radios in camp for $1 days.
camp() {
  printf 'run %sd\nrange 300\nparty camp\nat 0s 0 0\n' "$1"
  seq -f 'radio r%g budget 1%%' 10
}

{ camp 90; echo 'loss 10%'; } | run_short
{ camp 90; seq 129600 | awk '{ print "loss 10% from " $1 - 1 "m to " $1 "m" }'; } |
  expect_same "a season's loss, minute by minute"

# Ten days' loss in 172,800 lines of $1%. Line n, from 0, runs from second $2 to second $3.
losses() {
  awk "BEGIN { for (n = 0; n < 172800; n++) print \"loss $1% from \" ($2) \"s to \" ($3) \"s\" }"
}

{ camp 10; echo 'loss 10%'; } | run_short
{ camp 10; losses 10 '863995 - 5 * n' '864000 - 5 * n'; } | expect_same "loss in reverse"
{ camp 10; losses 10 'n * 7919 % 172800 * 5' 'n * 7919 % 172800 * 5 + 5'; } |
  expect_same "loss in no order"
{ camp 10; losses 10 '5 * n' '5 * n + 86400'; } | expect_same "loss with long overlaps"
{ camp 10; losses 10 '2 * n' '864000 - 2 * n'; } | expect_same "loss with each line inside the last"
{ camp 10; losses 90 0 '5 * n + 5'; losses 10 '5 * n' '5 * n + 5'; } |
  expect_same "loss that later lines replace"
{ camp 10; echo 'loss 10%'; losses 90 '864000 + n' '864001 + n'; } |
  expect_same "loss after the run's end"

# A day of 100 walkers, 200 m apart on a trail, with a position every $1 seconds.
walkers() {
  awk -v step="$1" 'BEGIN {
    print "run 24h\nrange 300"
    for (p = 0; p < 100; p++) {
      print "party p" p "\nradio r" p " budget 1%"
      for (t = 0; t <= 86400; t += step) print "at " t "s", 200 * p + t, 0
    }
  }'
}

walkers 86400 | run_short
walkers 1 | expect_same "walkers with a position each second"

# A day of 200 parties that start up to $2 m apart, and each pick a new speed and heading every ten
# minutes. They have a position every $1 seconds, and their loggers aren't in step.
wanderers() {
  awk -v step="$1" -v side="$2" '
    function below(n) { state = state * 16807 % 2147483647; return state % n }
    BEGIN {
      state = 1
      print "run 24h\nrange 300"
      for (p = 0; p < 200; p++) {
        print "party p" p "\nradio r" p " budget 0.3%"
        x = below(side); y = below(side)
        for (t = 0; t <= 86400; t += step) {
          print "at " t + p % 10 "s", x, y
          if (t % 600 == 0) { dx = below(3) - 1; dy = below(3) - 1 }
          x += dx * step; y += dy * step
        }
      }
    }'
}

for side in 1000 50000; do
  wanderers 600 $side | run_short
  wanderers 10 $side | expect_same "wanderers that start within $side m"
done
