#!/bin/sh
# Runs the built program, $PROGRAM, on long records such as loggers give.
set -eu

# Runs a short scenario from standard input. Its time sets the limit for long ones that describe the
# same run, so that the limit suits the machine.
run_short() {
  started=$(date +%s)
  "$PROGRAM" --details > expected
  echo $((3 * ($(date +%s) - started) + 15)) > limit
}

# Checks that a long scenario from standard input, which $1 describes, gives that report in time.
expect_same() {
  cat > long
  limit=$(cat limit)
  timeout "$limit" "$PROGRAM" long --details > out || { echo "$1: no report in $limit s"; exit 1; }
  cmp -s expected out || { echo "$1: the report differs"; exit 1; }
}

# Ten radios in camp for $1 days.
camp() {
  printf 'run %sd\nrange 300\nparty camp\nat 0s 0 0\n' "$1"
  seq -f 'radio r%g budget 1%%' 10
}

{ camp 90; echo 'loss 10%'; } | run_short
{ camp 90; seq 129600 | awk '{ print "loss 10% from " $1 - 1 "m to " $1 "m" }'; } |
  expect_same "a season's loss, minute by minute"
