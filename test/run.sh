#!/bin/sh
# Runs the built program, $PROGRAM, on crowded days and on the ends of each range.
set -eu

# Checks that the report in the file `out` has a line that matches.
expect_line() {
  grep -Eq -- "$1" out || { echo "expected a line like '$1' in:"; cat out; exit 1; }
}

# Checks that exactly that many lines of `out` match.
expect_count() {
  found=$(grep -Ec -- "$2" out || true)
  [ "$found" = "$1" ] || { echo "expected $1 lines like '$2', but found $found"; exit 1; }
}

# Checks that the ENERGY table in `out` has that many radios, and that none is over its budget.
expect_budgets_kept() {
  awk -v expected="$1" '
    $4 ~ /%$/ && $5 ~ /%$/ { radios++; if ($5 + 0 > $4 + 0) { print "over budget: " $0; bad = 1 } }
    END { if (radios != expected) { print radios " radios"; bad = 1 }; exit bad }
  ' out
}

# Ten parties of five come home an hour apart. With no loss or drift, every pair meets in time.
{
  echo "run 24h"
  echo "range 300"
  for party in 0 1 2 3 4 5 6 7 8 9; do
    echo "party p$party"
    echo "at ${party}h $((party * 1000)) 5000"
    echo "at $((party + 1))h 0 0"
    for member in 1 2 3 4 5; do echo "radio r$party$member budget 1%"; done
  done
} > crowd
"$PROGRAM" crowd > out
expect_line '^all +1225 +1225 +0 +0 +0 '
expect_budgets_kept 50

# One of them keeps the watch, with a roll every minute. Each party is due a minute after it sets out,
# so all but the first are overdue, and all come back.
{
  cat crowd
  for party in 0 1 2 3 4 5 6 7 8 9; do echo "due p$party at ${party}h1m"; done
  for minute in $(seq 1439); do echo "roll at ${minute}m"; done
} | "$PROGRAM" --watch r01 > out
expect_line '^overdue +45 +0$'
expect_count 45 ' back +in range$'
expect_count $((1440 * 49)) '^[0-9:]+ +r[0-9]+ +p[0-9] '
expect_count 49 '^24:00:00 .* here .* -$'

# They're all told to listen all day, so each spends its whole budget, and no more.
{
  cat crowd
  awk '$1 == "radio" { print "listen " $2 " at 1m for 100y" }' crowd
} | "$PROGRAM" > out
expect_line '^all +1225 +1225 +0 +0 +0 '
expect_line '^listening +[1-9]'
expect_count 50 ' 1\.00% +1\.000% '

# Sixty radios on small budgets share a camp for a day, with the worst drift that's allowed for, and
# each restarts once. They ask for more than they can pay for, of both kinds of appointment.
{
  printf 'run 24h\nrange 300\nloss 10%%\nparty camp\nat 0s 0 0\n'
  for id in $(seq 60); do
    echo "radio r$id budget 0.$((id % 3 + 1))% drift $((id % 2 * 100 - 50))"
    echo "restart r$id at $((id * 20))m"
  done
} > thrifty
"$PROGRAM" thrifty > out
expect_line '^missed: over budget +[1-9][0-9]* +[1-9][0-9]*$'
expect_line '^missed: clock drift +0 +0$'
expect_line '^missed: out of range +0 +0$'
expect_budgets_kept 60

# Another process gives the same report, to the byte.
"$PROGRAM" thrifty | cmp - out

# Two hundred radios in one camp all find each other, although each packet introduces up to 199.
{
  printf 'run 10m\nrange 300\nparty camp\nat 0s 0 0\n'
  for id in $(seq 200); do echo "radio r$id budget 1%"; done
} | "$PROGRAM" > out
expect_line '^within camp +19900 +19900 +0 +0 +0 '
expect_budgets_kept 200

# The longest run, the widest budgets and drifts, and the farthest places.
cat > extremes <<'END'
run 100y
range 300
party camp
  radio thrifty budget 0.01% drift -999999 on 0s
  radio eager budget 100% drift 999999 on 99y364d23h
  radio steady budget 0.01% on 99y
  at 0s -9223372036854775808 9223372036854775807
party far
  radio late budget 0.01% drift 999999 on 99y
  at 0s 9223372036854775807 0
  at 100y 0 0
END
"$PROGRAM" extremes > out
expect_budgets_kept 4

# The longest listening, on each of those clocks.
{
  cat extremes
  awk '$1 == "radio" { print "listen " $2 " at " $NF " for 100y" }' extremes
} | "$PROGRAM" > out
expect_line '^eager .* 100\.000% '
expect_count 3 ' 0\.01% +0\.010% '

# The longest silence doesn't pass on any of their clocks, so nobody is lost or judged.
printf 'silence 100y\ndue far at 0s\n' >> extremes
for radio in thrifty eager steady late; do
  "$PROGRAM" extremes --watch "$radio" > out
  expect_count 2 '^(lost|overdue) +0 +0$'
  expect_count 3 '^876000:00:00 '
done

code=0
echo "walk" | "$PROGRAM" > out 2>&1 || code=$?
[ "$code" = 1 ] || { echo "expected exit code 1, but got $code"; exit 1; }
expect_line '^radios: line 1: '
