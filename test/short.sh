#!/bin/sh
# Makes short changes to freshly planned leagues with $PROGRAM, and checks that they leave neither
# needless repeats nor needlessly uneven turns.
set -eu

plan() {
  seq 0 $(($1 - 1)) > players.txt
  rm -f planned.json
  "$PROGRAM" plan planned.json --players players.txt --rounds "$2" > /dev/null
}

# Makes a change to league.json, which has to replan just these rounds and leave at most this many
# repeats. It should take under five seconds, and gets ten of processor time, since the machine may
# be slow and other scripts run beside this one.
expect_change() {
  rounds=$1 most=$2 command=$3
  shift 3
  (ulimit -t 10 && exec "$PROGRAM" "$command" league.json "$@") > out
  grep -q "^Replanned $rounds," out && [ "$(awk 'NR == 2 { print $3 }' out)" -le "$most" ] ||
    { echo "$command $*: expected $rounds and at most $most repeats, but got: $(cat out)"; exit 1; }
}

expect_turns_within() {
  "$PROGRAM" compare league.json | tail -n 1 > out
  awk -v gap="$1" '{ exit $(NF - 1) == "to" && $NF - $(NF - 2) > gap }' out ||
    { echo "expected turns within $1 of each other, but got: $(cat out)"; exit 1; }
}

plan 28 12
cp planned.json league.json
expect_change 'round 2' 130 away 4 --from 2 --to 2
expect_turns_within 1

plan 22 10
cp planned.json league.json
expect_change 'round 3' 73 away 7 --from 3 --to 3
expect_turns_within 3

plan 28 6
for round in 1 5; do
  for member in $(seq 0 27); do
    cp planned.json league.json
    expect_change "round $round" 0 away "$member" --from "$round" --to "$round"
    expect_change "round $round" 0 back "$member" --from "$round" --to "$round"
  done
done

plan 17 20
for from in $(seq 17); do
  cp planned.json league.json
  expect_change "rounds $from to $((from + 2))" 284 join 17 --from "$from" --to $((from + 2))
  expect_turns_within 3
done

plan 21 20
cp planned.json league.json
expect_change 'rounds 1 to 3' 330 join 21 --from 1 --to 2
expect_turns_within 3
