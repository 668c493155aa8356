#!/bin/sh
# Plans every league of 6 to 32 players over six lengths of season with $PROGRAM, and checks that
# the search keeps its gain. Falling back on the old seating would keep every rule, and fail here.
set -eu

for players in $(seq 6 32); do
  seq -f 'Player %g' "$players" > players.txt

  # A size's six seasons are planned side by side. One that fails leaves no file to compare.
  for rounds in 3 4 6 8 10 12; do
    "$PROGRAM" plan "$players-$rounds.json" --players players.txt --rounds "$rounds" > /dev/null &
  done
  wait
done

for league in *.json; do "$PROGRAM" compare "$league"; done | awk '
  $1 == "Total" { seasons++; old += $2; accepted += $3 }
  END {
    print seasons " seasons have " accepted " repeats, and the old module " old
    exit !(seasons == 162 && old == 8315 && accepted <= 6450)
  }
'
