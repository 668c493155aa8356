#!/bin/sh
# Plans 14 players for 20 rounds with $PROGRAM, and lets one more join for the first 8 or the last 8.
# Over ten seeds, the newcomer has to average at most 2.5 turns at tables for three in each case.
set -eu

seq -f 'Player %g' 14 > players.txt
for seed in $(seq 10); do
  "$PROGRAM" plan "first-$seed.json" --players players.txt --rounds 20 --seed "$seed" > /dev/null
  cp "first-$seed.json" "last-$seed.json"
  "$PROGRAM" join "first-$seed.json" Toni --from 1 --to 8 > /dev/null
  "$PROGRAM" join "last-$seed.json" Toni --from 13 > /dev/null
done

for part in first last; do
  for league in "$part"-*.json; do "$PROGRAM" cards "$league"; done | awk -v part="$part" '
    $2 == "Seat" { size++; if ($4 == "Toni") is_here = 1 }
    NF == 0 { seats += is_here; turns += is_here && size == 3; size = is_here = 0 }
    END {
      print "in the " part " 8 rounds, the newcomer has " turns " turns in " seats " seats"
      exit !(seats == 80 && turns <= 25)
    }
  '
done
