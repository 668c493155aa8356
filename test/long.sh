#!/bin/sh
# Runs a very long season through each command of $PROGRAM. Each needs about a second, but would
# need minutes if its time grew with the square of the rounds.
set -eu

quickly() {
  timeout 30 "$PROGRAM" "$@" > out || { echo "$1 failed, or took over 30 seconds"; exit 1; }
}

seq -f 'Player %g' 4 > players.txt
quickly plan league.json --players players.txt --rounds 40000
quickly played league.json 20000
quickly leave league.json 'Player 4' --after 30000
quickly cards league.json
quickly compare league.json

# At a single table, every pairing after the first round is a repeat.
repeats=$((29999 * 6 + 10000 * 3))
grep -Eq "^Total +$repeats +$repeats\$" out
grep -Eq '^Round 40000, 3 players +3 +3$' out

quickly away league.json 'Player 1' --from 20001 --to 29000
quickly back league.json 'Player 4' --from 35001
quickly join league.json 'Player 5' --from 30001 --to 35000
quickly attendance league.json
diff out - <<END
Player 1: 1-20000, 29001-40000
Player 2: 1-40000
Player 3: 1-40000
Player 4: 1-30000, 35001-40000
Player 5: 30001-35000
END
