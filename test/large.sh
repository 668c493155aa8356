#!/bin/sh
# Runs a year of weekly rounds for a thousand players through each command of $PROGRAM.
set -eu

seq -f 'Player %g' 1001 > players.txt
"$PROGRAM" plan league.json --players players.txt --rounds 52
"$PROGRAM" played league.json 20
"$PROGRAM" leave league.json 'Player 500' 'Player 501' --after 20
"$PROGRAM" cards league.json 31 > printed
"$PROGRAM" away league.json 'Player 1' --from 21 --to 30
"$PROGRAM" back league.json 'Player 500' --from 41
"$PROGRAM" join league.json 'Player 1002' --from 25 --to 29
"$PROGRAM" cards league.json 31 | diff printed -

"$PROGRAM" attendance league.json | grep -v ': 1-52$' > attendance
diff attendance - <<END
Player 1: 1-20, 31-52
Player 500: 1-20, 41-52
Player 501: 1-20
Player 1002: 25-29
END

"$PROGRAM" compare league.json > comparison
grep -Eq '^Total +[1-9][0-9]+ +0$' comparison
grep -Eq '^Turns each .* 0 to 1$' comparison

# This counts seats and repeats from the printed cards alone, without the program's own counting.
"$PROGRAM" cards league.json > cards
counts=$(awk '
  $2 == "Round" { round = $3; size = 0 }
  $2 == "Seat" {
    seats++
    if (seated[round, $5]++) doubled++
    for (other = 0; other < size; other++) {
      if (met[$5, table[other]]++) repeats++
      met[table[other], $5]++
    }
    table[size++] = $5
  }
  END { print seats, doubled + 0, repeats + 0 }
' cards)
[ "$counts" = "$((20 * 1001 + 32 * 999 - 10 + 12 + 5)) 0 0" ]
