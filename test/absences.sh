#!/bin/sh
# Plans 22 players for 10 rounds with $PROGRAM, and tries each member's absence from each of rounds
# 1 to 4. None may have four repeats more than it needs.
set -eu

seq 0 21 > players.txt
"$PROGRAM" plan planned.json --players players.txt --rounds 10 > /dev/null
for member in $(seq 0 21); do
  for round in 1 2 3 4; do
    cp planned.json "$round.json"
    "$PROGRAM" away "$round.json" "$member" --from "$round" --to "$round" > "$round-$member.out" &
  done
  wait
done

# These are the fewest repeats that a separate search found, within the rules. It reseated the rounds
# that the command replans, which include the next one in 24 cases. There's a row for each round, and
# a column for each member.
awk '
  {
    for (member = 0; member < NF; member++) {
      file = NR "-" member ".out"
      notice = counts = ""
      getline notice < file
      getline counts < file
      close(file)
      split(counts, words)
      wider += is_wider = notice ~ "^Replanned rounds " NR " to " NR + 1 ","
      is_short = is_wider || notice ~ "^Replanned round " NR ","
      if (is_short && words[3] < $(member + 1) + 4) passed++
      else print member " in round " NR " could have " $(member + 1) ": " notice " " counts
    }
  }
  END {
    print passed " of 88 absences pass, and " wider " replan the next round too"
    exit !(passed == 88 && wider <= 24)
  }
' <<END
73 77 68 70 70 70 70 69 71 71 71 68 69 70 67 69 70 70 71 76 72 70
71 72 72 80 71 73 74 77 74 68 70 75 73 77 78 75 78 74 74 77 72 74
74 70 71 80 82 78 71 71 73 71 74 72 72 70 72 70 71 75 81 74 75 72
70 71 71 71 70 69 74 73 69 70 68 69 77 75 79 72 73 69 70 69 68 75
END
