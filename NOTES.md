# Notes

## Open questions
- **What should happen with five players?** They can't all sit at tables of three or four, and nor can fewer than three. A plan or a departure that leaves a round with such a number is refused, and nothing is saved.
- **What is "the old one" after a departure?** Here it's the old module's seating for the same players, following the same kept rounds. It can't be the plan from before the departure, since fewer players may have to meet more often.

## Rules that must always hold
1. Each player present has exactly one seat per round, and nobody else has one.
2. Every table has three or four players, and the sizes are those that the old module set.
3. Rounds already played never change.
4. The accepted seating never has more repeated pairings than the old module's.
5. A command that's refused or interrupted never leaves the league half changed.

## Other rules
- A repeated pairing is each time that two players share a table after their first, so a third meeting makes two repeats.
