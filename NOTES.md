# Notes

## Open questions
- **What is "the old one" after a departure?** Here it's the old module's seating for the same players, following the same kept rounds of the accepted seating. It can't be the plan from before the departure, since fewer players may have to meet more often. Nor is it the season that the old module would have run alone, which can have fewer repeats: if the second and third of those 16 leave after round 4, it has 55, while `compare` shows 61 for both. Played rounds can't change, so that could be shown in a third column, but not always beaten.
- **What should happen with five players?** They can't all sit at tables of three or four, and nor can fewer than three. A plan or a departure that leaves a round with such a number is refused, and nothing is saved. The alternative is for someone to sit out, which breaks the rule on seats.
- **Should `leave --after 3` record rounds 1 to 3 as played?** Here it doesn't, so that a departure can be given ahead of time. But if the organizer forgets `played`, a later `leave --after 1` reseats rounds 2 and 3 though they've been played.
- **Should a departure be reversible?** Here it can be moved earlier, but not later or withdrawn, and nobody can join. So the wrong name, or too low an `--after`, can only be undone from a copy of the file.
- **Should an edit by hand be noticed if it keeps the rules on seats, repeats, turns and names?** Here it isn't, even if it reseats a played round or changes the table sizes in both seatings. A checksum would notice it, but would also rule out mending a name by hand.

## Rules that must always hold
1. Each player present has exactly one seat per round, and nobody else has one.
2. Every table has three or four players, and the sizes are those that the old module set.
3. Rounds already played never change.
4. After each round of a plan or a replan, the accepted seating's repeated pairings so far are no more than the old module's so far.
5. Turns at tables for three are never less even than in the old module's seating, going by the sum of the squares of the members' turns.
6. In a plan or a replan, nobody who stays to the end has more turns at tables for three than the most that the old module gives to anyone who stays.
7. No two members have the same name.
8. A command that's refused or interrupted never leaves the league half changed.

## Other rules
- The old module sets as many tables for four as it can, and numbers them first.
- Within the rules above, the search accepts one more repeat only if that evens out the turns by more than four steps, where a step is moving one turn to a player who has two fewer. So players' turns can differ by more than one.
- Among equally good seatings, the search prefers several pairs meeting twice to one pair meeting often.
- Recording a round as played also records all those before it, and can't be undone.
- A replan is never beaten by crossing the leavers off the cards. If that gives the old module's table sizes, fewer repeats and turns that are as even, it's taken instead, with the tables for four numbered first.
- Two names are the same if they differ only in case, spacing, invisible characters or Unicode form, such as a ligature. Weiß and Weiss are different. A name that's listed twice, or has a control character, is refused, and a line that looks blank is skipped.
- A league file is still read if two of its names differ only in invisible characters, ligatures and the like. `leave` then takes the one that's spelled as it was typed, or else the first.
- A league file is refused if it breaks a rule on seats, repeats, turns or names, as it may after an edit by hand.
- `plan` never replaces an existing file.
- In `compare`, both columns have the same rounds up to the departure that was entered last, and the turns leave out members who depart.
- The exit code is 1 for a refusal or a file that can't be used, and 2 for a wrong command line. It's 101 if the output can't be written, or 141 if its pipe is closed, and any change has been saved by then. It's 102 if memory runs out.
