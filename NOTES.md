# Notes

## Rules that must always hold
1. Each player present has exactly one seat per round, and nobody else has one.
2. Every table has three or four players, and the sizes are those that the old module set.
3. Rounds already played never change, and the round that `played` names is the last one that's locked.
4. After each round of a plan or a replan, the repeated pairings so far are no more than the old module's so far.
5. Turns at tables for three are never less even than in the old module's seating, going by the sum of the squares of the members' turns, whatever their attendance.
6. In a plan or a replan, nobody who stays to the end has more turns at tables for three than the most that the old module gives to anyone who stays.
7. A change of attendance (`leave`, `away`, `back` or `join`) is a replan. It gives or takes seats only for the members and the rounds named. Everyone keeps their table and seat in each round that its first line doesn't name, and that line never names an earlier round.
8. No new member has the same name as another. Two names are the same if they differ only in case, the spacing between words, invisible characters, Unicode form (such as a ligature), ’ for ', or spaces next to a full stop, hyphen or apostrophe. That includes Unicode's own hyphens, but not a dash. Weiß and Weiss are different.
9. A league that an earlier version saved still opens, with the same cards, even if it breaks rule 4, 6 or 8. Any file is refused if it breaks rule 1 or 5, has table sizes other than its old seating's or more repeats in total, or has two names that differ only in case, the spacing between words or how an accent is encoded. An edit by hand that does none of that needn't be noticed, even if it reseats a played round.
10. What's reported agrees with the cards. `attendance` lists a round for a member exactly when they're on one of its cards, and the accepted repeats are those of the whole season.
11. A command that's refused or interrupted never leaves the league half changed.
12. No value that's given for an option is silently dropped.

## Other rules
### Seating
- The old module sets as many tables for four as it can, and numbers them first. After a change, it seats every round from the change's first to the end, even those whose cards are kept. So in `compare`, both columns have the same rounds before the change that was entered last.
- A member's share is the sum, over the rounds that they play, of each round's turns at tables for three split evenly among its players. Rules 5 and 6 win where they clash with the shares, so a newcomer who gets many turns from the old module may have to keep more than their share.
- The search accepts one more repeat only if that evens out the turns by more than four steps. A step is moving one turn to a player who has two fewer, allowing for their shares.
- Among equally good seatings, the search prefers several pairs meeting twice to one pair meeting often.
- `away`, `back` and `join` reseat just the rounds from `--from` to `--to`, around the meetings and turns in all the others. If they find no such seating that keeps rules 2 and 4 to 6, they try with the next 1, 2, 4 and so on of the later rounds as well.
- A short change, which ends before the last round or covers just one, gets a further search in the rounds that it replans. That adds no repeat and no further round.
- After `leave` or `away`, the cards with those members crossed off are taken in place of a replan if they keep rules 2 and 4 to 6, and either the search finds nothing that does, or they have fewer repeats and turns that are as even. That goes both by rule 5's measure and, to within less than a step, by the members' shares. In the replanned rounds, their tables for four are then numbered first.

### Commands
- `plan` never replaces an existing file.
- Recording a round as played again succeeds, and changes nothing.
- A change of attendance records no round as played, so it can be given ahead of time. Until `played` locks them, another change can reseat the rounds before it.
- `back` withdraws a departure only for the rounds that it's given.
- A change is refused if a round is past the last, or `--to` is before `--from`.
- A new name is trimmed, and is refused if it has a control character, is given twice or is any member's, even one who's left. A line of the players' file that looks blank is skipped, but `join` refuses such a name.
- Naming a member twice in `leave`, `away` or `back` is the same as naming them once. If an older league has several spellings of the name, they take the one that's spelled as it was typed, or else the first that looks like it on a card, or else the first.
- The exit code is 1 for a refusal or a file that can't be used. It's 2 for a wrong command line, which includes a round of 0 and an option that's given twice, even with the same value. It's 101 if the output can't be written, or 141 if its pipe is closed, and any change has been saved by then. It's 102 if memory runs out.
