# Notes

## Rules that must always hold
1. Each player present has exactly one seat per round, and nobody else has one.
2. Every table has three or four players, and the sizes are those that the old module set.
3. Rounds already played never change.
4. After each round of a plan or a replan, the accepted seating's repeated pairings so far are no more than the old module's so far.
5. Turns at tables for three are never less even than in the old module's seating, going by the sum of the squares of the members' turns.
6. In a plan or a replan, nobody who stays to the end has more turns at tables for three than the most that the old module gives to anyone who stays. A member stays to the end if they have a seat in the last round.
7. No new member has the same name as another, by the rule below. Even in a league that an earlier version saved, no two names differ only in case, the spacing between words or how an accent is encoded.
8. A command that's refused or interrupted never leaves the league half changed.
9. A league that an earlier version saved still opens, with the same cards, even if it breaks rule 4 or 6. Its total of repeats is still no more than the old module's.
10. A change of attendance (`leave`, `away`, `back` or `join`) gives or takes seats only for the members named, and only in the rounds named. Nobody moves in an earlier round. Each one is a replan, so rules 4 to 6 hold for it.
11. `attendance` lists a round for a member exactly when they're on one of its cards.
12. After a change of attendance, everyone has the same table and seat in each round that the first line doesn't name.
13. The accepted repeats that are reported are those on the whole season's cards.
14. No value that's given for an option is silently dropped.
15. The round that `played` names is the last one that's locked.

## Other rules
- The old module sets as many tables for four as it can, and numbers them first.
- A round with five players, or fewer than three, can't be seated. A plan or a change of attendance that would leave one is refused, and nothing is saved.
- After a replan, "the old module's seating" is its seating for the same players, following the same earlier rounds of the accepted seating. It seats every round from there to the end, even those whose cards are kept. It isn't the season that the old module would have run alone.
- `away`, `back` and `join` reseat just the rounds from `--from` to `--to`, counting the meetings and turns in the later rounds as well as the earlier ones. They replan later rounds only if they find no such seating that keeps rules 2 and 4 to 6. They then try with the next 1, 2, 4 and so on, and the first line names all that were replanned.
- Rules 4 to 6 win over the printed cards.
- A short change, which ends before the last round or covers just one, gets a further search in the rounds that it replans. That adds no repeat and no further round, but needn't find the best seating.
- Rule 5 counts turns without regard to attendance, and wins where it clashes with the members' shares.
- Within the rules above, nobody is made to catch up on turns for rounds that they don't play: each member's turns are measured against their even share of the rounds that they do.
- The search accepts one more repeat only if that evens out the turns by more than four steps, where a step is moving one turn to a player who has two fewer, allowing for their shares. So players' turns can differ by more than one.
- Among equally good seatings, the search prefers several pairs meeting twice to one pair meeting often.
- Recording a round as played also records all those before it, and can't be undone. Recording it again succeeds, and changes nothing.
- A change of attendance records no round as played, so it can be given ahead of time. Until `played` locks them, another change can reseat the rounds before it.
- `leave` takes away all of a member's later seats, including a planned return. `back` withdraws a departure only for the rounds that it's given, and replans them, so it doesn't restore the earlier cards.
- A change is refused as a whole if it would change nothing for one of those named, or if `--from` is played, a round is past the last, or `--to` is before `--from`. A round of 0 is a wrong command line.
- Naming a member twice in `leave`, `away` or `back` is the same as naming them once.
- `join` trims each name, as in the players' file. It refuses one that's blank, has a control character, is given twice or is any member's, even one who's left.
- After `leave` or `away`, the cards with those members crossed off are taken in place of a replan if they keep rules 2, 4 and 6, and have fewer repeats in total than the replan and turns that are as even. That goes both by rule 5 and, to within less than a step, by the members' shares. They're also taken if they keep rules 2 and 4 to 6, and the search finds nothing that does. In the replanned rounds, their tables for four are then numbered first.
- Two names are the same if they differ only in case, the spacing between words, invisible characters or Unicode form, such as a ligature. Also, ’ counts as ', and spaces next to a full stop, hyphen or apostrophe don't count. That goes for Unicode's own hyphens too, but not for a dash. Weiß and Weiss are different, and so are Anna Maria and Annamaria. A name that's listed twice, or has a control character, is refused, and a line that looks blank is skipped.
- A league file is still read if two of its names differ only in invisible characters, ligatures and the like, in the kind of apostrophe, or in spaces next to those marks. `leave`, `away` and `back` then take the one that's spelled as it was typed, or else the first that looks like it on a card, or else the first.
- A league file is refused if it breaks a rule on seats, total repeats, even turns or names, as it may after an edit by hand. An edit that keeps those needn't be noticed, even if it reseats a played round. Nor is one that only breaks rule 4 or 6, since it can't be told from an earlier version's file.
- `plan` never replaces an existing file.
- In `compare`, both columns have the same rounds before the change of attendance that was entered last, and the turns leave out members who have no seat in the last round.
- The exit code is 1 for a refusal or a file that can't be used, and 2 for a wrong command line. It's 101 if the output can't be written, or 141 if its pipe is closed, and any change has been saved by then. It's 102 if memory runs out.
