# Reviews

## 2027-01-08, at 2b13195

### Bug: an absence can get tables that are no better than if later meetings were ignored
    seq 0 27 > players.txt
    skat plan league.json --players players.txt --rounds 12   # 126 repeats
    skat away league.json 4 --from 2 --to 2

**The right answer** is about 128 repeats. The ticket says that "the new tables should take later meetings into account", and NOTES.md that a repeat is only accepted if it evens out the turns. This round 2 gives 128 with every other card kept, keeps all the rules, and has turns that are just as even. `compare` agrees, once it's put in the file.

    [[20,19,8,2], [26,3,12,0], [23,10,21,22], [18,6,16,5], [1,11,25,13], [7,9,17,24], [15,14,27]]

**What it did:** "Replanned round 2" and "Repeated pairings: 145 (the old module had 158)". So one absence adds 19 repeats, and 17 of them buy nothing. Tables drawn at random for that round average 144.5. Of 13 other members who were tried in that round, 12 gave 124 to 126, and one had later rounds replanned. README.md lets the search miss the fewest repeats, but here it gains nothing at all.

A second case is `seq 0 21` over 10 rounds (69 repeats), and then `away league.json 7 --from 3 --to 3`. It gives 82, where random tables average 82.6. This round 3 gives 71 within the rules, with more even turns:

    [[4,1,9,15], [8,19,14,6], [5,18,21,3], [11,10,12], [17,0,13], [2,16,20]]

An independent search saved 4 or more repeats in 11 of 528 changes for 20 to 36 players over 10 or 12 rounds. Those were drawn with replacement, and 8 were in that league of 22. In a wider sample, of 12 to 30 players over 4 to 12 rounds, it was 1 of 601.

### For the owner to decide
README.md or NOTES.md allows each of these, but they could hurt.
1. **Small leagues often have to print later cards again.** With the first 12 example players over 6 rounds, Resi's absence from any one of rounds 1 to 5 replans later rounds too. Missing round 2 replans all the rest. This is the open question in NOTES.md. In 363 such changes, an independent search found no way to keep both the cards and the rules.
2. **Withdrawing an absence can leave the season worse than it was.** With `seq 0 27` over 6 rounds, `away` and then `back` for member 4 in round 1 goes from 0 repeats to 1. With `seq 0 21` over 10, the same for member 10 in rounds 2 to 3 goes from 69 to 85, and from "2 to 3" turns each to "1 to 4". Should a withdrawal bring back the earlier cards?
3. **If the first line is lost, nothing says which cards to print again.** `away … > /dev/full` exits with 101 after saving, and repeating it is refused. The only safe course is to print everything from `--from` on.
4. **A mistyped `played` is final.** After `played league.json 6`, `played league.json 1` answers "The rounds up to round 1 are played", but all six stay locked.

### What else was tried, with no bug found
- 300 random seasons of 3 to 33 players, with 1,447 accepted changes, against an independent model: refusals, seats, attendance, rules 4 to 6, both repeat counts, and that only the named rounds' cards change.
- 225 absences and withdrawals for 16 players over 5 rounds, none of which added a repeat. In 1,800 changes that were then undone, in leagues of 7 to 32, the undoing never replanned a later round where the first cards would have done.
- A newcomer's turns, for 8 of 20 rounds at the start, middle and end.
- Odd names and players' files, a league file that's cut short, empty, linked or piped in, the program's output as its input, and eight `join`s at once.
- Five leagues saved by the build at 6c6b270, which open unchanged and take an absence.
- Sizes from 5,001 players over 4 rounds to 9 over 200. No command took over 3 s.
