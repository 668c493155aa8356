# Reviews

## 2027-01-08, at 2b13195

### Bug: an absence can get tables that are no better than if later meetings were ignored
    seq 0 27 > players.txt
    skat plan league.json --players players.txt --rounds 12   # 126 repeats
    skat away league.json 4 --from 2 --to 2

**The right answer** is about 128 repeats. The ticket says that "the new tables should take later meetings into account", and NOTES.md that a repeat is only accepted if it evens out the turns. This round 2 gives 128 with every other card kept, keeps all the rules, and has turns that are just as even. `compare` agrees, once it's put in the file.

    [[20,19,8,2], [26,3,12,0], [23,10,21,22], [18,6,16,5], [1,11,25,13], [7,9,17,24], [15,14,27]]

**What it did:** "Replanned round 2" and "Repeated pairings: 145 (the old module had 158)". So one absence adds 19 repeats, and 17 of them buy nothing. Tables drawn at random for that round average 144.5. Of 13 other members who were tried in that round, 12 gave 124 to 126, and one had later rounds replanned. README.md lets the search miss the fewest repeats, but here it gains nothing at all.

A second case is `seq 0 21` over 10 rounds (69 repeats), and then `away league.json 7 --from 3 --to 3`. It gives 82, where random tables average 82.6. This round 3 gives 71 within the rules, with more even turns:

    [[4,1,9,15], [8,19,14,6], [5,18,21,3], [11,10,12], [17,0,13], [2,16,20]]

An independent search saved 4 or more repeats in 11 of 528 changes for 20 to 36 players over 10 or 12 rounds. Those were drawn with replacement, and 8 were in that league of 22. In a wider sample, of 12 to 30 players over 4 to 12 rounds, it was 1 of 601.

### For the owner to decide
README.md or NOTES.md allows each of these, but they could hurt.
1. **Small leagues often have to print later cards again.** With the first 12 example players over 6 rounds, Resi's absence from any one of rounds 1 to 5 replans later rounds too. Missing round 2 replans all the rest. This is the open question in NOTES.md. In 363 such changes, an independent search found no way to keep both the cards and the rules.
2. **Withdrawing an absence can leave the season worse than it was.** With `seq 0 27` over 6 rounds, `away` and then `back` for member 4 in round 1 goes from 0 repeats to 1. With `seq 0 21` over 10, the same for member 10 in rounds 2 to 3 goes from 69 to 85, and from "2 to 3" turns each to "1 to 4". Should a withdrawal bring back the earlier cards?
3. **If the first line is lost, nothing says which cards to print again.** `away … > /dev/full` exits with 101 after saving, and repeating it is refused. The only safe course is to print everything from `--from` on.
4. **A mistyped `played` is final.** After `played league.json 6`, `played league.json 1` answers "The rounds up to round 1 are played", but all six stay locked.

### What else was tried, with no bug found
- 300 random seasons of 3 to 33 players, with 1,447 accepted changes, against an independent model: refusals, seats, attendance, rules 4 to 6, both repeat counts, and that only the named rounds' cards change.
- 225 absences and withdrawals for 16 players over 5 rounds, none of which added a repeat. In 1,800 changes that were then undone, in leagues of 7 to 32, the undoing never replanned a later round where the first cards would have done.
- A newcomer's turns, for 8 of 20 rounds at the start, middle and end.
- Odd names and players' files, a league file that's cut short, empty, linked or piped in, the program's output as its input, and eight `join`s at once.
- Five leagues saved by the build at 6c6b270, which open unchanged and take an absence.
- Sizes from 5,001 players over 4 rounds to 9 over 200. No command took over 3 s.

## 2027-01-08, second review, at 34a6349

**No new bug was found.** The one above is still there: it gives 145, and a separate search also reached 128.

### For the owner to decide
An owner could fairly accept each of these, but they could hurt.
1. **A change can leave the turns much less even than they need be.** Plan `seq 0 16` for 20 rounds, and run `join league.json 17 --from 3 --to 5`. Each regular's share is 10 turns. Members 3 and 10 have 10 in the kept rounds and get 2 more, while 4, 7 and 16 have 8 and get none. These rounds 3 to 5 are nine steps more even, with the same 284 repeats, and keep all the rules:

       [[12,8,14,6], [1,17,3,10], [5,16,7,2], [13,9,0], [4,15,11]]
       [[6,1,7,0], [12,2,5,10], [9,8,15,17], [14,11,3], [16,4,13]]
       [[11,2,17,0], [13,14,15,10], [3,4,12,7], [8,5,1], [16,9,6]]

   With `seq 0 20` over 20 rounds, `join league.json 21 --from 1 --to 2` gives "6 to 11" turns each, where "7 to 9" costs no repeat. README.md lets the search miss the most even turns, and it's rare: 5 of 1,461 changes were found to be four or more steps off, all in seasons of 12 rounds or more. Whoever fixes the bug above should try these too.
2. **Missing the last evening takes a member out of rule 6, and out of `compare`.** Plan `seq 0 17` for 6 rounds, and run `away league.json 10 --from 6 --to 6` and then `leave league.json 17 --after 0`. Member 10 sits at a table for three in all five of their rounds, where their share is 2.6 and the old module gives nobody more than 4. `compare` shows "2 to 3". That follows the definition of staying to the end, and happened in 1 of 352 tries. Should the rule cover such a member?
3. **Two absences in one command are read as one, without a warning.** `away league.json 3 --from 2 --to 2 7 --from 4 --to 4` takes both members out of round 4, and leaves member 3 in round 2. The last value of an option wins, as in many tools. Should a repeated option be refused?
4. **A name can be entered twice with a space left out.** NOTES.md says that names are the same if they differ only in spacing, but `H. Maier` and `H.Maier` are two members, in the players' file and in `join`. The file also takes `Huber-Maier` beside `Huber - Maier`, and `D'Angelo` beside `D’Angelo`.
5. **A mistyped `join` can't be wholly undone.** Without quotes, `join league.json Toni Eder --from 3` adds two members, and its output names neither. `leave` takes their seats away, but `attendance` lists both for good.

### What else was tried, with no bug found
- "The rest is unchanged", against the build from before the ticket (4e24977), with various seeds and shuffles. 150 plans and 612 changes that run to the last round gave identical files, 193 refusals were the same, and 95 shorter changes had the same old seating.
- The ticket's own season, 28 players over 6 rounds with one to four away each evening, 200 times. No later round was replanned, and it ended on at most 3 repeats. Another 200 such seasons had 20 to 100 players.
- 16 players over 5 rounds with 120 seeds, other `--shuffles` and the earlier rounds played. None of 1,200 absences and withdrawals added a repeat or replanned a later round.
- 1,959 changes, one after another, of up to six names each, in leagues of 14 to 80. All kept rules 4 to 6.
- 1,019 uses of `join` and `away` over up to 20 rounds. In the 100 that replanned later rounds, an independent search found no way to keep those cards.
- A newcomer's turns in 304 cases, for 6 to 30 players. Only one was two or more above their share, and the old module gave as many.
- Twelve kinds of edit by hand, options before the file, odd paths, UTF-16 and Latin-1 input, and starting the program through a link or the PATH.
- SIGINT, SIGTERM and SIGKILL during a replan, a save that's cut short, and replacing the file during a change. The league was whole each time.
- Weekly seasons of up to 201 players over 52 rounds, where no command took over 10 s, and 16 players over 20,000 rounds (12 s).
