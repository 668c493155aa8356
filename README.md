# New Faces at Skat Tables

`skat` seats a card league over several rounds, with few repeat opponents. The league's old C module (legacy/) sets the table sizes and keeps the best of many shuffles. Starting from that seating, the command exchanges the players who cause repeats, and shares out the turns at tables for three.

A *repeated pairing* is each time that two players share a table after their first, so a third meeting makes two repeats.

A plan or a replan is never behind the old module. After each round, it has had no more repeats so far, though a single round may have more if earlier ones saved as many. And nobody who stays to the end has more turns at tables for three than the most that the old module gives to anyone who stays.

A league that was saved before those two rules still opens, even if its seating breaks them. Its cards and its comparison stay as they are until a departure replans it.

## Running it
Build it with `stet release -o out/skat`, which needs a C compiler. Keep the folder out/ together.

    out/skat plan league.json --players example/players.txt --rounds 5
    out/skat cards league.json 1                       # prints round 1's table cards
    out/skat played league.json 2                      # locks rounds 1 and 2
    out/skat leave league.json "Sepp Maier" --after 2  # replans rounds 3 to 5
    out/skat compare league.json

The last command prints:

    Repeated pairings               Old module  Accepted
    Round 1, 16 players, played              0         0
    Round 2, 16 players, played              0         0
    Round 3, 15 players                      2         0
    Round 4, 15 players                      4         0
    Round 5, 15 players                      9         0
    Total                                   15         0

    Turns each at tables for three      0 to 2    0 to 1

The players' file is UTF-8, with a name on each line. `cards` prints every round if you name none, and `leave` takes several names. `plan` gives the same seating each time, unless you change `--seed`, or the old module's `--shuffles` (1,000 for each round).

A club's season takes a second or two at most. Memory grows with the square of the number of members: 16 MB for 1,000, and 300 MB for 5,000.

## What's proved
These hold for every league that the command makes, and are also checked whenever it reads a league file:
- Each player present has exactly one seat per round, and nobody else has one. The C's answers are checked for this on every call, and the exchanges are proved to keep it true.
- Every table has three or four players, and the same size as in the old module's seating.
- In total, the accepted seating never has more repeated pairings than the old module's, or less even turns at tables for three. This is checked on every call: both are counted afresh after each search, and the old seating is kept if it's better in either. The counts are proved to be those that you'd get pair by pair, and member by member.
- No two members have names that differ only in case, spacing or how an accent is encoded.

These hold for what each command does:
- After no round of a plan or a replan are there more repeats so far than in the old module's seating. Nobody who stays has more turns at tables for three than the most that it gives to anyone who stays. Both are checked on every call, for the search's answer and for crossed-off cards, and a seating that fails isn't taken. The check is proved to agree with counting pair by pair, and member by member. Reading a file doesn't check them.
- Each round that's planned or replanned has the table sizes that the C answered for its players, and the old seating is the C's own shuffle of them. Reading a file doesn't ask the C again, so an edit that changes the sizes in both seatings isn't noticed.
- A new league's members are just the names in the players' file, with nobody left out. No two of them differ only in invisible characters or ligatures either.
- A league is planned with the `--rounds`, `--seed` and `--shuffles` that were given, and replanned with the same ones.
- No command changes a round that's recorded as played, unlocks it or renames a member. `played` locks the rounds up to the one that it's given, and moves nobody in either seating.
- `leave` keeps the rounds up to `--after`. In the later ones, the member with each of the names has no seat, and nobody with another name gains or loses one.
- `cards` prints a card for each table of the accepted seating, in the round that was asked for or else in all. Each has its round, its table and its players' names in the order of their seats.

The proofs begin at the parsed command line and the players' file or the league as it was read, and end at the league that's handed over to be saved, or the lines that are printed. They don't say that a command succeeds.

## What's only tested
- The C module, and that it's told who has met whom.
- That the files which are used are the ones that were named.
- Splitting the players' file into lines, and which spellings count as blank or as one name (`roster.key` and `roster.reading`), which the proofs take as definitions.
- That a valid command is accepted, and the reason that's given for a refusal.
- That a league which an earlier version saved still opens, with the same cards and comparison.
- How well the search does. Leagues of 6 to 32 players over 3, 4, 6, 8, 10 and 12 rounds have to have at most 6,450 repeats in all, where the old module has 8,315. It's also tested that it spreads repeats over several pairs, that a replan is no worse than crossed-off cards that keep the rules, and that another seed gives another seating. It needn't find the fewest repeats possible, or the most even turns.
- The cards' frames, the comparison and the other messages.
- That a league reads back as it was saved, and that a crash, a failing disk or two commands at once never leave it half changed.

One test also plays generated seasons through the command, and counts the seats, repeats and turns from the printed cards.
