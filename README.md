# New Faces at Skat Tables

`skat` seats a card league over several rounds, with few repeat opponents. The league's old C module (legacy/) sets the table sizes and keeps the best of many shuffles. Starting from that seating, the command exchanges the players who cause repeats, and shares out the turns at tables for three.

A *repeated pairing* is each time that two players share a table after their first, so a third meeting makes two repeats.

## Running it
Build it with `stet release -o out/skat`, which needs a C compiler. Keep the folder out/ together.

    out/skat plan league.json --players example/players.txt --rounds 5
    out/skat cards league.json 1                       # prints round 1's table cards
    out/skat played league.json 2                      # locks rounds 1 and 2
    out/skat leave league.json "Sepp Maier" --after 2  # replans rounds 3 to 5
    out/skat compare league.json

The last command prints:

    Repeated pairings               Old module  Accepted
    Round 1, 16 players, played              0         0
    Round 2, 16 players, played              0         0
    Round 3, 15 players                      3         0
    Round 4, 15 players                      4         0
    Round 5, 15 players                     10         0
    Total                                   17         0

    Turns each at tables for three      0 to 2    0 to 1

The players' file is UTF-8, with a name on each line. `cards` prints every round if you name none, and `leave` takes several names. `plan` gives the same seating each time, unless you change `--seed`, or the old module's `--shuffles` (1,000 for each round).

A club's season takes a second or two at most. Memory grows with the square of the number of members: 16 MB for 1,000, and 300 MB for 5,000.

## What's proved
These hold for every league that the command makes, and the first three are also checked whenever it reads a league file:
- Each player present has exactly one seat per round, and nobody else has one. The C's answers are checked for this on every call, and the exchanges are proved to keep it true.
- Every table has three or four players, and the same size as in the old module's seating.
- In total, the accepted seating never has more repeated pairings than the old module's. Both are counted after each search, and the old one is kept if it's better.
- No command changes a round that's recorded as played, or unlocks it.
- A departure leaves the earlier rounds alone. In the later ones the leavers have no seat, and nobody else gains or loses one. Finding the leavers by their names is only tested.

## What's only tested
- The C module, and reading the names.
- The few lines that count a player's seats and gather each table's pairings, which the proofs take as definitions.
- How well the search does. It needn't find the fewest repeats possible, or the most even turns.
- The text of the cards and the comparison.
- That a league reads back as it was saved, and that a crash, a failing disk or two commands at once never leave it half changed.
