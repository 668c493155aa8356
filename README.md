# New Faces at Skat Tables

`skat` is a command for the organizer of a Skat league. It seats the members at tables of three or four over several rounds, so that they meet the same opponents as seldom as it can manage, and it shares out the turns at tables for three. It prints a card for each table, and replans when somebody leaves, misses a round or joins.

The league used to be seated by a C module, in legacy/, which sets the table sizes and keeps the best of many shuffles. `skat` starts from that *old module's* seating, and improves it by exchanging players.

## An organizer's evening
Build the command in this folder. That needs Stet and a C compiler, and takes under a minute, since it doesn't run the tests. If you move the command, keep the folder out/ together.

    stet build -o out/skat

List the players in a UTF-8 text file, with a name on each line, as in example/players.txt. Then plan the rounds, which saves them in a new league file, and print the table cards for round 1.

    out/skat plan league.json --players example/players.txt --rounds 5
    out/skat cards league.json 1

Leave out the number to print every round's cards. After two rounds, record them as played, so that nothing can change them. If Sepp then goes home, replan the other three without him, and print the new cards.

    out/skat played league.json 2
    out/skat leave league.json "Sepp Maier" --after 2
    out/skat cards league.json 3

At any time, you can compare your seating with the old module's.

    out/skat compare league.json

That prints this table. A *repeated pairing*, or *repeat*, is each time that two players share a table after their first, so a third meeting makes two repeats.

    Repeated pairings               Old module  Accepted
    Round 1, 16 players, played              0         0
    Round 2, 16 players, played              0         0
    Round 3, 15 players                      2         0
    Round 4, 15 players                      4         0
    Round 5, 15 players                      9         0
    Total                                   15         0

    Turns each at tables for three      0 to 2    0 to 1

The last line covers the members who *stay to the end*, which means that they have a seat in the last round. After a change, the old module starts from your own earlier rounds, so its column isn't the season that it would have run alone.

`plan` gives the same seating each time. For another, give it a different `--seed`, or change the old module's `--shuffles`, which are 1,000 for each round.

## When attendance changes
These commands go on from the evening above.

    out/skat away league.json "Resi Huber" --from 3 --to 4  # takes away her seats in rounds 3 and 4
    out/skat back league.json "Sepp Maier" --from 5         # seats him from round 5 to the end
    out/skat join league.json "Toni Eder" --from 3 --to 3   # adds a member for one round
    out/skat attendance league.json                         # lists each member's rounds

`leave`, `away`, `back` and `join` each take one or more names. `away` needs `--to`, and for `back` and `join` it's the last round unless you give it. `back` works whether the member was away, had left or hadn't yet joined. `leave` takes away all of a member's later seats, including a planned return. No option can be given twice, so absences in different rounds take a command each.

The first line that a change prints says which cards to print again, in one of these forms.

    Replanned round 3, so print those cards again.
    Replanned rounds 3 to 4, so print those cards again.
    Replanned from round 3, so print those cards again.

In every other round, everyone has the same table and seat, though a long new name may widen the frames. **The line can name rounds after `--to`,** because the seating is never allowed to fall behind the old module's. That's common with up to about 20 players, and rare with more.

`attendance` prints lines such as `Resi Huber: 1-2, 5`, or `Sepp Maier: none` for a member with no seats. They're in the order of the players' file, and then of joining.

You can type a name in upper or lower case, and with extra spaces between its words. `H. Maier` and `H.Maier` are one name, but `Anna Maria` and `Annamaria` are two. Nobody can be entered twice, and the cards keep the spelling that was entered.

## Limits to know
- A round with five players, or fewer than three, can't be seated, so a plan or a change that would leave one is refused. So is a change that would touch a played round, or do nothing for one of those named.
- `played` also locks all the rounds before the one that you give it, and can't be undone.
- A mistyped `join` stays on the list of members. `leave` takes its seats away, but `attendance` lists it for good. Put quotes around a name that has a space, or each word joins as a member.
- If a change's first line is lost, nothing else says which rounds it replanned. Print all the cards again from the change's first round on.
- The search can miss the fewest repeats or the most even turns. Withdrawing an absence doesn't bring back the earlier cards, and can leave a repeat where there was none.
- Each member's *share* of the turns at tables for three depends on the rounds that they play, so a late newcomer doesn't catch up, and widens the range that `compare` shows. Turns can be left a little uneven to save a repeat, or to keep up with the old module.
- Planning a club's season takes a second or two, and a change can take a few. Memory grows with the square of the number of members, from about 16 MB for 1,000 to 300 MB for 5,000.
- A league that an earlier version saved still opens, even if it's behind the old module in some round, gives somebody more turns or has two spellings of a name. Its cards and its comparison stay as they are until a change replans it.

## What's proved
A proof holds for every input, and the Stet compiler checks it. These proofs begin once the command line and the files have been read, and end at the league that's handed over to be saved, or the lines that are printed. They don't say that a command succeeds.

**Every league** that the command makes keeps these rules, and a league file that breaks one is refused:
- Each player present has exactly one seat per round, and nobody else has one. The C's answers are checked for this on every call, and the exchanges are proved to keep it true.
- Every table has three or four players, and the same size as in the old module's seating.
- No two members have names that differ only in case, the spacing between words or how an accent is encoded.

**Every plan and replan** is at least as good as the old module's seating:
- After each round, it has had no more repeats so far.
- Nobody who stays to the end has more turns at tables for three than the most that the old module gives to anyone who stays.
- The turns are no less even, going by the sum of their squares.

Those three are checked on every call, and a seating that fails isn't taken. The checks are proved to agree with counting pair by pair, and member by member. Reading a file checks only the season's total of repeats, and the third rule.

Nothing is proved about doing better than the old module: a replan may have more repeats than the cards that it replaces, or than it needs to.

**Each command** keeps these:
- Each round that's planned or replanned has the table sizes that the C answered for its players, and the old seating is the C's own shuffle of them. Reading a file doesn't ask the C again, so an edit that changes the sizes in both seatings isn't noticed.
- A new league's members are just the names in the players' file, with nobody left out. No two of them read the same, which also ignores invisible characters, ligatures, the kind of apostrophe, and spaces next to a full stop, hyphen or apostrophe.
- A league is planned with the `--rounds`, `--seed` and `--shuffles` that were given, and replanned with the same ones. That the seed affects the seating is only tested.
- No command changes a round that's recorded as played, unlocks it or renames a member. `played` locks the rounds up to the one that it's given, and moves nobody in either seating. Its answer names the last round that's locked, which may be a later one.
- `leave`, `away`, `back` and `join` are replans. They move nobody in an earlier round, or outside the rounds that they report as replanned. The wording of that first line is only tested, and so is that it stops at `--to` where the rules allow.
- The repeats in their second line are counted over the whole season of the league that's saved.
- After `leave` or `away`, the members who were named have no seat in those rounds, and after `back` they have one in each. Nobody gains or loses any other seat.
- `join` adds a member for each name, after the others, with a seat in just the rounds that were named. Nobody else gains or loses one. No newcomer's name reads the same as another member's.
- `attendance` has a line for each member, and finds a round for them exactly when they're at one of its tables. It puts those rounds in order, in runs that are as long as they can be. Writing the name and the runs as text is only tested.
- `cards` prints a card for each table of the accepted seating, in the round that was asked for or else in all. Each has its round, its table and its players' names in the order of their seats.

## What's only tested
Tests try the following on chosen and generated cases, but nothing proves them.
- The C module seats the players correctly, and is told who has met whom.
- A command uses the files that were named, and refuses an option that's given twice.
- The players' file is split into lines correctly, and the right spellings count as blank or as one name. The proofs take those as definitions.
- A valid command is accepted. A blank name, or a change that does nothing, is refused, and each refusal gives the right reason.
- A league that an earlier version saved still opens, with the same cards and comparison, and takes a change of attendance. If it has two spellings of a name, each finds the member that it did before.
- The later cards are kept where the rules allow. For one round of 7, 9 or 10 members, that's compared with trying every seating, but the search could miss one elsewhere.
- New tables take the later meetings and turns into account, and turns follow the members' shares.
- The search finds few repeats, and spreads them over several pairs. Over 162 seasons of 6 to 32 players, it has to leave at most 6,450, where the old module has 8,315. A replan is no worse than crossed-off cards that keep the rules and are as even.
- Another seed gives another seating. For one seed, a plan and an absence have to give the same seats as in earlier versions.
- The cards' frames, the comparison and the other messages are printed correctly.
- A league reads back as it was saved, and a crash, a failing disk or two commands at once never leave it half changed.

One test also plays generated seasons through the command, and counts the seats, repeats, turns and attendance from the printed cards. It checks that only the cards which the first line names have changed.

To check all of this yourself, run `stet prove --thorough` and then `stet test --thorough --scripts`. Together they take about ten minutes.
