# New Faces at Skat Tables

`skat` seats a card league over several rounds, with few repeat opponents. The league's old C module (legacy/) sets the table sizes and keeps the best of many shuffles. Starting from that seating, the command exchanges the players who cause repeats, and shares out the turns at tables for three.

A *repeated pairing* is each time that two players share a table after their first, so a third meeting makes two repeats.

A plan or a replan is never behind the old module. After each round, it has had no more repeats so far, though a single round may have more if earlier ones saved as many. And nobody who stays to the end has more turns at tables for three than the most that the old module gives to anyone who stays. A member *stays to the end* if they have a seat in the last round.

A league that was saved before those two rules still opens, even if its seating breaks them. Its cards and its comparison stay as they are until a change of attendance replans it.

## Running it
Build it with `stet release -o out/skat`, which needs a C compiler. Keep the folder out/ together.

    out/skat plan league.json --players example/players.txt --rounds 5
    out/skat cards league.json 1                       # prints round 1's table cards
    out/skat played league.json 2                      # locks rounds 1 and 2
    out/skat leave league.json "Sepp Maier" --after 2  # replans rounds 3 to 5
    out/skat compare league.json

The last command prints:

    Repeated pairings               Old module  Accepted
    Round 1, 16 players, played              0         0
    Round 2, 16 players, played              0         0
    Round 3, 15 players                      2         0
    Round 4, 15 players                      4         0
    Round 5, 15 players                      9         0
    Total                                   15         0

    Turns each at tables for three      0 to 2    0 to 1

The players' file is UTF-8, with a name on each line. `cards` prints every round if you name none, and `leave` takes several names. `plan` gives the same seating each time, unless you change `--seed`, or the old module's `--shuffles` (1,000 for each round). In any command, an option that's given twice is a wrong command line, even with the same value. So absences in different rounds take a command each.

Nobody can be entered twice, and `leave`, `away` and `back` find a member by any spelling of their name. Case and extra spaces between words make no difference, ’ counts as ', and spaces next to a full stop, hyphen or apostrophe don't count. So `H. Maier` and `H.Maier` are one name. **Any other space does count,** so `Anna Maria` and `Annamaria` are two members. Cards keep the spelling that was entered. An older league with two spellings of a name still opens, and each spelling finds its own member.

Planning a club's season takes a second or two, and a change of attendance can take a few. Memory grows with the square of the number of members: 16 MB for 1,000, and 300 MB for 5,000.

## Changes of attendance
    out/skat away league.json "Resi Huber" --from 3 --to 4  # takes away her seats in rounds 3 and 4
    out/skat back league.json "Sepp Maier" --from 5         # seats him from round 5 to the end
    out/skat join league.json "Toni Eder" --from 3 --to 3   # adds a member for one round
    out/skat attendance league.json                         # lists each member's rounds

`away`, `back` and `join` take one or more names. Each reseats the rounds from `--from` to `--to`, around the meetings and turns in all the others. `away` needs `--to`, and for the other two it's the last round unless it's given. `back` works whether the member was away, had left or hadn't yet joined. `leave` takes away all of a member's later seats, including a planned return.

The first line says which cards to print again. In every other round, everyone has the same table and seat, though a long new name may widen the frames.

    Replanned round 3, so print those cards again.
    Replanned rounds 3 to 4, so print those cards again.
    Replanned from round 3, so print those cards again.

**That line can name rounds after `--to`.** The old module still seats every round from `--from` to the end, and the seating is never allowed to be behind it. If the command finds no way to keep both that rule and the later cards, it tries with the next 1, 2, 4 and so on of the later rounds, which takes a search each. In trials, that happened in about half of the changes for 7 to 13 players, and as often for up to 20 over 12 rounds. It was rare with 23 or more over up to 12 rounds, and never happened with 28 over 6.

A *short* change is one that ends before the last round, or covers just one. The rules leave it few seatings to choose from, so it gets a further search for fewer repeats and more even turns, which adds about a second. It can still miss the best seating. With 36 players over 8 rounds, for instance, withdrawing an absence sometimes leaves one repeat where there was none.

A change is refused if it would touch a played round, leave a round with five players or fewer than three, or change nothing for one of those named.

`attendance` prints lines such as `Resi Huber: 1-2, 5`, or `Sepp Maier: none`, in the order of the players' file and then of joining.

## How turns are shared
Each round's turns at tables for three are split evenly among those who play that round, and a member's *share* is the sum over their own rounds. The search brings everyone's turns close to their share, so nobody catches up on rounds that they don't play. It can only move the turns in the rounds that it replans. If 14 play 20 rounds and one more joins for 8 of them, the newcomer's share is 1.6 turns and the others' is 6.7.

Two things come before that. The search may leave turns a little uneven to save a repeat. And it's never behind the old module, whose turns are compared as they are, whatever the attendance: by the most that anyone who stays has, and by the sum of the squares of everyone's. So if the old module happens to give a newcomer many turns, they may have to keep more than their share.

`compare` shows the turns of those who stay to the end, so a late newcomer widens its range.

## What's proved
The proofs begin once the command line and the files have been read, and end at the league that's handed over to be saved, or the lines that are printed. They don't say that a command succeeds.

**Every league** that the command makes keeps these rules, and a league file that breaks one is refused:
- Each player present has exactly one seat per round, and nobody else has one. The C's answers are checked for this on every call, and the exchanges are proved to keep it true.
- Every table has three or four players, and the same size as in the old module's seating.
- No two members have names that differ only in case, the spacing between words or how an accent is encoded.

**Every plan and replan** is at least as good as the old module's seating:
- After each round, it has had no more repeats so far.
- Nobody who stays to the end has more turns at tables for three than the most that the old module gives to anyone who stays.
- The turns are no less even, going by the sum of their squares.

Those three are checked on every call, and a seating that fails isn't taken. The checks are proved to agree with counting pair by pair, and member by member. Reading a file checks only the season's total of repeats, and the third rule.

After a change of attendance, the old module's seating starts from your own earlier rounds, so it isn't the season that the old module would have run alone. And nothing is proved about doing better than it: a replan may have more repeats than the cards that it replaces, or than it needs to.

**Each command** keeps these:
- Each round that's planned or replanned has the table sizes that the C answered for its players, and the old seating is the C's own shuffle of them. Reading a file doesn't ask the C again, so an edit that changes the sizes in both seatings isn't noticed.
- A new league's members are just the names in the players' file, with nobody left out. No two of them read the same, which also ignores invisible characters, ligatures, the kind of apostrophe, and spaces next to a full stop, hyphen or apostrophe.
- A league is planned with the `--rounds`, `--seed` and `--shuffles` that were given, and replanned with the same ones. That the seed affects the seating is only tested.
- No command changes a round that's recorded as played, unlocks it or renames a member. `played` locks the rounds up to the one that it's given, and moves nobody in either seating. Its answer names the last round that's locked, which may be a later one.
- `leave`, `away`, `back` and `join` are replans. They move nobody in an earlier round, or outside the rounds that they report as replanned. The wording of that first line is only tested, and so is that it stops at `--to` where the rules allow.
- The repeats in their second line are counted over the whole season of the league that's saved.
- After `leave` or `away`, the members who were named have no seat in those rounds, and after `back` they have one in each. Nobody gains or loses any other seat.
- `join` adds a member for each name, after the others, with a seat in just the rounds that were named. Nobody else gains or loses one. No newcomer's name reads the same as another member's.
- `attendance` has a line for each member, and finds a round for them exactly when they're at one of its tables. It puts those rounds in order, in runs that are as long as they can be. Writing the name and the runs as text is only tested.
- `cards` prints a card for each table of the accepted seating, in the round that was asked for or else in all. Each has its round, its table and its players' names in the order of their seats.

## What's only tested
- The C module, and that it's told who has met whom.
- That the files which are used are the ones that were named, and that an option which is given twice is refused.
- Splitting the players' file into lines, and which spellings count as blank or as one name (`roster.key`, `roster.appearance` and `roster.reading`), which the proofs take as definitions.
- That a valid command is accepted, that a blank name or a change which does nothing is refused, and the reason that's given for a refusal.
- That a league which an earlier version saved still opens, with the same cards and comparison, and takes a change of attendance. If it has two spellings of a name, each finds the member that it did before.
- That the later cards are kept where the rules allow. For one round of 7, 9 or 10 members, that's compared with trying every seating, but the search could miss one elsewhere. With 16 players and no repeats in 5 rounds, one absence adds none, and nor does withdrawing it.
- That new tables take the later meetings and turns into account. With 22 players over 10 rounds, none of 88 absences may have four repeats more than a separate search found, and six drawn changes may leave no exchange that would save a repeat or even out the turns for free. With 28 over 6, withdrawing anyone's absence from round 1 or 5 leaves no repeat. With 17 over 20, a stand-in for three rounds before the last leaves the turns within three of each other.
- That turns follow the members' shares. A newcomer to 14 players, for the first or the last 8 of 20 rounds, has to average at most 2.5 turns over ten seeds.
- How well the search does. Leagues of 6 to 32 players over 3, 4, 6, 8, 10 and 12 rounds have to have at most 6,450 repeats in all, where the old module has 8,315. It's also tested that it spreads repeats over several pairs, that a replan is no worse than crossed-off cards that keep the rules and are as even, and that another seed gives another seating. It needn't find the fewest repeats possible, or the most even turns.
- The cards' frames, the comparison and the other messages.
- That a league reads back as it was saved, and that a crash, a failing disk or two commands at once never leave it half changed.

One test also plays generated seasons through the command, and counts the seats, repeats, turns and attendance from the printed cards. It checks that only the cards which the first line names have changed.
