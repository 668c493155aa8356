// Counts repeated pairings, which is how one seating is judged against another.
import ./seating { Player, Round, Table }

// Two players who share a table. The lower number comes first.
type Pairing = (Player, Player)

fn pairing(a: Player, b: Player) -> Pairing { (min(a, b), max(a, b)) }

fn pairings_at(seats: Table) -> List<Pairing> {
  // Every two players at the table are paired, and there's no room for any other pairing.
  claim every i in 0..seats.size {
    every j in 0..seats.size {
      if seats[i] < seats[j] { result.has((seats[i], seats[j])) }
    }
  }

  claim 2 * result.size == seats.size * (seats.size - 1)

  (a, b, c) = (seats[0], seats[1], seats[2])
  var found: List<Pairing> = [pairing(a, b), pairing(a, c), pairing(b, c)]
  if seats.get(3) is some(d) { found.extend([pairing(a, d), pairing(b, d), pairing(c, d)]) }
  found
}

fn pairings(rounds: [Round]) -> List<Pairing> {
  rounds.flat_map(round => round.tables.flat_map(seats => pairings_at(seats)))
}

spec fn seen_before(all: [Pairing]) -> Int {
  last = all.last() else return 0
  earlier = all[..all.size - 1]
  seen_before(earlier) + Int(earlier.has(last))
}

// Counts each time that two players share a table after their first.
pub fn count(rounds: [Round]) -> Int {
  claim result == seen_before(pairings(rounds))

  all = pairings(rounds)
  var seen = Set<Pairing>(), repeated = 0
  for at, pair in all {
    invariant repeated == seen_before(all[..at])
    invariant every other: Pairing { seen.has(other) == all[..at].has(other) }

    if not seen.add(pair) { repeated += 1 }
  }

  repeated
}
