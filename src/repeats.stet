// Counts repeated pairings, which is how one seating is judged against another.
part proofs/repeats

import ./seating { Player, Round, Table }

// Two players who share a table. The lower number comes first.
type Pairing = (Player, Player)

fn pairing(a: Player, b: Player) -> Pairing { (min(a, b), max(a, b)) }

fn pairings_at(seats: Table) -> List<Pairing> {
  // Every two players at the table are paired, and there's no room for any other pairing.
  claim every i in 0..seats.size {
    every j in 0..seats.size {
      if seats[i] < seats[j] { result.has((seats[i], seats[j])) }
    }
  }

  claim 2 * result.size == seats.size * (seats.size - 1)

  (a, b, c) = (seats[0], seats[1], seats[2])
  var found: List<Pairing> = [pairing(a, b), pairing(a, c), pairing(b, c)]
  if seats.get(3) is some(d) { found.extend([pairing(a, d), pairing(b, d), pairing(c, d)]) }
  found
}

fn pairings(rounds: [Round]) -> List<Pairing> {
  rounds.flat_map(round => round.tables.flat_map(seats => pairings_at(seats)))
}

// This is `pairings` for proofs, which can then speak of rounds that the code never lists at once.
spec fn listed(rounds: [Round]) -> [Pairing] {
  rounds.flat_map(round => round.tables.flat_map(seats => pairings_at(seats)))
}

spec fn seen_before(all: [Pairing]) -> Int {
  last = all.last() else return 0
  earlier = all[..all.size - 1]
  seen_before(earlier) + Int(earlier.has(last))
}

spec fn times_met(rounds: [Round], a: Player, b: Player) -> Int {
  rounds.sum(round => round.tables.count(seats => seats.has(a) and seats.has(b)))
}

// The repeats as the members would count them: for each two, the tables that they share after their
// first. It shares nothing with the code, so a slip in `pairings` can't change it too.
pub spec fn by_members(rounds: [Round], members: Size) -> Int {
  range_list(0, members).sum(b => range_list(0, b).sum(a => max(times_met(rounds, a, b) - 1, 0)))
}

// True if, wherever the season is cut short, it has had no more repeats by then than the other.
pub spec fn keeps_pace(rounds: [Round], others: [Round], members: Size) -> Bool {
  rounds.size == others.size and every last in 0..rounds.size {
    by_members(rounds[..last + 1], members) <= by_members(others[..last + 1], members)
  }
}

// True if only members are seated, and nobody has two seats at one table.
pub spec fn is_proper(seats: Table, members: Int) -> Bool {
  every j in 0..seats.size {
    seats[j] < members and every i in 0..j { seats[i] != seats[j] }
  }
}

pub spec fn are_proper(rounds: [Round], members: Int) -> Bool {
  every round in rounds {
    every seats in round.tables { is_proper(seats, members) }
  }
}

// Counts each time that two players share a table after their first.
pub fn count(rounds: [Round]) -> Int {
  claim result == seen_before(pairings(rounds))
  claim every members: Size {
    if are_proper(rounds, members) { result == by_members(rounds, members) }
  }

  all = pairings(rounds)
  prove every members: Size {
    if are_proper(rounds, members) { seen_before(all) == by_members(rounds, members) }
  } by {
    pairings_give_the_repeats(rounds, members, all)
  }

  var seen = Set<Pairing>(), repeated = 0
  for at, pair in all {
    invariant repeated == seen_before(all[..at])
    invariant every other: Pairing { seen.has(other) == all[..at].has(other) }

    if not seen.add(pair) { repeated += 1 }
  }

  repeated
}

// Returns how many of those repeats there have been by the end of each round.
pub fn running_counts(rounds: [Round]) -> List<Int> {
  claim result.size == rounds.size
  claim every last in 0..rounds.size { result[last] == seen_before(listed(rounds[..last + 1])) }

  var seen = Set<Pairing>(), repeated = 0, counts = List<Int>()
  for at in 0..rounds.size {
    invariant repeated == seen_before(listed(rounds[..at]))
    invariant every other: Pairing { seen.has(other) == listed(rounds[..at]).has(other) }
    invariant counts.size == at
    invariant every last in 0..at { counts[last] == seen_before(listed(rounds[..last + 1])) }

    spec earlier = listed(rounds[..at])
    added = pairings(rounds[at..at + 1])
    for done, pair in added {
      invariant repeated == seen_before(earlier + added[..done])
      invariant every other: Pairing { seen.has(other) == (earlier + added[..done]).has(other) }

      if not seen.add(pair) { repeated += 1 }
    }

    prove listed(rounds[..at + 1]) == earlier + added

    counts.push(repeated)
  }

  counts
}

// Returns how many of them fall in each round.
pub fn by_round(rounds: [Round]) -> List<Int> {
  counts = running_counts(rounds)
  List.filled_by(counts.size, at => if at == 0 { counts[at] } else { counts[at] - counts[at - 1] })
}

// True if these rounds have no more repeats so far than the others, after each of them.
pub fn check_pace(rounds: [Round], others: [Round]) -> Bool {
  require rounds.size == others.size
  claim every members: Size {
    if are_proper(rounds, members) and are_proper(others, members) {
      result == keeps_pace(rounds, others, members)
    }
  }

  (counts, limits) = (running_counts(rounds), running_counts(others))
  prove every members: Size {
    every last in 0..rounds.size {
      if are_proper(rounds, members) and are_proper(others, members) {
        counts[last] == by_members(rounds[..last + 1], members)
          and limits[last] == by_members(others[..last + 1], members)
      }
    }
  } by {
    pairings_give_the_repeats(rounds[..last + 1], members, listed(rounds[..last + 1]))
    pairings_give_the_repeats(others[..last + 1], members, listed(others[..last + 1]))
  }

  every last, so_far in counts { so_far <= limits[last] }
}
