// Lemmas for the claims in repeats.stet.
part of repeats

spec fn repeats_with(all: [Pairing], b: Int) -> Int {
  range_list(0, b).sum(a => max(all.count(pair => pair.0 == a and pair.1 == b) - 1, 0))
}

proof fn one_more_pairing(all: [Pairing], next: Pairing, b: Int) {
  require next.0 < next.1
  claim repeats_with(all + [next], b) == repeats_with(all, b) + Int(b == next.1 and all.has(next))

  if b == next.1 {
    sum_differs_at(
      range_list(0, b),
      next.0,
      a => max((all + [next]).count(pair => pair.0 == a and pair.1 == b) - 1, 0),
      a => max(all.count(pair => pair.0 == a and pair.1 == b) - 1, 0),
    )
  }
}

proof fn seen_before_by_pairs(all: [Pairing], members: Int) {
  require every pair in all { pair.0 < pair.1 < members }
  claim seen_before(all) == range_list(0, members).sum(b => repeats_with(all, b))

  if all.last() is some(last) {
    earlier = all[..all.size - 1]
    seen_before_by_pairs(earlier, members)
    prove every b in 0..members {
      repeats_with(all, b) == repeats_with(earlier, b) + Int(b == last.1 and earlier.has(last))
    } by {
      one_more_pairing(earlier, last, b)
    }

    sum_differs_at(
      range_list(0, members),
      last.1,
      b => repeats_with(all, b),
      b => repeats_with(earlier, b),
    )
  }
}

proof fn table_is_listed(seats: Table, members: Int, a: Player, b: Player) {
  require is_proper(seats, members), a < b
  claim pairings_at(seats).count(pair => pair.0 == a and pair.1 == b)
    == Int(seats.has(a) and seats.has(b))
}

proof fn round_is_listed(tables: [Table], members: Int, a: Player, b: Player) {
  require every seats in tables { is_proper(seats, members) }, a < b
  claim tables.flat_map(seats => pairings_at(seats)).count(pair => pair.0 == a and pair.1 == b)
    == tables.count(seats => seats.has(a) and seats.has(b))

  if tables.last() is some(last) {
    round_is_listed(tables[..tables.size - 1], members, a, b)
    table_is_listed(last, members, a, b)
  }
}

proof fn meetings_are_listed(rounds: [Round], members: Int, a: Player, b: Player) {
  require are_proper(rounds, members), a < b
  claim rounds
      .flat_map(round => round.tables.flat_map(seats => pairings_at(seats)))
      .count(pair => pair.0 == a and pair.1 == b)
    == times_met(rounds, a, b)

  if rounds.last() is some(last) {
    meetings_are_listed(rounds[..rounds.size - 1], members, a, b)
    round_is_listed(last.tables, members, a, b)
  }
}

proof fn table_pairings_are_proper(tables: [Table], members: Int) {
  require every seats in tables { is_proper(seats, members) }
  claim every pair in tables.flat_map(seats => pairings_at(seats)) { pair.0 < pair.1 < members }

  if tables.last() is some(last) {
    table_pairings_are_proper(tables[..tables.size - 1], members)
  }
}

proof fn pairings_are_proper(rounds: [Round], members: Int) {
  require are_proper(rounds, members)

  claim every pair in rounds.flat_map(round => round.tables.flat_map(seats => pairings_at(seats))) {
    pair.0 < pair.1 < members
  }

  if rounds.last() is some(last) {
    pairings_are_proper(rounds[..rounds.size - 1], members)
    table_pairings_are_proper(last.tables, members)
  }
}

proof fn pairings_give_the_repeats(rounds: [Round], members: Size, all: [Pairing]) {
  require are_proper(rounds, members)
  require all == rounds.flat_map(round => round.tables.flat_map(seats => pairings_at(seats)))
  claim seen_before(all) == by_members(rounds, members)

  pairings_are_proper(rounds, members)
  seen_before_by_pairs(all, members)
  prove every b in 0..members {
    repeats_with(all, b) == range_list(0, b).sum(a => max(times_met(rounds, a, b) - 1, 0))
  } by {
    prove every a in 0..b {
      all.count(pair => pair.0 == a and pair.1 == b) == times_met(rounds, a, b)
    } by {
      meetings_are_listed(rounds, members, a, b)
    }
  }
}
