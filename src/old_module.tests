// These tests call the real C code.

test "tables for four come first" {
  expect OldModule.table_sizes(3) == [3]
  expect OldModule.table_sizes(8) == [4, 4]
  expect OldModule.table_sizes(9) == [3, 3, 3]
  expect OldModule.table_sizes(14) == [4, 4, 3, 3]
}

test "some numbers of players can't be seated" {
  expect OldModule.table_sizes(each(0, 1, 2, 5)) is none
}

test "any larger number is seated, with as few tables for three as possible" {
  for players in 6..500 {
    sizes = OldModule.table_sizes(players) else panic("{players} players weren't seated")
    expect sizes.sum() == players
    expect sizes.count(size => size == 3) < 4  // Four of those would make three tables for four.
  }
}

fn nobody_has_met(members: Size) -> List<u32> { List.filled(members * members, u32(0)) }

test "a shuffle has the same players, and a seed repeats it" (seed: u64) {
  players: List<Size> = [0, 2, 3, 5, 6, 8, 9]
  order = OldModule.best_shuffle(players, nobody_has_met(10), 10, 5, seed)
  expect order.sorted() == players
  expect OldModule.best_shuffle(players, nobody_has_met(10), 10, 5, seed) == order
}

test "the best of many shuffles parts those who have met" (seed: u64) {
  // Each even player has met each odd one, so 1 shuffle in 35 has no repeats.
  meetings = List.filled_by(64, cell => u32((cell / 8 + cell % 8) % 2))
  order = OldModule.best_shuffle([0, 1, 2, 3, 4, 5, 6, 7], meetings, 8, 2000, seed)
  expect order[..4].all(player => player % 2 == order[0] % 2)
}
