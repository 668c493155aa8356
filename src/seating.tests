const present: List<Player> = [0, 1, 2, 4, 5, 6, 7]

test "a round may seat those present in any order" {
  expect Round { tables: [[7, 0, 5, 2], [6, 1, 4]] }.seats_exactly(present)
}

test "a round can't leave a player out" {
  expect not Round { tables: [[7, 0, 5], [6, 1, 4]] }.seats_exactly(present)
  expect not Round { tables: [] }.seats_exactly(present)
}

test "a round can't seat a player twice" {
  expect not Round { tables: [[7, 0, 5, 2], [6, 1, 4, each(0, 4)]] }.seats_exactly(present)
}

test "a round can't seat someone who is absent" {
  expect not Round { tables: [[7, 0, 5, 2], [6, 1, 4, 3]] }.seats_exactly(present)
}
