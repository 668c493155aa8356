const present: List<Player> = [0, 1, 2, 4, 5, 6, 7]

test "a round may seat those present in any order" {
  expect Round { tables: [[7, 0, 5, 2], [6, 1, 4]] }.seats_exactly(present)
}

test "a round can't leave a player out" {
  expect not Round { tables: [[7, 0, 5], [6, 1, 4]] }.seats_exactly(present)
  expect not Round { tables: [] }.seats_exactly(present)
}

test "a round can't seat a player twice" {
  expect not Round { tables: [[7, 0, 5, 2], [6, 1, 4, each(0, 4)]] }.seats_exactly(present)
}

test "a round can't seat someone who is absent" {
  expect not Round { tables: [[7, 0, 5, 2], [6, 1, 4, 3]] }.seats_exactly(present)
}

test "crossing players off keeps the others together, unless too few are left at a table" {
  round = Round { tables: [[7, 0, 5, 2], [3, 8, 9, 10], [6, 1, 4]] }
  expect round.without([0]) == Round { tables: [[3, 8, 9, 10], [7, 5, 2], [6, 1, 4]] }
  expect round.without([1, 4, 6]) == Round { tables: [[7, 0, 5, 2], [3, 8, 9, 10]] }
  expect round.without(each([1], [1, 4], [0, 2])) is none
}
