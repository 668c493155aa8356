test "a round's turns are split among those who play it" {
  six = Round { tables: [[0, 1, 2], [3, 4, 5]] }
  twelve = Round { tables: [[0, 1, 2, 3], [4, 6, 7, 8], [9, 10, 11, 12]] }
  seven = Round { tables: [[0, 1, 2, 3], [4, 5, 6]] }
  shares = even_shares([six, twelve, seven], 14)
  expect shares[..6] == List.filled(6, turn + 3 * turn / 7)
  expect shares[6] == 3 * turn / 7
  expect shares[7..] == List.filled(7, 0)
}
