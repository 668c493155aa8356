import ./samples { Members, Rounds, old_seating }

const rows = Round { tables: [[0, 1, 2], [3, 4, 5], [6, 7, 8]] }
const columns = Round { tables: [[0, 3, 6], [1, 4, 7], [2, 5, 8]] }

test "new faces aren't repeats" {
  expect count([]) == 0
  expect count([rows, columns]) == 0
}

test "a repeat counts whatever the seats and the table" {
  expect count([rows, Round { tables: [[2, 4, 7], [1, 3, 6, 0]] }]) == 1
}

test "a third meeting is a second repeat" {
  expect count([rows, columns, rows]) == 9
  expect count([rows, rows, rows]) == 18
}

test "a table for four has six pairings" {
  expect count([Round { tables: [[0, 1, 2, 3]] }, Round { tables: [[3, 2, 1, 0]] }]) == 6
}

test "a round's repeats are those that it adds to the earlier rounds'" (
  members: Members,
  rounds: Rounds,
  seed: u32,
) {
  season = old_seating(members, rounds, seed)
  expect by_round(season)
    == List.filled_by(rounds, at => count(season[..at + 1]) - count(season[..at]))
}

test "a round may have more repeats than the other's, but only if earlier ones saved as many" {
  expect check_pace([rows, columns, rows], [rows, rows, columns])
  expect not check_pace([rows, rows, columns], [rows, columns, rows])
  expect not check_pace([rows, rows], [rows, columns])
}
