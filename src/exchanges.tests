import ./repeats
import ./samples { Members, Rounds, old_seating }
import ./seating { turns_at_threes }

test "it finds seatings in which everyone meets exactly once" {
  (members, rounds) = each((9, 4), (16, 5))
  seed = u32(each(0..5))
  expect repeats.count(improve(old_seating(members, rounds, seed), 0, members, seed)) == 0
}

test "it removes the repeats that shuffling leaves in a league of forty" {
  start = old_seating(40, 8)
  expect repeats.count(start) > 20
  expect repeats.count(improve(start, 0, 40, 1)) == 0
}

test "a seating with nothing to mend is left alone" {
  start = old_seating(40, 2)
  expect improve(start, 0, 40, 1) == start
}

test "nothing gets worse" (members: Members, rounds: Rounds, kept: u8, seed: u32) {
  start = old_seating(members, rounds, seed)
  improved = improve(start, Int(kept) % (rounds + 1), members, seed)
  expect repeats.count(improved) <= repeats.count(start)
  expect turns_at_threes(improved, members).sum(turns => turns * turns)
    <= turns_at_threes(start, members).sum(turns => turns * turns)
}

test "turns at tables for three are shared out, even if there are no repeats to mend" {
  start = old_seating(41, 2)
  expect repeats.count(start) == 0 and turns_at_threes(start, 41).max() == 2

  improved = improve(start, 0, 41, 1)
  expect repeats.count(improved) == 0 and turns_at_threes(improved, 41).max() == 1
}

test "turns in a kept round count too" {
  // Seven rounds have 42 seats at tables for three, which is one for each player.
  improved = improve(old_seating(42, 7), 1, 42, 1)
  expect turns_at_threes(improved, 42) == List.filled(42, 1)
}

test "a slightly more even share isn't worth a repeat" {
  improved = improve(old_seating(13, 4), 0, 13, 1)
  expect repeats.count(improved) == 0
  expect not turns_at_threes(improved, 13).all(turns => 2 <= turns <= 3)
}
