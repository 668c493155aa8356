import ./repeats
import ./samples { Members, Rounds, old_seating }

test "it finds seatings in which everyone meets exactly once" {
  (members, rounds) = each((9, 4), (16, 5))
  seed = u32(each(0..5))
  expect repeats.count(improve(old_seating(members, rounds, seed), 0, members, seed)) == 0
}

test "it removes the repeats that shuffling leaves in a league of forty" {
  start = old_seating(40, 8)
  expect repeats.count(start) > 20
  expect repeats.count(improve(start, 0, 40, 1)) == 0
}

test "a seating with nothing to mend is left alone" {
  start = old_seating(40, 2)
  expect improve(start, 0, 40, 1) == start
}

test "it never adds repeats" (members: Members, rounds: Rounds, kept: u8, seed: u32) {
  start = old_seating(members, rounds, seed)
  improved = improve(start, Int(kept) % (rounds + 1), members, seed)
  expect repeats.count(improved) <= repeats.count(start)
}
