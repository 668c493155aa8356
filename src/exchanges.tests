import ./meetings { Meetings }
import ./repeats
import ./samples { Members, Rounds, all_stay, old_seating }
import ./seating { turns_at_threes }
import ./span { RoundNumber }

// Searches from this round to the last, with the start as the old seating.
fn improve_from(start: [Round], from: RoundNumber, stays: [Bool], seed: u32) -> List<Round> {
  improve(start, start, Span { from, to: start.size }, stays, seed)
}

test "the search finds seatings in which everyone meets exactly once" {
  (members, rounds) = each((9, 4), (16, 5))
  seed = u32(each(0..5))
  expect repeats.count(improve_from(old_seating(members, rounds, seed), 1, all_stay(members), seed))
    == 0
}

test "the search removes the repeats that shuffling leaves in a league of forty" {
  start = old_seating(40, 8)
  expect repeats.count(start) > 20
  expect repeats.count(improve_from(start, 1, all_stay(40), 1)) == 0
}

test "another seed leads from the same start to another seating" {
  start = old_seating(40, 8)
  expect improve_from(start, 1, all_stay(40), each(0, 2, 4_294_967_295))
    != improve_from(start, 1, all_stay(40), 1)
}

test "a seating with nothing to mend is left alone" {
  start = old_seating(40, 2)
  expect improve_from(start, 1, all_stay(40), 1) == start
}

// A league would fall back on the old seating if the search made anything worse, and so lose all
// that the search had gained.
fn expect_no_worse(members: Members, rounds: Rounds, from: RoundNumber, seed: u32) {
  start = old_seating(members, rounds, seed)
  improved = improve_from(start, from, all_stay(members), seed)
  for done in 1..=rounds {
    expect repeats.count(improved[..done]) <= repeats.count(start[..done])
  }

  expect turns_at_threes(improved, members).sum(turns => turns * turns)
    <= turns_at_threes(start, members).sum(turns => turns * turns)
  most = turns_at_threes(start, members).max() else panic("a league has members")
  expect turns_at_threes(improved, members).all(turns => turns <= most)
}

test "the search makes neither the repeats nor the turns worse" (
  members: Members,
  rounds: Rounds,
  pick: u8,
  seed: u32,
) {
  expect_no_worse(members, rounds, Int(pick) % rounds + 1, seed)
}

test "turns don't get less even, though that would save repeats" {
  expect_no_worse(members: 13, rounds: 4, from: 1, seed: 2)
}

test "nobody gets more turns than the most at the start, though that would save a repeat" {
  expect_no_worse(members: 11, rounds: 3, from: 1, seed: u32(each(0..5)))
}

test "turns at tables for three are shared out, even if there are no repeats to mend" {
  start = old_seating(41, 2)
  expect repeats.count(start) == 0 and turns_at_threes(start, 41).max() == 2

  improved = improve_from(start, 1, all_stay(41), 1)
  expect repeats.count(improved) == 0 and turns_at_threes(improved, 41).max() == 1
}

test "the search counts the turns in a round that it keeps" {
  // Seven rounds have 42 seats at tables for three, which is one for each player.
  improved = improve_from(old_seating(42, 7), 2, all_stay(42), 1)
  expect turns_at_threes(improved, 42) == List.filled(42, 1)
}

test "a slightly more even share isn't worth a repeat" {
  improved = improve_from(old_seating(13, 4), 1, all_stay(13), 1)
  expect repeats.count(improved) == 0
  expect not turns_at_threes(improved, 13).all(turns => 2 <= turns <= 3)
}

test "if everyone has to meet again, the meetings are spread evenly" {
  // Once all have met, each seating has as many repeats as any other.
  (members, rounds, meetings_each) = each((8, 7, 3), (9, 8, 2))
  seed = u32(each(0..3))
  meetings =
    Meetings(members, improve_from(old_seating(members, rounds, seed), 1, all_stay(members), seed))
  for a in 0..members {
    for b in 0..a { expect meetings.between(a, b) == meetings_each }
  }
}

test "an exchange that piles repeats on one pair is more harmful" {
  turn_weight = each(turn_weights)
  expect harm_of(Score { repeats: 1, pile_up: 2 }, turn_weight)
    > harm_of(Score { repeats: 1, pile_up: 1 }, turn_weight)
}

test "a round is seated around the later meetings, as well as the earlier ones" {
  // Everyone meets exactly once, so only one set of tables fits the gap.
  old_rounds = old_seating(16, 5)
  var start = improve_from(old_rounds, 1, all_stay(16), 1)
  for index in 0..5 {
    start[index] = old_seating(16, 1, seed: 2)[0]
    expect repeats.count(start) > 0
    start = improve(start, old_rounds, Span.of_indexes(index, index + 1), all_stay(16), 1)
    expect repeats.count(start) == 0
  }
}

test "a round is seated around the later turns at tables for three" {
  first = Round { tables: [[0, 1, 2, 3], [4, 5, 6]] }
  old_rounds = [first, Round { tables: [[3, 4, 5, 6], [0, 1, 2]] }]
  improved = improve([first, first], old_rounds, Span { from: 1, to: 1 }, all_stay(7), 1)
  expect turns_at_threes(improved, 7).max() == 1
}
