import ./old_plan { PlanError }
import ./samples { league_of, old_seating }

test "a new league improves on the old module's seating" {
  league = league_of(16, 5)
  expect league.old_rounds == old_seating(16, 5)
  expect repeats.count(league.old_rounds) == 19 and repeats.count(league.rounds) == 0
}

test "a league that can't be seated is refused" {
  members = each(0, 1, 2, 5)
  expect league_of(members, 3) fails PlanError.unseatable(1, _)
}

test "a league reads back as it was saved" {
  league = league_of(7, 2)
  expect json.decode_saved<League>(json.encode(league)) == league
}
