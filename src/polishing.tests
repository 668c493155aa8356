import ./repeats
import ./samples { all_stay, old_seating }
import ./seating { turns_at_threes }

// A league would drop a polished seating that broke a rule, and so lose all that it had gained.
test "polishing gains on the old seating, and is behind it in no way" {
  (members, from, to) = each((19, 2, 2), (18, 3, 4), (21, 5, 5), (23, 8, 8))
  start = old_seating(members, 8)
  polished = polish(start, start, Span { from, to }, all_stay(members), 1)
  expect repeats.count(polished) < repeats.count(start) and repeats.check_pace(polished, start)

  (now, was) = (turns_at_threes(polished, members), turns_at_threes(start, members))
  expect now.sum(turns => turns * turns) <= was.sum(turns => turns * turns)
  expect now.all(turns => was.any(most => turns <= most))
}
