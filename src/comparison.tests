import json
import ./hand_made { Tables, league_text, members_named }
import ./span { Span }

test "repeats are counted by round, and turns for those who stay" {
  first: Tables = [[0, 1, 2, 6], [3, 4, 5]]
  saved = league_text(
    members_named("A B C D E F") + [Member { name: "G", last_round: 1 }],
    rounds: [first, [[0, 1, 3], [2, 4, 5]]],
    old_rounds: [first, [[0, 1, 2], [3, 4, 5]]],
    played: 1,
  )

  expect report(json.decode_saved<League>(saved)) == """
    Repeated pairings               Old module  Accepted
    Round 1, 7 players, played               0         0
    Round 2, 6 players                       6         2
    Total                                    6         2

    Turns each at tables for three      1 to 2    1 to 2

    """
}

test "those who stay are those with a seat in the last round" {
  // G is back for it, and has had no turn. C, E and F miss it, and have had two.
  rounds: List<Tables> = [[[0, 1, 2], [3, 4, 5]], [[0, 1, 3, 6], [2, 4, 5]], [[0, 1, 3, 6]]]
  var members = members_named("A B C D E F G")
  for (player, missed) in [(2, 3), (4, 3), (5, 3), (6, 1)] {
    members[player].absences = [Span { from: missed, to: missed }]
  }

  saved = league_text(members, rounds, old_rounds: rounds)
  expect report(json.decode_saved<League>(saved)).ends_with("0 to 1    0 to 1\n")
}
