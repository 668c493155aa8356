// Changes of attendance that are refused.
import server/scenarios { read_file, run_command }
import ./running { output_of, plan_league, refusal, with_players }

// Runs the command with each of these arguments. It has to give that reason, and save nothing.
fn expect_refusals(command: Str, cases: [(Str, Str)]) {
  saved = read_file("league.json")
  for (arguments, reason) in cases {
    expect run_command("{command} league.json {arguments}") == refusal(reason)
    expect read_file("league.json") == saved
  }
}

test "a departure that's refused says why, and changes nothing" with scenarios {
  with_players(() => {
    for command in [plan_league, "played league.json 1", "leave league.json Resi --after 1"] {
      _ = output_of(command)
    }

    expect_refusals("leave", [
      ("Sepp --after 0", "round 1 has been played, so nobody can leave before it"),
      ("Sepp --after 3", "there's nothing to replan: the last round is round 3"),
      ("Sepp Alois --after 1", "nobody in this league is named Alois"),
      ("Resi --after 2", "there's already no seat for Resi after round 1"),
      (
        "Sepp Vroni Xaver --after 2",
        "round 3 can't be seated: tables of three or four can't hold exactly 5",
      ),
    ])
  })
}

test "an absence that's refused says why, and changes nothing" with scenarios {
  with_players(() => {
    for command in [plan_league, "played league.json 1", "away league.json Resi --from 2 --to 3"] {
      _ = output_of(command)
    }

    expect_refusals("away", [
      ("Sepp --from 1 --to 2", "round 1 has been played, so its seats can't change"),
      ("Sepp --from 4 --to 5", "there's no round 4: the last is round 3"),
      ("Sepp --from 2 --to 5", "there's no round 5: the last is round 3"),
      ("Sepp --from 3 --to 2", "--to is round 2, which is before round 3"),
      ("Sepp Alois --from 2 --to 2", "nobody in this league is named Alois"),
      ("Sepp Resi --from 2 --to 2", "there's already no seat for Resi in round 2"),
      ("Resi --from 2 --to 3", "there's already no seat for Resi in rounds 2 to 3"),
      (
        "Sepp Vroni Xaver --from 3 --to 3",
        "round 3 can't be seated: tables of three or four can't hold exactly 5",
      ),
    ])

    expect run_command("away league.json Sepp --from 2").exit_code == 2
  })
}

test "a return that's refused says why, and changes nothing" with scenarios {
  with_players(() => {
    departure = "leave league.json Resi Vroni Xaver Zenzi Jörg --after 2"
    for command in [plan_league, "played league.json 1", departure] { _ = output_of(command) }

    expect_refusals("back", [
      ("Resi --from 1", "round 1 has been played, so its seats can't change"),
      ("Resi --from 4", "there's no round 4: the last is round 3"),
      ("Resi --from 3 --to 4", "there's no round 4: the last is round 3"),
      ("Resi --from 3 --to 2", "--to is round 2, which is before round 3"),
      ("Resi Alois --from 3", "nobody in this league is named Alois"),
      ("Resi Sepp --from 2", "there's already a seat for Sepp in rounds 2 to 3"),
      ("Resi --from 2 --to 2", "there's already a seat for Resi in round 2"),
      ("Resi --from 2", "round 3 can't be seated: tables of three or four can't hold exactly 5"),
    ])
  })
}

test "a newcomer who's refused is told why, and isn't added" with scenarios {
  with_players(() => {
    departure = "leave league.json Resi Vroni Xaver Zenzi Jörg --after 2"
    for command in [plan_league, "played league.json 1", departure] { _ = output_of(command) }

    expect_refusals("join", [
      ("Toni --from 1 --to 2", "round 1 has been played, so its seats can't change"),
      ("Toni --from 4", "there's no round 4: the last is round 3"),
      ("Toni --from 2 --to 4", "there's no round 4: the last is round 3"),
      ("Toni --from 3 --to 2", "--to is round 2, which is before round 3"),
      ("Toni --from 2", "round 3 can't be seated: tables of three or four can't hold exactly 5"),
      ("Toni '' --from 3", "a name can't be blank"),
      ("Toni 'A\tB' --from 3", `the name "A\x09B" has a control character, such as a tab`),
      ("Toni TONI --from 3", "the name TONI is given twice"),
      ("Toni JÖRG --from 3", `there's already a member named "Jörg"`),
    ])
  })
}
