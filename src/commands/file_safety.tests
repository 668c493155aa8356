// The league file after damage, a fault or two commands at once.
import server/scenarios {
  check_all_or_nothing, check_concurrent, read_file, run_command, write_file,
}
import ../hand_made { Tables, league_text, members_named }
import ./running { output_of, plan_league, refusal, with_players }
import ./saved_leagues { saved_with_a_long_name }

// Returns a file for three members and one round, whose accepted seating has these tables.
fn league_file_with(tables: Tables) -> Text {
  league_text(members_named("A B C"), [tables], old_rounds: [[[0, 1, 2]]])
}

test "a league file that's damaged or breaks a rule is refused" with scenarios {
  with_players(() => {
    valid = league_file_with([[2, 0, 1]])
    write_file("league.json", valid)
    expect output_of("cards league.json").contains("Seat 1  C")

    unclosed = valid.replace("[[2,0,1]]", "[[2,0,1]")
    wrong: List<Tables> = [[[2, 0, 0]], [[2, 0, 7]], [[2, 0, -1]], [[2, 0], [1]], []]
    for saved in [unclosed] + wrong.map(tables => league_file_with(tables)) {
      write_file("league.json", saved)
      outcome = run_command("cards league.json")
      expect outcome.exit_code == 1 and outcome.stderr.contains("isn't a valid league file")
    }
  })
}

test "a league file is refused even if it's another round that breaks a rule" with scenarios {
  with_players(() => {
    (accepted, some(old_rounds)) =
      saved_with_a_long_name.cut_text("old_") else panic("no old rounds")
    write_file("league.json", "{accepted.replace("[2,0,1]", "[2,0,0]")}old_{old_rounds}")
    expect run_command("cards league.json 1")
      == refusal(`that isn't a valid league file: breaks a rule on "members" and "rounds"`)
  })
}

test "a league file in which two members have one name is refused" with scenarios {
  with_players(() => {
    saved = league_file_with([[2, 0, 1]]).replace(`"C"`, each(`"A"`, `"b"`, `" B "`))
    write_file("league.json", saved)
    outcome = run_command(each("cards league.json", "played league.json 1"))
    expect outcome.exit_code == 1 and outcome.stderr.contains("isn't a valid league file")
    expect read_file("league.json") == saved
  })
}

table Write    | arguments: Str {
  plan         | plan_league
  play         | "played league.json 2"
  resi_leaves  | "leave league.json Resi --after 1"
  sepp_leaves  | "leave league.json Sepp --after 2"
  resi_is_away | "away league.json Resi --from 2 --to 2"
  resi_is_back | "back league.json Resi --from 2"
  toni_joins   | "join league.json Toni --from 2"
}

test "two commands at once act as if one ran after the other" (first: Write, second: Write)
    with scenarios {
  set_time_limit(120s)
  with_players(() => {
    if first is not :plan { _ = output_of(plan_league) }
    check_concurrent(first.arguments, second.arguments)
  })
}

test "whatever fails, the league is the old one or the new one" with scenarios {
  write = each(Write.plan, Write.play, Write.sepp_leaves)
  with_players(() => {
    if write is not :plan { _ = output_of(plan_league) }
    check_all_or_nothing(write.arguments)
  })
}

test "whatever fails, a newcomer is added with their seats or not at all" with scenarios {
  with_players(() => {
    // One table needs no search, which leaves time to try every fault.
    write_file("players.txt", "Resi\nSepp\nVroni\n")
    _ = output_of(plan_league)
    check_all_or_nothing(Write.toni_joins.arguments)
  })
}
