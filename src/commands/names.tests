// Which spellings are one member's name.
import server/scenarios { run_command, write_file }
import ./running { output_of, plan_league, players, refusal, with_players }

test "a player who is on two joined lists isn't seated twice" with scenarios {
  with_players(() => {
    // A Windows editor began each list with a byte-order mark.
    write_file("players.txt", "\u{feff}Resi\r\nSepp\r\nVroni\r\n" + "\u{feff}Resi\r\n")
    expect run_command(plan_league) == refusal("the name on line 4 is already on line 1")
  })
}

test "a line that looks blank gets no seat" with scenarios {
  with_players(() => {
    write_file("players.txt", "{players}\u{200b}\n")
    expect output_of(plan_league).starts_with("Seated 9 players")
  })
}

test "a player whose name was pasted in can leave by the name on their card" with scenarios {
  (pasted, typed) = each(("Ober\u{ad}maier", "Obermaier"), ("Ho\u{fb00}mann", "Hoffmann"))
  with_players(() => {
    write_file("players.txt", "{players}{pasted}\n")
    _ = output_of(plan_league)
    _ = output_of("leave league.json {typed} --after 1")
    expect output_of("cards league.json").count(pasted) == 1
  })
}

test "a name is the same with a curly apostrophe, or spaces around its marks" with scenarios {
  (entered, typed) =
    each(("H. Maier", "H.Maier"), ("Huber-Maier", "Huber - Maier"), ("D'Angelo", "D’Angelo"))
  with_players(() => {
    write_file("players.txt", "Anna Maria\nAnnamaria\n{entered}\n{typed}\n")
    expect run_command(plan_league) == refusal("the name on line 4 is already on line 3")

    write_file("players.txt", "Anna Maria\nAnnamaria\nResi\n{entered}\n")
    _ = output_of(plan_league)
    outcome = run_command("join league.json '{typed}' --from 1")
    expect outcome.exit_code == 1 and outcome.stderr.contains("there's already a member named")

    for (command, seats) in [
      ("leave league.json '{typed}' --after 1", 1),
      ("back league.json '{typed}' --from 2", 3),
      ("away league.json '{typed}' --from 2 --to 2", 2),
    ] {
      _ = output_of(command)
      expect output_of("cards league.json").count(entered) == seats
    }
  })
}
