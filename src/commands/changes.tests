// Changes of attendance: whose seats they give or take, and which cards they leave alone.
import server/scenarios { run_command, write_file }
import ../hand_made { Tables, league_text, members_named }
import ./card_reader { checked_cards, read_cards }
import ./running { output_of, plan_for, plan_league, players, refusal, replanned, with_players }
import ./saved_leagues { four_over_five_rounds, saved_with_absences, sixteen_without_repeats }

test "a departure changes only the later cards" with scenarios {
  with_players(() => {
    _ = output_of(plan_league)
    first_round = output_of("cards league.json 1")
    expect output_of("leave league.json JÖRG --after 1").starts_with("Replanned from round 2")
    expect output_of("cards league.json 1") == first_round

    printed = output_of("cards league.json")
    expect players.lines().all(name => printed.count(name) == if name == "Jörg" { 1 } else { 3 })
  })
}

test "nobody sits at the table for three all evening after one of twelve has left" with scenarios {
  // Crossing L off these cards would save a repeat, but give B all three turns.
  rounds: List<Tables> = [
    [[4, 2, 9, 5], [0, 10, 8, 6], [7, 1, 3, 11]],
    [[3, 5, 0, 10], [8, 2, 7, 4], [9, 1, 6, 11]],
    [[2, 6, 3, 4], [7, 9, 10, 0], [1, 5, 8, 11]],
  ]
  members = members_named("A B C D E F G H I J K L")
  with_players(() => {
    write_file("league.json", league_text(members, rounds, old_rounds: rounds, shuffles: 1000))
    _ = output_of("leave league.json L --after 0")
    expect output_of("compare league.json").ends_with("0 to 2    0 to 2\n")
  })
}

test "an absence changes no earlier card, and only takes the seats that it names" with scenarios {
  with_players(() => {
    _ = output_of(plan_league)
    first_round = output_of("cards league.json 1")
    expect output_of("away league.json JÖRG resi Jörg --from 2 --to 2")
      .starts_with("Replanned round 2, so print those cards again.\nRepeated pairings: ")
    expect output_of("cards league.json 1") == first_round

    (second, third) = (output_of("cards league.json 2"), output_of("cards league.json 3"))
    expect players.lines().filter(name => not second.contains(name)) == ["Resi", "Jörg"]
    expect players.lines().all(name => third.count(name) == 1)
    expect output_of("attendance league.json").starts_with("Resi: 1, 3\nSepp: 1-3\n")
  })
}

test "an absence may overlap another, and a departure takes the seats after it too" with scenarios {
  set_time_limit(120s)
  with_players(() => {
    _ = output_of("plan league.json --players players.txt --rounds 8")
    for (command, rounds) in [
      ("away league.json Resi --from 3 --to 3", "1-2, 4-8"),
      ("away league.json Resi --from 6 --to 6", "1-2, 4-5, 7-8"),
      ("away league.json Resi --from 3 --to 4", "1-2, 5, 7-8"),
      ("leave league.json Resi --after 5", "1-2, 5"),
      ("away league.json Resi --from 5 --to 7", "1-2"),
    ] {
      _ = output_of(command)
      expect output_of("attendance league.json").starts_with("Resi: {rounds}\n")
    }

    expect run_command("leave league.json Resi --after 3")
      == refusal("there's already no seat for Resi after round 2")
  })
}

test "a member comes back for just the rounds that are named" with scenarios {
  set_time_limit(120s)
  with_players(() => {
    _ = output_of("plan league.json --players players.txt --rounds 8")
    for (command, rounds) in [
      ("away league.json Resi --from 2 --to 6", "1, 7-8"),
      ("back league.json RESI --from 4 --to 4", "1, 4, 7-8"),
      ("leave league.json Resi --after 2", "1"),  // That includes the planned returns.
      ("back league.json Resi --from 5 --to 6", "1, 5-6"),
      ("back league.json Resi --from 6", "1, 5-8"),
      ("leave league.json Resi --after 0", "none"),
      ("back league.json Resi --from 1", "1-8"),
    ] {
      _ = output_of(command)
      expect output_of("attendance league.json").starts_with("Resi: {rounds}\n")
    }
  })
}

test "newcomers play just their rounds, and are then members like any other" with scenarios {
  with_players(() => {
    _ = output_of(plan_league)
    first_round = output_of("cards league.json 1")
    _ = output_of("join league.json ' Toni Eder ' Alois --from 2 --to 2")
    _ = output_of("join league.json Kathi --from 2")
    expect output_of("cards league.json 1") == first_round
    expect output_of("attendance league.json")
      .ends_with("1-3\nToni Eder: 2\nAlois: 2\nKathi: 2-3\n")

    _ = output_of("back league.json 'toni eder' --from 1")
    _ = output_of("leave league.json Kathi --after 1")
    expect output_of("attendance league.json").ends_with("Toni Eder: 1-3\nAlois: 2\nKathi: none\n")
  })
}

test "attendance lists each member's rounds, in the order of the players' file" with scenarios {
  with_players(() => {
    _ = output_of(plan_league)
    for departure in ["Sepp --after 0", "Vroni --after 1", "Jörg --after 2"] {
      _ = output_of("leave league.json {departure}")
    }

    expect output_of("attendance league.json") == """
      Resi: 1-3
      Sepp: none
      Vroni: 1
      Xaver: 1-3
      Zenzi: 1-3
      Jörg: 1-2
      Wastl: 1-3
      Liesl: 1-3
      Korbinian: 1-3

      """
  })
}

test "one of sixteen misses an evening and withdraws that, and no other card changes"
    with scenarios {
  with_players(() => {
    write_file("league.json", sixteen_without_repeats)
    printed = [1, 3, 4, 5].map(round => output_of("cards league.json {round}"))
    expect read_cards(printed[1], 3)[3]
      == ["Resi Huber", "Wastl Lechner", "Jörg Weiß", "Traudl Hofer"]
    for (command, old_repeats) in [("away", 19), ("back", 18)] {
      expect output_of("{command} league.json 'Resi Huber' --from 2 --to 2")
        == replanned("round 2", 0, old_repeats)
      expect [1, 3, 4, 5].map(round => output_of("cards league.json {round}")) == printed
    }
  })
}

test "an absence and a stand-in leave the later cards alone" with scenarios {
  with_players(() => {
    write_file("league.json", four_over_five_rounds)
    printed = output_of("cards league.json 4")
    expect read_cards(printed, 4) == [["Dora", "Cilli", "Bert", "Anna"]]
    expect output_of("away league.json Bert --from 2 --to 3")
      == replanned("rounds 2 to 3", repeats: 18)
    expect output_of("join league.json Toni --from 3 --to 3") == replanned("round 3", repeats: 18)
    expect output_of("cards league.json 4") == printed
    expect output_of("away league.json Cilli --from 5 --to 5")
      == replanned("from round 5", repeats: 15)
  })
}

test "later cards that would be behind the old module's are replanned, and named" with scenarios {
  (members, round, named, last, repeats) = each(
    (7, 2, "rounds 2 to 3", 3, 30),
    (9, 3, "rounds 3 to 5", 5, 21),
    (9, 2, "from round 2", 6, 21),
  )
  with_players(() => {
    _ = plan_for(members, rounds: 6)
    names = List<Text>.filled_by(members, player => "P{player}")
    var playing = List.filled(6, names)
    earlier = checked_cards(names, playing)
    expect output_of("away league.json P0 --from {round} --to {round}") == replanned(named, repeats)

    playing[round - 1] = copy names[1..]
    cards = checked_cards(names, playing)
    expect cards[..round - 1] == earlier[..round - 1] and cards[last..] == earlier[last..]
  })
}

test "members can leave from a round that they were to miss" with scenarios {
  with_players(() => {
    write_file("league.json", saved_with_absences)
    expect output_of("leave league.json Emil Fanni --after 1") == replanned("from round 2", 9)
    expect output_of("attendance league.json")
      == "Anna: 1-3\nBert: 1-3\nCilli: 1-3\nDora: 1-3\nEmil: 1\nFanni: 1\nGustl: none\n"
  })
}
