// These tests run the real main, and the real C, on a simulated machine.
import json
import server/scenarios {
  CommandResult, check_all_or_nothing, check_concurrent, read_file, run_command, write_file,
}
import ./commands/card_reader { checked_cards, checked_report, read_cards }
import ./commands/running {
  output_of, plan_for, plan_league, players, refusal, replanned, with_players,
}
import ./commands/saved_leagues {
  four_over_five_rounds, saved_with_a_departure, saved_with_both_spellings,
  saved_with_early_repeats, saved_with_many_turns, sixteen_without_repeats,
}

test "a plan is saved, and never replaces another" with scenarios {
  with_players(() => {
    expect run_command(plan_league) == CommandResult {
      stdout: "Seated 9 players for 3 rounds.\nRepeated pairings: 0 (the old module had 0).\n",
    }

    saved = read_file("league.json")
    expect run_command("{plan_league} --seed 2") == refusal(`"league.json": it already exists`)
    expect saved is not none and read_file("league.json") == saved
  })
}

test "a plan that's refused saves nothing" with scenarios {
  with_players(() => {
    expect run_command("plan league.json --players players.txt --rounds 0").exit_code == 2
    expect run_command(
      "plan league.json --players players.txt --rounds {Int.max_value()}"
    ).exit_code == 2
    expect run_command("plan league.json --players nobody.txt --rounds 3")
      == refusal(`"nobody.txt": no such file or folder`)

    write_file("players.txt", "A\nB\nC\nD\nE\n")
    expect run_command(plan_league)
      == refusal("round 1 can't be seated: tables of three or four can't hold exactly 5")

    write_file("players.txt", "A\nB\na\n")
    expect run_command(plan_league) == refusal("the name on line 3 is already on line 1")
    expect read_file("league.json") is none
  })
}

test "the organizer is never told that rounds begin at 0" with scenarios {
  command = each(
    "plan league.json --players players.txt --rounds",
    "cards league.json",
    "played league.json",
  )
  with_players(() => {
    outcome = run_command("{command} {each(-1, 0)}")
    expect outcome.exit_code == 2 and not outcome.stderr.contains("at least 0")
    expect outcome == run_command("{command} 0")
    expect not output_of("plan --help").contains("at least 0")
  })
}

type FewShuffles = Int where 1 <= it <= 2000

test "a plan uses the seed and the shuffles that it's given" (seed: u32, shuffles: FewShuffles)
    with scenarios {
  with_players(() => expect_planned_with("--seed {seed} --shuffles {shuffles}", Draw {
    seed,
    shuffles,
  }))
}

test "the seed and the shuffles have defaults, and can be below or above them" with scenarios {
  (options, draw) = each(
    ("", Draw { seed: 1, shuffles: 1000 }),
    ("--seed 0 --shuffles 1", Draw { seed: 0, shuffles: 1 }),
    ("--seed 2 --shuffles 999", Draw { seed: 2, shuffles: 999 }),
    ("--seed 4294967295 --shuffles 1001", Draw { seed: 4294967295, shuffles: 1001 }),
  )
  with_players(() => expect_planned_with(options, draw))
}

fn expect_planned_with(options: Str, draw: Draw) {
  _ = output_of("{plan_league} {options}")
  expect read_file("league.json") == json.encode(League.plan(roster.parse(players), 3, draw)) + "\n"
}

test "the cards name each player once in each round" with scenarios {
  with_players(() => {
    _ = output_of(plan_league)
    rounds = [1, 2, 3].map(round => output_of("cards league.json {round}"))
    expect rounds.all(printed => players.lines().all(name => printed.count(name) == 1))
    expect output_of("cards league.json") == rounds.join("")
    expect run_command("cards league.json 4") == refusal("there's no round 4: the last is round 3")
  })
}

// Returns a file for three members and one round, whose accepted seating has these tables.
fn league_file_with(tables: Str) -> Text {
  `{"members":[{"name":"A"},{"name":"B"},{"name":"C"}],"draw":{"seed":1,"shuffles":1},"played":0,`
    + `"rounds":[{"tables":`
    + tables
    + `}],"old_rounds":[{"tables":[[0,1,2]]}]}`
}

test "a league file that's damaged or breaks a rule is refused" with scenarios {
  with_players(() => {
    write_file("league.json", league_file_with("[[2,0,1]]"))
    expect output_of("cards league.json").contains("Seat 1  C")

    for tables in ["[[2,0,1]", "[[2,0,0]]", "[[2,0,7]]", "[[2,0,-1]]", "[[2,0],[1]]", "[]"] {
      write_file("league.json", league_file_with(tables))
      outcome = run_command("cards league.json")
      expect outcome.exit_code == 1 and outcome.stderr.contains("isn't a valid league file")
    }
  })
}

test "a league file in which two members have one name is refused" with scenarios {
  with_players(() => {
    saved = league_file_with("[[2,0,1]]").replace(`"C"`, each(`"A"`, `"b"`, `" B "`))
    write_file("league.json", saved)
    outcome = run_command(each("cards league.json", "played league.json 1"))
    expect outcome.exit_code == 1 and outcome.stderr.contains("isn't a valid league file")
    expect read_file("league.json") == saved
  })
}

test "rounds stay played" with scenarios {
  with_players(() => {
    expect run_command("played league.json 1") == refusal(`"league.json": no such file or folder`)
    _ = output_of(plan_league)
    expect output_of("played league.json 2")
      == "The rounds up to round 2 are played, and won't change.\n"

    saved = read_file("league.json") else panic("the league is gone")
    expect saved.contains(`"played":2`)
    _ = output_of("played league.json 1")
    expect run_command("played league.json 4") == refusal("there's no round 4: the last is round 3")
    expect read_file("league.json") == saved
  })
}

test "played names the last round that's locked, even if it's given an earlier one" with scenarios {
  with_players(() => {
    _ = output_of("plan league.json --players players.txt --rounds 6")
    for (given, locked) in [(3, 3), (1, 3), (3, 3), (6, 6), (1, 6)] {
      expect output_of("played league.json {given}")
        == "The rounds up to round {locked} are played, and won't change.\n"
    }
  })
}

test "a departure changes only the later cards" with scenarios {
  with_players(() => {
    _ = output_of(plan_league)
    first_round = output_of("cards league.json 1")
    expect output_of("leave league.json JÖRG --after 1").starts_with("Replanned from round 2")
    expect output_of("cards league.json 1") == first_round

    printed = output_of("cards league.json")
    expect players.lines().all(name => printed.count(name) == if name == "Jörg" { 1 } else { 3 })
  })
}

test "a player who is on two joined lists isn't seated twice" with scenarios {
  with_players(() => {
    // A Windows editor began each list with a byte-order mark.
    write_file("players.txt", "\u{feff}Resi\r\nSepp\r\nVroni\r\n" + "\u{feff}Resi\r\n")
    expect run_command(plan_league) == refusal("the name on line 4 is already on line 1")
  })
}

test "a line that looks blank gets no seat" with scenarios {
  with_players(() => {
    write_file("players.txt", "{players}\u{200b}\n")
    expect output_of(plan_league).starts_with("Seated 9 players")
  })
}

test "a player whose name was pasted in can leave by the name on their card" with scenarios {
  (pasted, typed) = each(("Ober\u{ad}maier", "Obermaier"), ("Ho\u{fb00}mann", "Hoffmann"))
  with_players(() => {
    write_file("players.txt", "{players}{pasted}\n")
    _ = output_of(plan_league)
    _ = output_of("leave league.json {typed} --after 1")
    expect output_of("cards league.json").count(pasted) == 1
  })
}

test "a name is the same with a curly apostrophe, or spaces around its marks" with scenarios {
  (entered, typed) =
    each(("H. Maier", "H.Maier"), ("Huber-Maier", "Huber - Maier"), ("D'Angelo", "D’Angelo"))
  with_players(() => {
    write_file("players.txt", "Anna Maria\nAnnamaria\n{entered}\n{typed}\n")
    expect run_command(plan_league) == refusal("the name on line 4 is already on line 3")

    write_file("players.txt", "Anna Maria\nAnnamaria\nResi\n{entered}\n")
    _ = output_of(plan_league)
    outcome = run_command("join league.json '{typed}' --from 1")
    expect outcome.exit_code == 1 and outcome.stderr.contains("there's already a member named")

    for (command, seats) in [
      ("leave league.json '{typed}' --after 1", 1),
      ("back league.json '{typed}' --from 2", 3),
      ("away league.json '{typed}' --from 2 --to 2", 2),
    ] {
      _ = output_of(command)
      expect output_of("cards league.json").count(entered) == seats
    }
  })
}

test "a departure that's refused says why, and changes nothing" with scenarios {
  with_players(() => {
    for command in [plan_league, "played league.json 1", "leave league.json Resi --after 1"] {
      _ = output_of(command)
    }

    saved = read_file("league.json")
    for (arguments, reason) in [
      ("Sepp --after 0", "round 1 has been played, so nobody can leave before it"),
      ("Sepp --after 3", "there's nothing to replan: the last round is round 3"),
      ("Sepp Alois --after 1", "nobody in this league is named Alois"),
      ("Resi --after 2", "there's already no seat for Resi after round 1"),
      (
        "Sepp Vroni Xaver --after 2",
        "round 3 can't be seated: tables of three or four can't hold exactly 5",
      ),
    ] {
      expect run_command("leave league.json {arguments}") == refusal(reason)
      expect read_file("league.json") == saved
    }
  })
}

test "attendance lists each member's rounds, in the order of the players' file" with scenarios {
  with_players(() => {
    _ = output_of(plan_league)
    for departure in ["Sepp --after 0", "Vroni --after 1", "Jörg --after 2"] {
      _ = output_of("leave league.json {departure}")
    }

    expect output_of("attendance league.json") == """
      Resi: 1-3
      Sepp: none
      Vroni: 1
      Xaver: 1-3
      Zenzi: 1-3
      Jörg: 1-2
      Wastl: 1-3
      Liesl: 1-3
      Korbinian: 1-3

      """
  })
}

test "the first line names one round, several, or all from one on" {
  (from, to, rounds) =
    each((3, 3, "round 3"), (3, 4, "rounds 3 to 4"), (3, 5, "from round 3"), (5, 5, "from round 5"))
  expect reprint_notice(Span { from, to }, 5) == "Replanned {rounds}, so print those cards again."
}

test "an absence changes no earlier card, and only takes the seats that it names" with scenarios {
  with_players(() => {
    _ = output_of(plan_league)
    first_round = output_of("cards league.json 1")
    expect output_of("away league.json JÖRG resi Jörg --from 2 --to 2")
      .starts_with("Replanned round 2, so print those cards again.\nRepeated pairings: ")
    expect output_of("cards league.json 1") == first_round

    (second, third) = (output_of("cards league.json 2"), output_of("cards league.json 3"))
    expect players.lines().filter(name => not second.contains(name)) == ["Resi", "Jörg"]
    expect players.lines().all(name => third.count(name) == 1)
    expect output_of("attendance league.json").starts_with("Resi: 1, 3\nSepp: 1-3\n")
  })
}

test "an absence may overlap another, and a departure takes the seats after it too" with scenarios {
  set_time_limit(120s)
  with_players(() => {
    _ = output_of("plan league.json --players players.txt --rounds 8")
    for (command, rounds) in [
      ("away league.json Resi --from 3 --to 3", "1-2, 4-8"),
      ("away league.json Resi --from 6 --to 6", "1-2, 4-5, 7-8"),
      ("away league.json Resi --from 3 --to 4", "1-2, 5, 7-8"),
      ("leave league.json Resi --after 5", "1-2, 5"),
      ("away league.json Resi --from 5 --to 7", "1-2"),
    ] {
      _ = output_of(command)
      expect output_of("attendance league.json").starts_with("Resi: {rounds}\n")
    }

    expect run_command("leave league.json Resi --after 3")
      == refusal("there's already no seat for Resi after round 2")
  })
}

test "an absence that's refused says why, and changes nothing" with scenarios {
  with_players(() => {
    for command in [plan_league, "played league.json 1", "away league.json Resi --from 2 --to 3"] {
      _ = output_of(command)
    }

    saved = read_file("league.json")
    for (arguments, reason) in [
      ("Sepp --from 1 --to 2", "round 1 has been played, so its seats can't change"),
      ("Sepp --from 4 --to 5", "there's no round 4: the last is round 3"),
      ("Sepp --from 2 --to 5", "there's no round 5: the last is round 3"),
      ("Sepp --from 3 --to 2", "--to is round 2, which is before round 3"),
      ("Sepp Alois --from 2 --to 2", "nobody in this league is named Alois"),
      ("Sepp Resi --from 2 --to 2", "there's already no seat for Resi in round 2"),
      ("Resi --from 2 --to 3", "there's already no seat for Resi in rounds 2 to 3"),
      (
        "Sepp Vroni Xaver --from 3 --to 3",
        "round 3 can't be seated: tables of three or four can't hold exactly 5",
      ),
    ] {
      expect run_command("away league.json {arguments}") == refusal(reason)
      expect read_file("league.json") == saved
    }

    expect run_command("away league.json Sepp --from 2").exit_code == 2
  })
}

test "a member comes back for just the rounds that are named" with scenarios {
  set_time_limit(120s)
  with_players(() => {
    _ = output_of("plan league.json --players players.txt --rounds 8")
    for (command, rounds) in [
      ("away league.json Resi --from 2 --to 6", "1, 7-8"),
      ("back league.json RESI --from 4 --to 4", "1, 4, 7-8"),
      ("leave league.json Resi --after 2", "1"),  // That includes the planned returns.
      ("back league.json Resi --from 5 --to 6", "1, 5-6"),
      ("back league.json Resi --from 6", "1, 5-8"),
      ("leave league.json Resi --after 0", "none"),
      ("back league.json Resi --from 1", "1-8"),
    ] {
      _ = output_of(command)
      expect output_of("attendance league.json").starts_with("Resi: {rounds}\n")
    }
  })
}

test "a return that's refused says why, and changes nothing" with scenarios {
  with_players(() => {
    departure = "leave league.json Resi Vroni Xaver Zenzi Jörg --after 2"
    for command in [plan_league, "played league.json 1", departure] { _ = output_of(command) }

    saved = read_file("league.json")
    for (arguments, reason) in [
      ("Resi --from 1", "round 1 has been played, so its seats can't change"),
      ("Resi --from 4", "there's no round 4: the last is round 3"),
      ("Resi --from 3 --to 4", "there's no round 4: the last is round 3"),
      ("Resi --from 3 --to 2", "--to is round 2, which is before round 3"),
      ("Resi Alois --from 3", "nobody in this league is named Alois"),
      ("Resi Sepp --from 2", "there's already a seat for Sepp in rounds 2 to 3"),
      ("Resi --from 2 --to 2", "there's already a seat for Resi in round 2"),
      ("Resi --from 2", "round 3 can't be seated: tables of three or four can't hold exactly 5"),
    ] {
      expect run_command("back league.json {arguments}") == refusal(reason)
      expect read_file("league.json") == saved
    }
  })
}

test "newcomers play just their rounds, and are then members like any other" with scenarios {
  with_players(() => {
    _ = output_of(plan_league)
    first_round = output_of("cards league.json 1")
    _ = output_of("join league.json ' Toni Eder ' Alois --from 2 --to 2")
    _ = output_of("join league.json Kathi --from 2")
    expect output_of("cards league.json 1") == first_round
    expect output_of("attendance league.json")
      .ends_with("1-3\nToni Eder: 2\nAlois: 2\nKathi: 2-3\n")

    _ = output_of("back league.json 'toni eder' --from 1")
    _ = output_of("leave league.json Kathi --after 1")
    expect output_of("attendance league.json").ends_with("Toni Eder: 1-3\nAlois: 2\nKathi: none\n")
  })
}

test "a newcomer who's refused is told why, and isn't added" with scenarios {
  with_players(() => {
    departure = "leave league.json Resi Vroni Xaver Zenzi Jörg --after 2"
    for command in [plan_league, "played league.json 1", departure] { _ = output_of(command) }

    saved = read_file("league.json")
    for (arguments, reason) in [
      ("Toni --from 1 --to 2", "round 1 has been played, so its seats can't change"),
      ("Toni --from 4", "there's no round 4: the last is round 3"),
      ("Toni --from 2 --to 4", "there's no round 4: the last is round 3"),
      ("Toni --from 3 --to 2", "--to is round 2, which is before round 3"),
      ("Toni --from 2", "round 3 can't be seated: tables of three or four can't hold exactly 5"),
      ("Toni '' --from 3", "a name can't be blank"),
      ("Toni 'A\tB' --from 3", `the name "A\x09B" has a control character, such as a tab`),
      ("Toni TONI --from 3", "the name TONI is given twice"),
      ("Toni JÖRG --from 3", `there's already a member named "Jörg"`),
    ] {
      expect run_command("join league.json {arguments}") == refusal(reason)
      expect read_file("league.json") == saved
    }
  })
}

test "an option that's given twice is a wrong command line, and saves nothing" with scenarios {
  with_players(() => {
    for command in [plan_league, "leave league.json Resi --after 1"] { _ = output_of(command) }

    saved = read_file("league.json")
    plan_another = "plan another.json --players players.txt --rounds 3"
    for (arguments, option) in [
      ("away league.json Sepp --from 2 --to 2 Vroni --from 3 --to 3", "--from"),
      ("away league.json Sepp --from 2 --to 2 --to 3", "--to"),
      ("leave --after 1 league.json Sepp --after 1", "--after"),
      ("back league.json Resi --from=2 --from 3", "--from"),
      ("back league.json Resi --from 2 --to 2 --to=2", "--to"),
      ("join league.json Toni --from 2 Kathi --from 3", "--from"),
      ("join league.json Toni --to 3 --from 2 --to 2", "--to"),
      ("{plan_another} --players players.txt", "--players"),
      ("{plan_another} --rounds 4", "--rounds"),
      ("{plan_another} --seed 1 --seed 1", "--seed"),
      ("{plan_another} --shuffles 5 --shuffles 1000", "--shuffles"),
    ] {
      outcome = run_command(arguments)
      expect outcome.exit_code == 2 and outcome.stdout == ""
      expect outcome.stderr.contains("{option} was given twice")
      expect read_file("league.json") == saved and read_file("another.json") is none
    }
  })
}

// Ten or more can lose four and still be seated.
type Founders = Int where 10 <= it <= 14

type Event =
  | play(Day)
  | leave(pick: u8, before: Day)
  | away(pick: u8, Day, Day)
  | back(pick: u8, Day, Day)
  | join(Day, Day)

type Day = Int where 1 <= it <= 4

test "the cards keep every rule through a season" (
  founders: Founders,
  seed: u32,
  events: [Event; 4],
) with scenarios {
  set_time_limit(120s)
  with_players(() => {
    // Some names begin with others, as P1 and P10 do.
    var names = List<Text>.filled_by(founders, player => "P{founders - player}")
    write_file("players.txt", names.join("\n"))
    _ = output_of("plan league.json --players players.txt --rounds 4 --seed {seed}")
    var playing = List.filled(4, names), played = 0
    var cards = checked_cards(names, playing)
    for event in events {
      var (kept, end) = (4, 4)
      match event {
        :play(round) => {
          _ = output_of("played league.json {round}")
          played = max(played, round)
        }
        :leave(pick, before) => {
          (name, after) = (names[Int(pick) % names.size], before - 1)
          is_allowed = after >= played and playing[after..].any(round => round.has(name))
          outcome = run_command("leave league.json {name.lower_ascii()} --after {after}")
          expect outcome.exit_code == if is_allowed { 0 } else { 1 }
          if is_allowed {
            for edit round in playing[after..] { round.retain(other => other != name) }
            (kept, end) = (after, checked_report(outcome.stdout, names, after + 1, 4))
          }
        }
        :away(pick, one, another) | :back(pick, one, another) => {
          (name, from, to) = (names[Int(pick) % names.size], min(one, another), max(one, another))
          (command, has_seat) = if event is :back(_, _, _) {
            ("back", true)
          } else {
            ("away", false)
          }

          is_allowed =
            from > played and playing[from - 1..to].any(round => round.has(name) != has_seat)
          outcome =
            run_command("{command} league.json {name.lower_ascii()} --from {from} --to {to}")
          expect outcome.exit_code == if is_allowed { 0 } else { 1 }
          if is_allowed {
            for edit round in playing[from - 1..to] {
              round.retain(other => other != name)
              if has_seat { round.push(name) }
            }

            (kept, end) = (from - 1, checked_report(outcome.stdout, names, from, to))
          }
        }
        :join(one, another) => {
          (name, from, to) = ("P{names.size + 1}", min(one, another), max(one, another))
          outcome = run_command("join league.json {name} --from {from} --to {to}")
          expect outcome.exit_code == if from > played { 0 } else { 1 }
          if from > played {
            names.push(name)
            for edit round in playing[from - 1..to] { round.push(name) }
            (kept, end) = (from - 1, checked_report(outcome.stdout, names, from, to))
          }
        }
      }

      earlier = replace(edit cards, checked_cards(names, playing))
      expect cards[..kept] == earlier[..kept] and cards[end..] == earlier[end..]
    }
  })
}

table Write    | arguments: Str {
  plan         | plan_league
  play         | "played league.json 2"
  resi_leaves  | "leave league.json Resi --after 1"
  sepp_leaves  | "leave league.json Sepp --after 2"
  resi_is_away | "away league.json Resi --from 2 --to 2"
  resi_is_back | "back league.json Resi --from 2"
  toni_joins   | "join league.json Toni --from 2"
}

test "two commands at once act as if one ran after the other" (first: Write, second: Write)
    with scenarios {
  set_time_limit(120s)
  with_players(() => {
    if first is not :plan { _ = output_of(plan_league) }
    check_concurrent(first.arguments, second.arguments)
  })
}

test "whatever fails, the league is the old one or the new one" with scenarios {
  write = each(Write.plan, Write.play, Write.sepp_leaves)
  with_players(() => {
    if write is not :plan { _ = output_of(plan_league) }
    check_all_or_nothing(write.arguments)
  })
}

test "whatever fails, a newcomer is added with their seats or not at all" with scenarios {
  with_players(() => {
    // One table needs no search, which leaves time to try every fault.
    write_file("players.txt", "Resi\nSepp\nVroni\n")
    _ = output_of(plan_league)
    check_all_or_nothing(Write.toni_joins.arguments)
  })
}

test "an older league keeps its comparison, though it's behind the old module" with scenarios {
  with_players(() => {
    write_file("league.json", saved_with_early_repeats)
    expect output_of("compare league.json") == """
      Repeated pairings               Old module  Accepted
      Round 1, 10 players                      0         0
      Round 2, 10 players                      1         2
      Round 3, 10 players                      1         3
      Round 4, 10 players                      3         6
      Round 5, 10 players                     10        10
      Round 6, 10 players                     12         7
      Round 7, 10 players                     12        11
      Round 8, 10 players                     12        12
      Total                                   51        51

      Turns each at tables for three      1 to 6    4 to 5

      """

    write_file("league.json", saved_with_many_turns)
    expect output_of("compare league.json").ends_with("0 to 2    0 to 3\n")
  })
}

test "an older league keeps its cards, and its rounds can be recorded as played" with scenarios {
  (saved, third_table) = each(
    (saved_with_early_repeats, "Xaver Brandl, Korbinian Grünwald, Traudl Hofer"),
    (saved_with_many_turns, "H, B, D"),
  )
  with_players(() => {
    write_file("league.json", saved)
    expect read_cards(output_of("cards league.json 1"), 1)[2].join(", ") == third_table

    _ = output_of("played league.json 2")
    expect read_file("league.json")
      == saved.replace("\n", "").replace(`"played":0`, `"played":2`) + "\n"
  })
}

const nine_over_eight_rounds = """
  Repeated pairings               Old module  Accepted
  Round 1, 9 players                       0         0
  Round 2, 9 players                       0         0
  Round 3, 9 players                       0         0
  Round 4, 9 players                       0         0
  Round 5, 9 players                       9         9
  Round 6, 9 players                       9         9
  Round 7, 9 players                       9         9
  Round 8, 9 players                       9         9
  Total                                   36        36

  Turns each at tables for three           8         8

  """

test "nine players don't meet again until round 5" with scenarios {
  with_players(() => {
    expect plan_for(members: 9, rounds: 8)
      == "Seated 9 players for 8 rounds.\nRepeated pairings: 36 (the old module had 36).\n"
    expect output_of("compare league.json") == nine_over_eight_rounds
  })
}

test "a departure brings an older league's repeats into line" with scenarios {
  with_players(() => {
    write_file("league.json", saved_with_early_repeats)
    expect output_of("leave league.json 'Traudl Hofer' --after 0") == """
      Replanned from round 1, so print those cards again.
      Repeated pairings: 36 (the old module had 36).

      """
    expect output_of("compare league.json") == nine_over_eight_rounds
  })
}

test "sixteen players still have no repeats in five rounds" with scenarios {
  with_players(() => {
    expect plan_for(members: 16, rounds: 5)
      == "Seated 16 players for 5 rounds.\nRepeated pairings: 0 (the old module had 19).\n"
  })
}

test "none of eleven players sits at the table for three all evening" with scenarios {
  with_players(() => {
    expect plan_for(members: 11, rounds: 3)
      == "Seated 11 players for 3 rounds.\nRepeated pairings: 5 (the old module had 5).\n"
    expect output_of("compare league.json") == """
      Repeated pairings               Old module  Accepted
      Round 1, 11 players                      0         0
      Round 2, 11 players                      2         2
      Round 3, 11 players                      3         3
      Total                                    5         5

      Turns each at tables for three      0 to 2    0 to 2

      """
  })
}

test "nor does one of them after a twelfth has left" with scenarios {
  // Crossing L off these cards would save a repeat, but give B all three turns.
  rounds = `[{"tables":[[4,2,9,5],[0,10,8,6],[7,1,3,11]]},`
    + `{"tables":[[3,5,0,10],[8,2,7,4],[9,1,6,11]]},{"tables":[[2,6,3,4],[7,9,10,0],[1,5,8,11]]}]`
  members = "A B C D E F G H I J K L".words().map(name => "\{\"name\":\"{name}\"}").join(",")
  with_players(() => {
    write_file(
      "league.json",
      """
        \{"members":[{members}],"draw":\{"seed":1,"shuffles":1000},"played":0,
        "rounds":{rounds},"old_rounds":{rounds}}
        """,
    )
    _ = output_of("leave league.json L --after 0")
    expect output_of("compare league.json").ends_with("0 to 2    0 to 2\n")
  })
}

test "an older league takes an absence, a return and a newcomer" with scenarios {
  with_players(() => {
    write_file("league.json", saved_with_a_departure)
    expect output_of("away league.json bert --from 2 --to 3")
      == replanned("rounds 2 to 3", repeats: 18)
    expect output_of("back league.json Dora --from 6") == replanned("from round 6", repeats: 21)
    expect run_command("join league.json 'Toni Eder' --from 2 --to 4")
      == refusal("round 4 can't be seated: tables of three or four can't hold exactly 5")
    expect output_of("join league.json 'Toni Eder' --from 2 --to 3")
      == replanned("rounds 2 to 3", repeats: 24)
    expect run_command("join league.json 'Anna  huber' --from 5 --to 5")
      == refusal(`there's already a member named "Anna Huber"`)
    expect run_command("away league.json Cilli --from 1 --to 2")
      == refusal("round 1 has been played, so its seats can't change")
    expect output_of("attendance league.json")
      == "Anna Huber: 1-6\nBert: 1, 4-6\nCilli: 1-6\nDora: 1-4, 6\nToni Eder: 2-3\n"
    expect output_of("compare league.json") == """
      Repeated pairings               Old module  Accepted
      Round 1, 4 players, played               0         0
      Round 2, 4 players                       3         3
      Round 3, 4 players                       6         6
      Round 4, 4 players                       6         6
      Round 5, 3 players                       3         3
      Round 6, 4 players                       6         6
      Total                                   24        24

      Turns each at tables for three      0 to 1    0 to 1

      """
  })
}

test "an older league with two spellings of a name opens, but takes no third" with scenarios {
  with_players(() => {
    write_file("league.json", saved_with_both_spellings)
    expect output_of("played league.json 1")
      == "The rounds up to round 3 are played, and won't change.\n"
    expect run_command("join league.json 'D’ Angelo' --from 4 --to 4")
      == refusal(`there's already a member named "D'Angelo"`)
    expect run_command("join league.json 'H . Maier' --from 4 --to 4").exit_code == 1
    expect output_of("back league.json h.maier 'Huber - Maier' --from 4")
      == replanned("from round 4", repeats: 24)
    expect output_of("attendance league.json")
      == "H. Maier: 1-5\nH.Maier: 1-5\nHuber-Maier: 1-5\nD'Angelo: 1-5\n"
  })
}

test "one of sixteen misses an evening and withdraws that, and no other card changes"
    with scenarios {
  with_players(() => {
    write_file("league.json", sixteen_without_repeats)
    printed = [1, 3, 4, 5].map(round => output_of("cards league.json {round}"))
    expect read_cards(printed[1], 3)[3]
      == ["Resi Huber", "Wastl Lechner", "Jörg Weiß", "Traudl Hofer"]
    for (command, old_repeats) in [("away", 19), ("back", 18)] {
      expect output_of("{command} league.json 'Resi Huber' --from 2 --to 2")
        == replanned("round 2", 0, old_repeats)
      expect [1, 3, 4, 5].map(round => output_of("cards league.json {round}")) == printed
    }
  })
}

test "a stand-in leaves the later cards alone too" with scenarios {
  with_players(() => {
    write_file("league.json", four_over_five_rounds)
    printed = output_of("cards league.json 4")
    expect read_cards(printed, 4) == [["Dora", "Cilli", "Bert", "Anna"]]
    expect output_of("away league.json Bert --from 2 --to 3")
      == replanned("rounds 2 to 3", repeats: 18)
    expect output_of("join league.json Toni --from 3 --to 3") == replanned("round 3", repeats: 18)
    expect output_of("cards league.json 4") == printed
    expect output_of("away league.json Cilli --from 5 --to 5")
      == replanned("from round 5", repeats: 15)
  })
}

test "later cards that would be behind the old module's are replanned, and named" with scenarios {
  (members, round, named, last, repeats) = each(
    (7, 2, "rounds 2 to 3", 3, 30),
    (9, 3, "rounds 3 to 5", 5, 21),
    (9, 2, "from round 2", 6, 21),
  )
  with_players(() => {
    _ = plan_for(members, rounds: 6)
    names = List<Text>.filled_by(members, player => "P{player}")
    var playing = List.filled(6, names)
    earlier = checked_cards(names, playing)
    expect output_of("away league.json P0 --from {round} --to {round}") == replanned(named, repeats)

    playing[round - 1] = copy names[1..]
    cards = checked_cards(names, playing)
    expect cards[..round - 1] == earlier[..round - 1] and cards[last..] == earlier[last..]
  })
}
