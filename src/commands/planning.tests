// Planning a season, printing its cards and recording its rounds as played.
import json
import server/scenarios { CommandResult, read_file, run_command, write_file }
import ../league { League }
import ../old_plan { Draw }
import ../roster
import ./running {
  nine_over_eight_rounds, output_of, plan_for, plan_league, players, refusal, with_players,
}
import ./saved_leagues { saved_with_a_long_name }

test "a plan is saved, and never replaces another" with scenarios {
  with_players(() => {
    expect run_command(plan_league) == CommandResult {
      stdout: "Seated 9 players for 3 rounds.\nRepeated pairings: 0 (the old module had 0).\n",
    }

    saved = read_file("league.json")
    expect run_command("{plan_league} --seed 2") == refusal(`"league.json": it already exists`)
    expect saved is not none and read_file("league.json") == saved
  })
}

test "a plan that's refused saves nothing" with scenarios {
  with_players(() => {
    expect run_command("plan league.json --players players.txt --rounds 0").exit_code == 2
    expect run_command(
      "plan league.json --players players.txt --rounds {Int.max_value()}"
    ).exit_code == 2
    expect run_command("plan league.json --players nobody.txt --rounds 3")
      == refusal(`"nobody.txt": no such file or folder`)

    write_file("players.txt", "A\nB\nC\nD\nE\n")
    expect run_command(plan_league)
      == refusal("round 1 can't be seated: tables of three or four can't hold exactly 5")

    write_file("players.txt", "A\nB\na\n")
    expect run_command(plan_league) == refusal("the name on line 3 is already on line 1")
    expect read_file("league.json") is none
  })
}

type FewShuffles = Int where 1 <= it <= 2000

fn expect_planned_with(options: Str, draw: Draw) {
  _ = output_of("{plan_league} {options}")
  expect read_file("league.json") == json.encode(League.plan(roster.parse(players), 3, draw)) + "\n"
}

test "a plan uses the seed and the shuffles that it's given" (seed: u32, shuffles: FewShuffles)
    with scenarios {
  with_players(() => expect_planned_with("--seed {seed} --shuffles {shuffles}", Draw {
    seed,
    shuffles,
  }))
}

test "the seed and the shuffles have defaults, and can be below or above them" with scenarios {
  (options, draw) = each(
    ("", Draw { seed: 1, shuffles: 1000 }),
    ("--seed 0 --shuffles 1", Draw { seed: 0, shuffles: 1 }),
    ("--seed 2 --shuffles 999", Draw { seed: 2, shuffles: 999 }),
    ("--seed 4294967295 --shuffles 1001", Draw { seed: 4294967295, shuffles: 1001 }),
  )
  with_players(() => expect_planned_with(options, draw))
}

test "nine players don't meet again until round 5" with scenarios {
  with_players(() => {
    expect plan_for(members: 9, rounds: 8)
      == "Seated 9 players for 8 rounds.\nRepeated pairings: 36 (the old module had 36).\n"
    expect output_of("compare league.json") == nine_over_eight_rounds
  })
}

test "sixteen players still have no repeats in five rounds" with scenarios {
  with_players(() => {
    expect plan_for(members: 16, rounds: 5)
      == "Seated 16 players for 5 rounds.\nRepeated pairings: 0 (the old module had 19).\n"
  })
}

test "none of eleven players sits at the table for three all evening" with scenarios {
  with_players(() => {
    expect plan_for(members: 11, rounds: 3)
      == "Seated 11 players for 3 rounds.\nRepeated pairings: 5 (the old module had 5).\n"
    expect output_of("compare league.json") == """
      Repeated pairings               Old module  Accepted
      Round 1, 11 players                      0         0
      Round 2, 11 players                      2         2
      Round 3, 11 players                      3         3
      Total                                    5         5

      Turns each at tables for three      0 to 2    0 to 2

      """
  })
}

test "the cards name each player once in each round" with scenarios {
  with_players(() => {
    _ = output_of(plan_league)
    rounds = [1, 2, 3].map(round => output_of("cards league.json {round}"))
    expect rounds.all(printed => players.lines().all(name => printed.count(name) == 1))
    expect output_of("cards league.json") == rounds.join("")
    expect run_command("cards league.json 4") == refusal("there's no round 4: the last is round 3")
  })
}

test "rounds stay played" with scenarios {
  with_players(() => {
    expect run_command("played league.json 1") == refusal(`"league.json": no such file or folder`)
    _ = output_of(plan_league)
    expect output_of("played league.json 2")
      == "The rounds up to round 2 are played, and won't change.\n"

    saved = read_file("league.json") else panic("the league is gone")
    expect saved.contains(`"played":2`)
    _ = output_of("played league.json 1")
    expect run_command("played league.json 4") == refusal("there's no round 4: the last is round 3")
    expect read_file("league.json") == saved
  })
}

test "played names the last round that's locked, even if it's given an earlier one" with scenarios {
  with_players(() => {
    _ = output_of("plan league.json --players players.txt --rounds 6")
    for (given, locked) in [(3, 3), (1, 3), (3, 3), (6, 6), (1, 6)] {
      expect output_of("played league.json {given}")
        == "The rounds up to round {locked} are played, and won't change.\n"
    }
  })
}

test "the cards keep their width after the longest name has left" with scenarios {
  with_players(() => {
    write_file("league.json", saved_with_a_long_name)
    expect output_of("cards league.json") == """
      ┌────────────────────────────┐
      │ Round 1, table 1           │
      ├────────────────────────────┤
      │ Seat 1  Korbinian Grünwald │
      │ Seat 2  Jörg Weiß          │
      │ Seat 3  Resi               │
      │ Seat 4  Sepp               │
      └────────────────────────────┘

      ┌────────────────────────────┐
      │ Round 2, table 1           │
      ├────────────────────────────┤
      │ Seat 1  Sepp               │
      │ Seat 2  Resi               │
      │ Seat 3  Jörg Weiß          │
      └────────────────────────────┘


      """
  })
}
