// Leagues that earlier versions saved.
import server/scenarios { read_file, run_command, write_file }
import ./card_reader { read_cards }
import ./running { nine_over_eight_rounds, output_of, players, refusal, replanned, with_players }
import ./saved_leagues {
  saved_with_a_departure, saved_with_both_spellings, saved_with_early_repeats,
  saved_with_many_turns,
}

test "an older league keeps its comparison, though it's behind the old module" with scenarios {
  with_players(() => {
    write_file("league.json", saved_with_early_repeats)
    expect output_of("compare league.json") == """
      Repeated pairings               Old module  Accepted
      Round 1, 10 players                      0         0
      Round 2, 10 players                      1         2
      Round 3, 10 players                      1         3
      Round 4, 10 players                      3         6
      Round 5, 10 players                     10        10
      Round 6, 10 players                     12         7
      Round 7, 10 players                     12        11
      Round 8, 10 players                     12        12
      Total                                   51        51

      Turns each at tables for three      1 to 6    4 to 5

      """

    write_file("league.json", saved_with_many_turns)
    expect output_of("compare league.json").ends_with("0 to 2    0 to 3\n")
  })
}

test "an older league keeps its cards, and its rounds can be recorded as played" with scenarios {
  (saved, third_table) = each(
    (saved_with_early_repeats, "Xaver Brandl, Korbinian Grünwald, Traudl Hofer"),
    (saved_with_many_turns, "H, B, D"),
  )
  with_players(() => {
    write_file("league.json", saved)
    expect read_cards(output_of("cards league.json 1"), 1)[2].join(", ") == third_table

    _ = output_of("played league.json 2")
    expect read_file("league.json")
      == saved.replace("\n", "").replace(`"played":0`, `"played":2`) + "\n"
  })
}

test "a departure brings an older league's repeats into line" with scenarios {
  with_players(() => {
    write_file("league.json", saved_with_early_repeats)
    expect output_of("leave league.json 'Traudl Hofer' --after 0") == """
      Replanned from round 1, so print those cards again.
      Repeated pairings: 36 (the old module had 36).

      """
    expect output_of("compare league.json") == nine_over_eight_rounds
  })
}

test "an older league takes an absence, a return and a newcomer" with scenarios {
  with_players(() => {
    write_file("league.json", saved_with_a_departure)
    expect output_of("away league.json bert --from 2 --to 3")
      == replanned("rounds 2 to 3", repeats: 18)
    expect output_of("back league.json Dora --from 6") == replanned("from round 6", repeats: 21)
    expect run_command("join league.json 'Toni Eder' --from 2 --to 4")
      == refusal("round 4 can't be seated: tables of three or four can't hold exactly 5")
    expect output_of("join league.json 'Toni Eder' --from 2 --to 3")
      == replanned("rounds 2 to 3", repeats: 24)
    expect run_command("join league.json 'Anna  huber' --from 5 --to 5")
      == refusal(`there's already a member named "Anna Huber"`)
    expect run_command("away league.json Cilli --from 1 --to 2")
      == refusal("round 1 has been played, so its seats can't change")
    expect output_of("attendance league.json")
      == "Anna Huber: 1-6\nBert: 1, 4-6\nCilli: 1-6\nDora: 1-4, 6\nToni Eder: 2-3\n"
    expect output_of("compare league.json") == """
      Repeated pairings               Old module  Accepted
      Round 1, 4 players, played               0         0
      Round 2, 4 players                       3         3
      Round 3, 4 players                       6         6
      Round 4, 4 players                       6         6
      Round 5, 3 players                       3         3
      Round 6, 4 players                       6         6
      Total                                   24        24

      Turns each at tables for three      0 to 1    0 to 1

      """
  })
}

test "an older league with two spellings of a name opens, but takes no third" with scenarios {
  with_players(() => {
    write_file("league.json", saved_with_both_spellings)
    expect output_of("played league.json 1")
      == "The rounds up to round 3 are played, and won't change.\n"
    expect run_command("join league.json 'D’ Angelo' --from 4 --to 4")
      == refusal(`there's already a member named "D'Angelo"`)
    expect run_command("join league.json 'H . Maier' --from 4 --to 4").exit_code == 1
    expect output_of("back league.json h.maier 'Huber - Maier' --from 4")
      == replanned("from round 4", repeats: 24)
    expect output_of("attendance league.json")
      == "H. Maier: 1-5\nH.Maier: 1-5\nHuber-Maier: 1-5\nD'Angelo: 1-5\n"
  })
}
