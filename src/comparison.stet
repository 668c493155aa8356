// Sets the old module's seating beside the accepted one.
import unicode
import ./league { League }
import ./member { Member }
import ./repeats
import ./rules { turns_of_staying }
import ./seating { Round }
import ./span { number_at }

pub fn report(league: League) -> Text {
  (old_rounds, accepted) = (league.old_rounds, league.rounds)
  (old_repeats, new_repeats) = (repeats.by_round(old_rounds), repeats.by_round(accepted))
  var rows: List<List<Text>> = [["Repeated pairings", "Old module", "Accepted"]]
  for index, round in accepted {
    status = if index < league.played { ", played" } else { "" }
    label = "Round {number_at(index)}, {round.seats().size} players{status}"
    rows.push([label, "{old_repeats[index]}", "{new_repeats[index]}"])
  }

  rows.push(["Total", "{repeats.count(old_rounds)}", "{repeats.count(accepted)}"])
  rows.push([])
  rows.push([
    "Turns each at tables for three",
    turn_range(old_rounds, league.members),
    turn_range(accepted, league.members),
  ])
  unicode.format_table(rows, [:left, :right, :right])
}

fn turn_range(rounds: [Round], members: [Member]) -> Text {
  staying = turns_of_staying(rounds, members)
  (some(fewest), some(most)) = (staying.min(), staying.max()) else return "-"
  if fewest == most { "{most}" } else { "{fewest} to {most}" }
}
