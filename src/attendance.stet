// Lists the rounds that each member plays.
import ./league { League, everyone_present_has_one_seat }
import ./member { Member }
import ./seating { Player }
import ./span { Span, is_among, number_at }

// Returns a line for each member.
pub fn report(league: League) -> List<Text> {
  claim result.size == league.members.size
  claim every player, member in league.members {
    result[player] == line(member, rounds_of(league, player))
  }

  List.filled_by(
    league.members.size,
    player => line(league.members[player], rounds_of(league, player)),
  )
}

fn line(member: Member, runs: [Span]) -> Text {
  listed = runs.map(run => if run.from == run.to { "{run.from}" } else { "{run.from}-{run.to}" })
  if runs.is_empty() { "{member.name}: none" } else { "{member.name}: {listed.join(", ")}" }
}

fn rounds_of(league: League, player: Player) -> List<Span> {
  require player < league.members.size

  // A round is listed just if the member is at one of its tables.
  claim every index, round in league.rounds {
    result.any(run => is_among(index, run.from, run.to))
      == round.tables.any(seats => seats.has(player))
  } by {
    everyone_present_has_one_seat(league, index, player)
  }

  // The runs are within the season and in order, and no two of them could be joined.
  claim every run in result { run.to <= league.rounds.size }
  claim every at in 1..result.size { result[at - 1].to + 1 < result[at].from }

  var runs = List<Span>()
  for index in 0..league.rounds.size {
    if not league.members[player].plays_at(index) { continue }
    number = number_at(index)
    if runs.last() is some(run) and run.end_index() == index {
      runs[runs.size - 1] = Span { from: run.from, to: number }
    } else {
      runs.push(Span { from: number, to: number })
    }
  }

  runs
}
