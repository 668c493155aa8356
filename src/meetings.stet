// How often each two members have shared a table, for the searches to look up quickly.
import ./seating { Player, Round }

// `counts` has a row for each member, as the old module expects.
pub type Meetings { members: Size, pub readonly counts: List<u32> }

pub fn Meetings.new(members: Size, rounds: [Round]) -> Meetings {
  var meetings = Meetings { members, counts: List.filled(members * members, u32(0)) }
  for round in rounds { meetings.add_round(round) }
  meetings
}

pub fn Meetings.add_round(edit self, round: Round) {
  for seats in round.tables {
    for seat, player in seats {
      for other in seats[..seat] { @add(player, other) }
    }
  }
}

pub fn Meetings.add(edit self, a: Player, b: Player) {
  @counts[a * @members + b] += 1
  @counts[b * @members + a] += 1
}

pub fn Meetings.remove(edit self, a: Player, b: Player) {
  @counts[a * @members + b] -= 1
  @counts[b * @members + a] -= 1
}

pub fn Meetings.between(self, a: Player, b: Player) -> Int { @counts[a * @members + b] }
