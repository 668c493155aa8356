// How far a seating that's being improved is behind a rival seating, round by round.
import ./repeats
import ./seating { Player, Round }

pub type Pace {
  // These are each member's table in each round. One who's absent has a negative number of their
  // own, so that one comparison says whether two members meet.
  tables: List<List<Int>>,

  // After each round, there have been this many fewer repeats than in the rival. Exchanges don't
  // change the number of pairings, so each further pair that has met by then adds one.
  leads: List<Int>,

  // This adds up the repeats too many so far, after each round, so it's 0 just if there are none.
  pub readonly arrears: Int,
}

pub fn Pace.new(rounds: [Round], rival: [Round], members: Size) -> Pace {
  var tables = List.filled_by(members, player => List<Int>.filled(rounds.size, -1 - player))
  for index, round in rounds {
    for table, seats in round.tables {
      for player in seats { tables[player][index] = table }
    }
  }

  (counts, limits) = (repeats.running_counts(rounds), repeats.running_counts(rival))
  leads = List.filled_by(rounds.size, index => limits[index] - counts[index])
  Pace { tables, leads, arrears: leads.sum(lead => max(-lead, 0)) }
}

pub fn Pace.seat(edit self, round: Size, player: Player, table: Size) {
  @tables[player][round] = table
}

// Counts that these two now meet in this round, if `change` is 1, or no longer do, if it's -1. That
// decides whether they've met from this round until the first other one in which they meet.
pub fn Pace.count_meeting(edit self, round: Size, a: Player, b: Player, change: Int) {
  others = @tables[b][..]
  edit leads = @leads[..]
  var arrears = @arrears
  for index, table in @tables[a] {
    if table == others[index] and index != round { break }
    if index < round { continue }
    lead = leads[index]
    arrears += min(lead, 0) - min(lead + change, 0)
    leads[index] = lead + change
  }

  @arrears = arrears
}
