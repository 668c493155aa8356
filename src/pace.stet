// How far a seating that's being improved is behind the old module's, round by round.
import ./repeats
import ./seating { Player, Round, Seat }

pub type Pace {
  // These are each member's table in each round. One who's absent has a negative number of their
  // own, so that one comparison says whether two members meet.
  tables: List<List<Int>>,

  // After each round, there have been this many fewer repeats than in the old seating. Exchanges
  // don't change the number of pairings, so each further pair that has met by then adds one.
  leads: List<Int>,

  // This adds up how far each lead is below 0, so it's 0 just if the seating keeps pace.
  pub readonly excess_repeats: Int,
}

pub fn Pace.new(rounds: [Round], old_rounds: [Round], members: Size) -> Pace {
  var tables = List.filled_by(members, player => List<Int>.filled(rounds.size, -1 - player))
  for index, round in rounds {
    for table, seats in round.tables {
      for player in seats { tables[player][index] = table }
    }
  }

  (counts, limits) = (repeats.running_counts(rounds), repeats.running_counts(old_rounds))
  leads = List.filled_by(rounds.size, index => limits[index] - counts[index])
  Pace { tables, leads, excess_repeats: leads.sum(lead => max(-lead, 0)) }
}

pub fn Pace.seat(edit self, index: Size, player: Player, table: Size) {
  @tables[player][index] = table
}

// Adds these changes to the leads, from the round at this index on.
pub fn Pace.change_leads(edit self, index: Size, changes: [Int]) {
  @excess_repeats += @added_excess_repeats(index, changes)
  for offset, change in changes { @leads[index + offset] += change }
}

pub fn Pace.added_excess_repeats(self, index: Size, changes: [Int]) -> Int {
  var added = 0
  for offset, change in changes {
    lead = @leads[index + offset]
    added += min(lead, 0) - min(lead + change, 0)
  }

  added
}

// Returns what an exchange would add to the leads from its round on, as far as the last that it may
// change. Each pairing that it makes or breaks counts until the first other round in which those
// two meet.
pub fn Pace.lead_changes(self, index: Size, round: Round, a: Seat, b: Seat) -> List<Int> {
  var changes = List<Int>()
  for (seat, from) in [(a, b), (b, a)] {
    (leaver, newcomer) = (round.player_at(seat), round.player_at(from))
    for other in round.tables[seat.table] {
      if other == leaver { continue }
      for (player, change) in [(leaver, -1), (newcomer, 1)] {
        reach = @first_other_meeting(index, player, other) - index
        if reach <= 0 { continue }
        changes.grow_to(reach, 0)
        changes[reach - 1] += change
      }
    }
  }

  // So far, each change is only in the last round that it counts for.
  for offset in reverse 1..changes.size { changes[offset - 1] += changes[offset] }
  changes
}

// Returns the index of the first other round in which they meet, or else the number of rounds.
fn Pace.first_other_meeting(self, index: Size, a: Player, b: Player) -> Size {
  others = @tables[b][..]
  for at, table in @tables[a] {
    if table == others[at] and at != index { return at }
  }

  others.size
}
