// Each member's even share of the turns at tables for three. A round's turns are split evenly among
// those who play it, so nobody owes a turn for a round that they don't play.
import ./seating { Round, turns_at_threes }

// A share is counted in fractions of a turn, and this is a whole one.
pub const turn = 1 << 16

// Who sits where makes no difference to these.
pub fn even_shares(rounds: [Round], members: Size) -> List<Int> {
  var shares = List.filled(members, 0)
  for round in rounds {
    players = round.tables.flat_map(seats => seats)
    turns = 3 * round.tables.count(seats => seats.size == 3)
    for player in players { shares[player] += turns * turn / players.size }
  }

  shares
}

// True if these rounds share out the turns less evenly than the others, by a whole step or more.
pub fn is_less_even(rounds: [Round], others: [Round], members: Size) -> Bool {
  added_uneven_shares(rounds, others, members) >= turn
}

// Returns how much less evenly these rounds share out the turns than the others, as in
// `Score.uneven_shares`. Both must have the same players and table sizes.
pub fn added_uneven_shares(rounds: [Round], others: [Round], members: Size) -> Int {
  (now, was) = (turns_at_threes(rounds, members), turns_at_threes(others, members))
  var added = 0
  for player, share in even_shares(rounds, members) {
    added += uneven_shares(now[player], share) - uneven_shares(was[player], share)
  }

  added
}

// A player's first turn adds 0, their second 1 and so on, each less their share.
fn uneven_shares(turns: Int, share: Int) -> Int { turns * (turns - 1) / 2 * turn - turns * share }
