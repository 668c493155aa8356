// Each member's even share of the turns at tables for three. A round's turns are split evenly among
// those who play it, so nobody owes a turn for a round that they don't play.
import ./seating { Round }

// A share is counted in fractions of a turn, and this is a whole one.
pub const turn = 1 << 16

// Who sits where makes no difference to these.
pub fn even_shares(rounds: [Round], members: Size) -> List<Int> {
  var shares = List.filled(members, 0)
  for round in rounds {
    players = round.tables.flat_map(seats => seats)
    turns = 3 * round.tables.count(seats => seats.size == 3)
    for player in players { shares[player] += turns * turn / players.size }
  }

  shares
}
