// Who sits where in a round.

// A player's position in the league's list of members.
pub type Player = Size

pub type Table = List<Player> where 3 <= it.size <= 4, "a table has three or four players"

pub data Round { tables: List<Table> }

pub fn Round.seat_count(self, player: Player) -> Int {
  @tables.sum(seats => seats.count(seated => seated == player))
}

// True if each of these players has exactly one seat, and nobody else has one.
pub fn Round.seats_exactly(self, present: [Player]) -> Bool {
  present.all(player => @seat_count(player) == 1)
    and @tables.all(seats => seats.all(player => present.has(player)))
}
