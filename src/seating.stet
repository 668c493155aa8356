// Who sits where in a round.
part proofs/seating

import ./span { Span, is_among }

// A player's position in the league's list of members.
pub type Player = Size

pub type Table = List<Player> where 3 <= it.size <= 4, "a table has three or four players"

pub data Round { tables: List<Table> }

pub fn Round.seat_count(self, player: Player) -> Int {
  @tables.sum(seats => seats.count(seated => seated == player))
}

// True if each of these players has exactly one seat, and nobody else has one.
pub fn Round.seats_exactly(self, present: [Player]) -> Bool {
  present.all(player => @seat_count(player) == 1)
    and @tables.all(seats => seats.all(player => present.has(player)))
}

// This says the same by the seats themselves, so that it doesn't rest on `seat_count`.
pub spec fn Round.has_one_seat_for(self, player: Player) -> Bool {
  @tables.any(seats => seats.has(player)) and every a: Seat {
    every b: Seat {
      if @holds(a, player) and @holds(b, player) { a == b }
    }
  }
}

spec fn Round.holds(self, seat: Seat, player: Player) -> Bool {
  seat.table < @tables.size and @tables[seat.table].get(seat.place) == player
}

pub proof fn seat_count_is_right(round: Round, player: Player) {
  claim (round.seat_count(player) == 0) == round.tables.all(seats => not seats.has(player))
  claim if round.seat_count(player) == 1 { round.has_one_seat_for(player) }
}

pub spec fn turns_of(rounds: [Round], player: Int) -> Int {
  rounds.sum(round => round.tables.sum(seats => if seats.size == 3 {
    seats.count(seated => seated == player)
  } else {
    0
  }))
}

// The sum of the squares of the members' turns at tables for three, which is lowest when they're
// shared evenly.
pub spec fn unevenness(rounds: [Round], members: Size) -> Int {
  turns_at_threes(rounds, members).sum(turns => turns * turns)
}

pub fn count_unevenness(rounds: [Round], members: Size) -> Int {
  claim result == unevenness(rounds, members)

  turns_at_threes(rounds, members).sum(turns => turns * turns)
}

// Returns how many turns each member has at a table for three.
pub fn turns_at_threes(rounds: [Round], members: Size) -> List<Int> {
  claim result.size == members
  claim every player, turns in result { turns == turns_of(rounds, player) }

  seated = rounds.flat_map(round => round.players_at_threes())
  prove every player in 0..members { seated.count_of(player) == turns_of(rounds, player) } by {
    turns_are_listed(rounds, player)
  }

  List.filled_by(members, player => seated.count(each => each == player))
}

fn Round.players_at_threes(self) -> List<Player> {
  @tables.filter(seats => seats.size == 3).flat_map(seats => seats)
}

pub data Seat { table: Size, place: Size }

pub fn Round.seats(self) -> List<Seat> {
  var seats = List<Seat>()
  for table, players in @tables {
    for place in 0..players.size { seats.push(Seat { table, place }) }
  }

  seats
}

pub fn Round.player_at(self, seat: Seat) -> Player { @tables[seat.table][seat.place] }

pub fn Round.has_sizes_of(self, other: Round) -> Bool {
  @tables.size == other.tables.size
    and every at, seats in @tables { seats.size == other.tables[at].size }
}

// True if the rounds have the same tables and players, and differ only in who sits where.
pub spec fn Round.rearranges(self, other: Round) -> Bool {
  @has_sizes_of(other) and every player: Player { @seat_count(player) == other.seat_count(player) }
}

// True if only these rounds differ, and only in who sits where.
pub spec fn only_reseats(now: [Round], was: [Round], span: Span) -> Bool {
  now.size == was.size and every index, round in was {
    if is_among(index, span.from, span.to) {
      now[index].rearranges(round)
    } else {
      now[index] == round
    }
  }
}

// True if only the round at this index differs, and only in who sits where.
pub spec fn only_reseats_one(now: [Round], was: [Round], index: Size) -> Bool {
  now.size == was.size and every at, round in was {
    if at == index { now[at].rearranges(round) } else { now[at] == round }
  }
}

pub proof fn rearranging_seats_the_same(now: Round, was: Round, present: [Player]) {
  require now.rearranges(was) and was.seats_exactly(present)
  claim now.seats_exactly(present)

  prove every player: Player { present.has(player) or was.seat_count(player) == 0 }
  prove every seats in now.tables {
    every player in seats { now.seat_count(player) > 0 }
  }
}

// Returns the round with these players crossed off and its tables for four first, or none if that
// leaves one or two players at a table.
pub fn Round.without(self, leavers: [Player]) -> Round? {
  var fours = List<Table>(), threes = List<Table>()
  for seats in @tables {
    staying = seats.filter(player => not leavers.has(player))
    match staying.size {
      4 => fours.push(staying)
      3 => threes.push(staying)
      0 => {}
      else => return none
    }
  }

  Round { tables: fours + threes }
}

pub fn Round.exchange(edit self, a: Seat, b: Seat) {
  require a.table != b.table
  claim @rearranges(old self)

  (first, second) = (@player_at(a), @player_at(b))
  @tables[a.table][a.place] = second
  @tables[b.table][b.place] = first
}
