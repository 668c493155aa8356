// A seating that's being improved, with running totals that say what an exchange would do.
import ./meetings { Meetings }
import ./seating { Player, Round, Seat }

// A change in what's wrong with a seating, so lower is better. An earlier field matters more.
pub data Score {
  repeats: Int = 0,

  // A pair's first repeat adds 1, its second 2, and so on, so it's best to spread them out.
  pile_up: Int = 0,
}

pub Score is Ordered

fn Score.plus(self, other: Score) -> Score {
  Score { repeats: @repeats + other.repeats, pile_up: @pile_up + other.pile_up }
}

pub type Board {
  pub readonly rounds: List<Round>,
  pub readonly score: Score = Score {},  // This is the change since the board was made.
  meetings: Meetings,
}

pub fn Board.new(rounds: [Round], members: Size) -> Board {
  Board { rounds, meetings: Meetings(members, rounds) }
}

// True if the player in this seat meets one of the table's others in another round too.
pub fn Board.causes_repeat(self, round: Size, seat: Seat) -> Bool {
  player = @rounds[round].player_at(seat)
  @rounds[round].tables[seat.table].any(other => @meetings.between(player, other) > 1)
}

// Returns what exchanging the players in these seats would add to the score.
pub fn Board.effect(self, round: Size, a: Seat, b: Seat) -> Score {
  require a.table != b.table

  seating = @rounds[round]
  @effect_at(seating, a, seating.player_at(b)).plus(@effect_at(seating, b, seating.player_at(a)))
}

// Returns one table's half of an exchange, in which the newcomer takes this seat.
fn Board.effect_at(self, round: Round, seat: Seat, newcomer: Player) -> Score {
  leaver = round.player_at(seat)
  var effect = Score {}
  for other in round.tables[seat.table] {
    if other == leaver { continue }
    (gained, lost) = (@meetings.between(newcomer, other), @meetings.between(leaver, other) - 1)
    effect.repeats += Int(gained > 0) - Int(lost > 0)
    effect.pile_up += gained - lost
  }

  effect
}

pub fn Board.exchange(edit self, round: Size, a: Seat, b: Seat) {
  claim @rounds.size == old @rounds.size
  claim @rounds[round].rearranges(old @rounds[round])
  claim every at in 0..@rounds.size { at == round or @rounds[at] == (old @rounds)[at] }

  @score = @score.plus(@effect(round, a, b))
  @count_newcomer(round, a, @rounds[round].player_at(b))
  @count_newcomer(round, b, @rounds[round].player_at(a))
  @rounds[round].exchange(a, b)
}

fn Board.count_newcomer(edit self, round: Size, seat: Seat, newcomer: Player) {
  leaver = @rounds[round].player_at(seat)
  for other in @rounds[round].tables[seat.table] {
    if other == leaver { continue }
    @meetings.remove(leaver, other)
    @meetings.add(newcomer, other)
  }
}
