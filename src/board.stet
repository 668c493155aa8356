// A seating that's being improved, with running totals that say what an exchange would do.
// score.stet says what each of them means.
import ./meetings { Meetings }
import ./pace { Pace }
import ./repeats
import ./score { Score }
import ./seating { Player, Round, Seat, count_unevenness, turns_at_threes }
import ./shares { added_uneven_shares, even_shares, turn }

pub type Board {
  pub readonly rounds: List<Round>,
  pub readonly score: Score,  // This is measured from the old seating's, but `pile_up` starts at 0.
  meetings: Meetings,
  pace: Pace,
  turns: List<Int>,   // These are each member's turns at tables for three.
  shares: List<Int>,  // These are their even shares of them.
  stays: List<Bool>,  // This says which members stay to the end.
  most_turns: Int,    // This is the most that any of those has in the old seating.
  excess_turns: Int,  // This adds up the turns that they now have beyond that.
}

// Both seatings must have the same players and table sizes.
pub fn Board.new(rounds: [Round], old_rounds: [Round], stays: [Bool]) -> Board {
  members = stays.size
  var most_turns = 0, excess_turns = 0
  for player, taken in turns_at_threes(old_rounds, members) {
    if stays[player] { most_turns = max(most_turns, taken) }
  }

  turns = turns_at_threes(rounds, members)
  for player, taken in turns {
    if stays[player] { excess_turns += max(taken - most_turns, 0) }
  }

  Board {
    rounds,
    score: Score {
      repeats: repeats.count(rounds) - repeats.count(old_rounds),
      uneven_turns: (count_unevenness(rounds, members) - count_unevenness(old_rounds, members)) / 2,
      uneven_shares: added_uneven_shares(rounds, old_rounds, members),
    },
    meetings: Meetings(members, rounds),
    pace: Pace(rounds, old_rounds, members),
    turns,
    shares: even_shares(rounds, members),
    stays,
    most_turns,
    excess_turns,
  }
}

// This is 0 just if the seating keeps pace with the old one, and keeps to its limit on turns.
pub fn Board.debt(self) -> Int { @pace.excess_repeats + @excess_turns }

// This adds how much less even the turns are, so it's 0 just if the seating is no worse in any way.
pub fn Board.shortfall(self) -> Int { @debt() + max(@score.uneven_turns, 0) }

// True if this seat causes a repeat, or is an unfair turn. `least_surplus` is the round's, from
// `least_surplus_at_fours`.
pub fn Board.has_reason_to_move(self, index: Size, seat: Seat, least_surplus: Int?) -> Bool {
  is_unfair = least_surplus is some(least) and @is_unfair_turn(index, seat, least)
  is_unfair or @causes_repeat(index, seat)
}

// True if the player in this seat meets one of the table's others in another round too.
fn Board.causes_repeat(self, index: Size, seat: Seat) -> Bool {
  player = @rounds[index].player_at(seat)
  @rounds[index].tables[seat.table].any(other => @meetings.between(player, other) > 1)
}

// True if this seat is a turn at a table for three, and would be fairer for a player with `least`.
fn Board.is_unfair_turn(self, index: Size, seat: Seat, least: Int) -> Bool {
  @rounds[index].tables[seat.table].size == 3
    and @surplus(@rounds[index].player_at(seat)) > least + turn
}

// Returns how far the player's turns are above their share, in fractions of a turn.
fn Board.surplus(self, player: Player) -> Int { @turns[player] * turn - @shares[player] }

// Returns the least surplus among those who could take a turn over in this round, or none if
// there's no table for four.
pub fn Board.least_surplus_at_fours(self, index: Size) -> Int? {
  fours = @rounds[index].tables.filter(seats => seats.size == 4)
  fours.flat_map(seats => seats.map(player => @surplus(player))).min()
}

// Returns what exchanging the players in these seats would add to the score.
pub fn Board.effect(self, index: Size, a: Seat, b: Seat) -> Score {
  require a.table != b.table

  @effect_at(@rounds[index], a, from: b).plus(@effect_at(@rounds[index], b, from: a))
}

// Returns what an exchange with this effect would add to the score's overrun.
pub fn Board.added_overrun(self, effect: Score) -> Int {
  // Most exchanges move no turn, and this is asked of every partner.
  if effect.uneven_turns == 0 and effect.uneven_shares == 0 { return 0 }
  @score.plus(effect).overrun() - @score.overrun()
}

// Returns 1 for a move from a table for four to one for three, -1 for the reverse, and otherwise 0.
fn turns_gained(round: Round, from: Seat, to: Seat) -> Int {
  round.tables[from.table].size - round.tables[to.table].size
}

// Returns one table's half of an exchange, in which the player in `from` takes this seat.
fn Board.effect_at(self, round: Round, seat: Seat, from: Seat) -> Score {
  (leaver, newcomer) = (round.player_at(seat), round.player_at(from))
  var effect = Score {}
  (effect.uneven_turns, effect.uneven_shares) = match turns_gained(round, from, seat) {
    1 => (@turns[newcomer], @surplus(newcomer))
    -1 => (1 - @turns[newcomer], turn - @surplus(newcomer))
    else => (0, 0)
  }

  for other in round.tables[seat.table] {
    if other == leaver { continue }
    (gained, lost) = (@meetings.between(newcomer, other), @meetings.between(leaver, other) - 1)
    effect.repeats += Int(gained > 0) - Int(lost > 0)
    effect.pile_up += gained - lost
  }

  effect
}

// An exchange with all that it would do, which is much slower to work out than its effect alone. It
// only holds until the board changes.
pub type Offer {
  pub readonly index: Size,  // This is the round's.
  a: Seat,
  b: Seat,
  effect: Score,
  lead_changes: List<Int>,
  pub readonly added_debt: Int,
  pub readonly added_shortfall: Int,
}

pub fn Board.offer(self, index: Size, a: Seat, b: Seat) -> Offer {
  claim result.index == index

  (round, effect) = (@rounds[index], @effect(index, a, b))
  lead_changes = @pace.lead_changes(index, round, a, b)
  added_debt = @pace.added_excess_repeats(index, lead_changes)
    + @added_excess_turns(round.player_at(a), turns_gained(round, a, b))
    + @added_excess_turns(round.player_at(b), turns_gained(round, b, a))
  added_shortfall =
    added_debt + max(@score.uneven_turns + effect.uneven_turns, 0) - max(@score.uneven_turns, 0)
  Offer { index, a, b, effect, lead_changes, added_debt, added_shortfall }
}

pub fn Board.exchange(edit self, offer: Offer) {
  claim @rounds.size == old @rounds.size
  claim @rounds[offer.index].rearranges(old @rounds[offer.index])
  claim every at in 0..@rounds.size { at == offer.index or @rounds[at] == (old @rounds)[at] }

  (index, a, b) = (offer.index, offer.a, offer.b)
  @score = @score.plus(offer.effect)
  @pace.change_leads(index, offer.lead_changes)
  @count_newcomer(index, a, from: b)
  @count_newcomer(index, b, from: a)
  @rounds[index].exchange(a, b)
}

fn Board.count_newcomer(edit self, index: Size, seat: Seat, from: Seat) {
  (leaver, newcomer) = (@rounds[index].player_at(seat), @rounds[index].player_at(from))
  @add_turns(newcomer, turns_gained(@rounds[index], from, seat))
  for other in @rounds[index].tables[seat.table] {
    if other == leaver { continue }
    @meetings.remove(leaver, other)
    @meetings.add(newcomer, other)
  }

  @pace.seat(index, newcomer, seat.table)
}

fn Board.add_turns(edit self, player: Player, gained: Int) {
  @excess_turns += @added_excess_turns(player, gained)
  @turns[player] += gained
}

fn Board.added_excess_turns(self, player: Player, gained: Int) -> Int {
  if not @stays[player] { return 0 }
  max(@turns[player] + gained, @most_turns) - max(@turns[player], @most_turns)
}
