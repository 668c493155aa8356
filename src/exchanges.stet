// Improves a seating by moving the players who cause repeats, or who have more than their share of
// turns at tables for three. Each pass offers every such player their best exchange with someone at
// another table. A harmful one is sometimes made too, less often in later passes, so that the
// search doesn't stop at its first dead end (simulated annealing). In the same way, it may run up a
// debt against the old seating (`Board.debt`), but only keeps a seating that has none.
import ./annealing { Annealer, Temperatures, pass_count }
import ./board { Board }
import ./score { Score, is_better, is_sure_gain, repeat_weight }
import ./seating { Round, Seat }
import ./shares { turn }
import ./span { Span, is_among }

// `draw_level` isn't held to this, since its failure costs printed cards.
const most_passes = 4_000

// These did well in trials on leagues of 7 to 99 players. No one weight for turns suited them all,
// since a heavy one can hide the seatings with the fewest repeats. So there's a search for each.
const debt_weight = 4
const turn_weights = [1, 2, 4]
const temperatures = Temperatures { first: 3.0, last: 0.3 }

// This one did well in trials of changes of attendance, in leagues of 7 to 40 players.
const shortfall_weight = 2

// These did well in trials of short changes, in leagues of 10 to 36 players. A light weight may
// never get back within the rules, and a heavy one may never get far, so there's a search for each.
const polish_shortfall_weights = [2, 4, 8]
const most_polish_passes = 20_000
const polish_temperatures = Temperatures { first: 5.0, last: 0.5 }

// True if only these rounds differ, and only in who sits where.
pub spec fn only_reseats(now: [Round], was: [Round], span: Span) -> Bool {
  now.size == was.size and every index, round in was {
    if is_among(index, span.from, span.to) {
      now[index].rearranges(round)
    } else {
      now[index] == round
    }
  }
}

// True if only the round at this index differs, and only in who sits where.
pub spec fn only_reseats_one(now: [Round], was: [Round], index: Size) -> Bool {
  now.size == was.size and every at, round in was {
    if at == index { now[at].rearranges(round) } else { now[at] == round }
  }
}

// Returns the best seating that it finds among those that are no worse than the old seating, or a
// worse one if it finds none. Only the rounds in the span change, but they all count. `stays`
// says of each member whether they stay to the end.
pub fn improve(
  start: [Round],
  old_rounds: [Round],
  span: Span,
  stays: [Bool],
  seed: u32,
) -> List<Round> {
  claim only_reseats(result, start, span)

  var board = Board(start, old_rounds, stays)
  affordable = pass_count(start, span)
  draw_level(edit board, span, affordable, seed)

  passes = min(affordable, most_passes)
  var best = board.rounds
  var best_score: Score? = if board.shortfall() == 0 { board.score } else { none }
  for turn_weight in turn_weights {
    invariant only_reseats(board.rounds, start, span) and only_reseats(best, start, span)

    var annealer = Annealer(seed, temperatures, passes)
    for _ in 0..passes {
      var is_settled = true
      for index in span.first_index()..span.end_index() {
        if offer_exchanges(edit board, index, turn_weight, edit annealer) { is_settled = false }
        if board.debt() == 0 and is_better(board.score, best_score) {
          (best, best_score) = (board.rounds, board.score)
        }
      }

      if is_settled { break }
      annealer.next_pass()
    }
  }

  best
}

// The main search goes for few repeats, so from a start that's worse than the old seating, it may
// never pass a seating that isn't. This looks for nothing else, by random exchanges, and may fail
// too.
fn draw_level(edit board: Board, span: Span, passes: Int, seed: u32) {
  claim only_reseats(board.rounds, old board.rounds, span)

  var annealer = Annealer(seed, temperatures, passes)
  for _ in 0..passes {
    for index in span.first_index()..span.end_index() {
      seats = board.rounds[index].seats()
      for seat in seats {
        if board.shortfall() == 0 { return }
        partner = seats[annealer.pick(seats.size)]
        if partner.table == seat.table { continue }
        offer = board.offer(index, seat, partner)
        if annealer.accepts(shortfall_weight * offer.added_shortfall * turn) {
          board.exchange(offer)
        }
      }
    }

    annealer.next_pass()
  }
}

// Returns whether anyone in this round had a reason to move.
fn offer_exchanges(
  edit board: Board,
  index: Size,
  turn_weight: Int,
  edit annealer: Annealer,
) -> Bool {
  claim only_reseats_one(board.rounds, old board.rounds, index)

  seats = board.rounds[index].seats()
  least_surplus = board.least_surplus_at_fours(index)
  var found_reason = false
  for seat in seats {
    if not has_reason_to_move(board, index, seat, least_surplus) { continue }
    first = annealer.pick(seats.size)  // Otherwise, ties would always go to the first tables.
    (partner, harm) = best_partner(board, index, seat, seats, first, turn_weight) else continue
    found_reason = true
    if not annealer.accepts(harm) { continue }

    // The debt is too slow to work out for every partner, so it's only asked of the best.
    offer = board.offer(index, seat, partner)
    if annealer.accepts(debt_weight * offer.added_debt * turn) { board.exchange(offer) }
  }

  found_reason
}

fn has_reason_to_move(board: Board, index: Size, seat: Seat, least_surplus: Int?) -> Bool {
  is_unfair = least_surplus is some(least) and board.is_unfair_turn(index, seat, least)
  is_unfair or board.causes_repeat(index, seat)
}

// Returns the best seat to exchange with and that exchange's harm, or none if there's one table.
// It tries the seats from position `first` on.
fn best_partner(
  board: Board,
  index: Size,
  seat: Seat,
  seats: [Seat],
  first: Size,
  turn_weight: Int,
) -> (Seat, Int)? {
  var best: (Seat, Int)? = none
  for offset in 0..seats.size {
    partner = seats[(first + offset) % seats.size]
    if partner.table == seat.table { continue }
    effect = board.effect(index, seat, partner)
    harm = harm_of(effect, turn_weight) + debt_weight * board.added_overrun(effect)
    if best is some((_, least)) and least <= harm { continue }
    best = (partner, harm)
  }

  best
}

// Harm is counted in the same fractions as a share.
fn harm_of(effect: Score, turn_weight: Int) -> Int {
  (repeat_weight * effect.repeats + effect.pile_up) * turn + turn_weight * effect.uneven_shares
}

// When few rounds can change, few seatings are no worse than the old seating. `improve` chooses
// partners without regard to the debt, and so may pass hardly any of them, or go round in circles.
// This starts from one, and returns the best that it finds with no more repeats. It tries any
// partner, and weighs an exchange's harm and its shortfall together.
pub fn polish(
  start: [Round],
  old_rounds: [Round],
  span: Span,
  stays: [Bool],
  seed: u32,
) -> List<Round> {
  claim only_reseats(result, start, span)

  var board = Board(start, old_rounds, stays)
  passes = min(pass_count(start, span), most_polish_passes)
  var walk = Walk {
    annealer: Annealer(seed, polish_temperatures, passes),
    most_repeats: board.score.repeats,
    best: board.rounds,
    best_score: board.score,
  }

  for weight in polish_shortfall_weights {
    invariant only_reseats(board.rounds, start, span)
    invariant only_reseats(walk.best, start, span)

    for pass in 0..passes {
      walk.annealer.go_to_pass(pass)
      var is_settled = true
      for index in span.first_index()..span.end_index() {
        if walk.try_exchanges(edit board, index, weight) { is_settled = false }
      }

      if is_settled { break }
    }
  }

  if board.rounds != walk.best { board = Board(walk.best, old_rounds, stays) }
  take_sure_gains(edit board, span)
  board.rounds
}

// A search by random exchanges, which remembers the best seating that it has passed.
type Walk { annealer: Annealer, most_repeats: Int, best: List<Round>, best_score: Score }

// Returns whether anyone in this round had a reason to move. `weight` is the shortfall's.
fn Walk.try_exchanges(edit self, edit board: Board, index: Size, weight: Int) -> Bool {
  claim only_reseats_one(board.rounds, old board.rounds, index)
  claim @best == old @best or only_reseats_one(@best, old board.rounds, index)

  if board.rounds[index].tables.size == 1 { return false }

  seats = board.rounds[index].seats()
  least_surplus = board.least_surplus_at_fours(index)
  var found_reason = false
  for seat in seats {
    // Anyone's move may be the one that makes up a shortfall.
    shortfall = board.shortfall()
    if shortfall == 0 and not has_reason_to_move(board, index, seat, least_surplus) { continue }
    found_reason = true
    partner = seats[@annealer.pick(seats.size)]
    if partner.table == seat.table { continue }

    // Piling up repeats counts for little here, since it only breaks ties in the rank.
    effect = board.effect(index, seat, partner)
    harm = effect.cost() + effect.pile_up * turn / 4
    most_harm = @annealer.draw_most_harm()

    // The new shortfall is slow to work out, and many exchanges are too harmful even if it's 0.
    if F64(harm - weight * shortfall * turn) > most_harm { continue }
    offer = board.offer(index, seat, partner)
    if F64(harm + weight * offer.added_shortfall * turn) > most_harm { continue }

    board.exchange(offer)
    if @prefers(board) { (@best, @best_score) = (board.rounds, board.score) }
  }

  found_reason
}

fn Walk.prefers(self, board: Board) -> Bool {
  board.debt() == 0 and board.score.repeats <= @most_repeats and is_better(board.score, @best_score)
}

// Makes exchanges that are sure gains and add no shortfall, until there are none left.
fn take_sure_gains(edit board: Board, span: Span) {
  claim only_reseats(board.rounds, old board.rounds, span)

  loop {
    score = board.score
    for index in span.first_index()..span.end_index() {
      seats = board.rounds[index].seats()
      least_surplus = board.least_surplus_at_fours(index)
      for seat in seats {
        if not has_reason_to_move(board, index, seat, least_surplus) { continue }
        for partner in seats {
          if partner.table == seat.table { continue }
          if not is_sure_gain(board.effect(index, seat, partner)) { continue }
          offer = board.offer(index, seat, partner)
          if offer.added_shortfall <= 0 { board.exchange(offer) }
        }
      }
    }

    if board.score == score { return }
  }
}
