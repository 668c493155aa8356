// The main search, which every plan and replan gets. It moves the players who cause repeats, or who
// have more than their share of turns at tables for three. Each pass offers every such player their
// best exchange with someone at another table. It may run up a debt on the way, but only keeps a
// seating that has none. score.stet explains the terms.
import ./annealing { Annealer, Temperatures, pass_count }
import ./board { Board }
import ./score { Score, is_better, repeat_weight }
import ./seating { Round, Seat, only_reseats, only_reseats_one }
import ./shares { turn }
import ./span { Span }

// `draw_level` isn't held to this, since its failure costs printed cards.
const most_passes = 4_000

// These did well in trials on leagues of 7 to 99 players. No one weight for turns suited them all,
// since a heavy one can hide the seatings with the fewest repeats. So there's a search for each.
const debt_weight = 4
const turn_weights = [1, 2, 4]
const temperatures = Temperatures { first: 3.0, last: 0.3 }

// Returns the best seating that it finds among those that are no worse than the old seating, or a
// worse one if it finds none. Only the rounds in the span change, but they all count. `stays`
// says of each member whether they stay to the end.
pub fn improve(
  start: [Round],
  old_rounds: [Round],
  span: Span,
  stays: [Bool],
  seed: u32,
) -> List<Round> {
  claim only_reseats(result, start, span)

  var board = Board(start, old_rounds, stays)
  affordable = pass_count(start, span)
  draw_level(edit board, span, affordable, seed)

  passes = min(affordable, most_passes)
  var best = board.rounds
  var best_score: Score? = if board.shortfall() == 0 { board.score } else { none }
  for turn_weight in turn_weights {
    invariant only_reseats(board.rounds, start, span) and only_reseats(best, start, span)

    var annealer = Annealer(seed, temperatures, passes)
    for _ in 0..passes {
      var is_settled = true
      for index in span.first_index()..span.end_index() {
        if offer_exchanges(edit board, index, turn_weight, edit annealer) { is_settled = false }
        if board.debt() == 0 and is_better(board.score, best_score) {
          (best, best_score) = (board.rounds, board.score)
        }
      }

      if is_settled { break }
      annealer.next_pass()
    }
  }

  best
}

// Returns whether anyone in this round had a reason to move.
fn offer_exchanges(
  edit board: Board,
  index: Size,
  turn_weight: Int,
  edit annealer: Annealer,
) -> Bool {
  claim only_reseats_one(board.rounds, old board.rounds, index)

  seats = board.rounds[index].seats()
  least_surplus = board.least_surplus_at_fours(index)
  var found_reason = false
  for seat in seats {
    if not board.has_reason_to_move(index, seat, least_surplus) { continue }
    first = annealer.pick(seats.size)  // Otherwise, ties would always go to the first tables.
    (partner, harm) = best_partner(board, index, seat, seats, first, turn_weight) else continue
    found_reason = true
    if not annealer.accepts(harm) { continue }

    // The debt is too slow to work out for every partner, so it's only asked of the best.
    offer = board.offer(index, seat, partner)
    if annealer.accepts(debt_weight * offer.added_debt * turn) { board.exchange(offer) }
  }

  found_reason
}

// Returns the best seat to exchange with and that exchange's harm, or none if there's one table.
// It tries the seats from position `first` on.
fn best_partner(
  board: Board,
  index: Size,
  seat: Seat,
  seats: [Seat],
  first: Size,
  turn_weight: Int,
) -> (Seat, Int)? {
  var best: (Seat, Int)? = none
  for offset in 0..seats.size {
    partner = seats[(first + offset) % seats.size]
    if partner.table == seat.table { continue }
    effect = board.effect(index, seat, partner)
    harm = harm_of(effect, turn_weight) + debt_weight * board.added_overrun(effect)
    if best is some((_, least)) and least <= harm { continue }
    best = (partner, harm)
  }

  best
}

// Harm is counted in the same fractions as a share.
fn harm_of(effect: Score, turn_weight: Int) -> Int {
  (repeat_weight * effect.repeats + effect.pile_up) * turn + turn_weight * effect.uneven_shares
}

// This did well in trials of changes of attendance, in leagues of 7 to 40 players.
const shortfall_weight = 2

// The main search goes for few repeats, so from a start that's worse than the old seating, it may
// never pass a seating that isn't. This looks for nothing else, by random exchanges, and may fail
// too.
fn draw_level(edit board: Board, span: Span, passes: Int, seed: u32) {
  claim only_reseats(board.rounds, old board.rounds, span)

  var annealer = Annealer(seed, temperatures, passes)
  for _ in 0..passes {
    for index in span.first_index()..span.end_index() {
      seats = board.rounds[index].seats()
      for seat in seats {
        if board.shortfall() == 0 { return }
        partner = seats[annealer.pick(seats.size)]
        if partner.table == seat.table { continue }
        offer = board.offer(index, seat, partner)
        if annealer.accepts(shortfall_weight * offer.added_shortfall * turn) {
          board.exchange(offer)
        }
      }
    }

    annealer.next_pass()
  }
}
