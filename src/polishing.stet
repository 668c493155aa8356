// The further search after a short change. When few rounds can change, few seatings keep the rules.
// `exchanges.improve` chooses partners without regard to the debt, and so may pass hardly any of
// them, or go round in circles. This search tries any partner, and weighs an exchange's harm and
// its shortfall together.
import ./annealing { Annealer, Temperatures, pass_count }
import ./board { Board }
import ./score { Score, is_better, is_sure_gain }
import ./seating { Round, only_reseats, only_reseats_one }
import ./shares { turn }
import ./span { Span }

// These did well in trials of short changes, in leagues of 10 to 36 players. A light weight may
// never get back within the rules, and a heavy one may never get far, so there's a search for each.
const shortfall_weights = [2, 4, 8]
const temperatures = Temperatures { first: 5.0, last: 0.5 }
const most_passes = 20_000

// Starts from a seating that keeps the rules, and returns the best that it finds with no more
// repeats. The parameters are as for `exchanges.improve`.
pub fn polish(
  start: [Round],
  old_rounds: [Round],
  span: Span,
  stays: [Bool],
  seed: u32,
) -> List<Round> {
  claim only_reseats(result, start, span)

  var board = Board(start, old_rounds, stays)
  passes = min(pass_count(start, span), most_passes)
  var walk = Walk {
    annealer: Annealer(seed, temperatures, passes),
    most_repeats: board.score.repeats,
    best: board.rounds,
    best_score: board.score,
  }

  for weight in shortfall_weights {
    invariant only_reseats(board.rounds, start, span)
    invariant only_reseats(walk.best, start, span)

    for pass in 0..passes {
      walk.annealer.go_to_pass(pass)
      var is_settled = true
      for index in span.first_index()..span.end_index() {
        if walk.try_exchanges(edit board, index, weight) { is_settled = false }
      }

      if is_settled { break }
    }
  }

  if board.rounds != walk.best { board = Board(walk.best, old_rounds, stays) }
  take_sure_gains(edit board, span)
  board.rounds
}

// A search by random exchanges, which remembers the best seating that it has passed.
type Walk { annealer: Annealer, most_repeats: Int, best: List<Round>, best_score: Score }

// Returns whether anyone in this round had a reason to move. `weight` is the shortfall's.
fn Walk.try_exchanges(edit self, edit board: Board, index: Size, weight: Int) -> Bool {
  claim only_reseats_one(board.rounds, old board.rounds, index)
  claim @best == old @best or only_reseats_one(@best, old board.rounds, index)

  if board.rounds[index].tables.size == 1 { return false }

  seats = board.rounds[index].seats()
  least_surplus = board.least_surplus_at_fours(index)
  var found_reason = false
  for seat in seats {
    // Anyone's move may be the one that makes up a shortfall.
    shortfall = board.shortfall()
    if shortfall == 0 and not board.has_reason_to_move(index, seat, least_surplus) { continue }
    found_reason = true
    partner = seats[@annealer.pick(seats.size)]
    if partner.table == seat.table { continue }

    harm = harm_of(board.effect(index, seat, partner))
    most_harm = @annealer.draw_most_harm()

    // The new shortfall is slow to work out, and many exchanges are too harmful even if it's 0.
    if F64(harm - weight * shortfall * turn) > most_harm { continue }
    offer = board.offer(index, seat, partner)
    if F64(harm + weight * offer.added_shortfall * turn) > most_harm { continue }

    board.exchange(offer)
    if @prefers(board) { (@best, @best_score) = (board.rounds, board.score) }
  }

  found_reason
}

// Piling up repeats counts for little here, since it only breaks ties between seatings.
fn harm_of(effect: Score) -> Int { effect.cost() + effect.pile_up * turn / 4 }

fn Walk.prefers(self, board: Board) -> Bool {
  board.debt() == 0 and board.score.repeats <= @most_repeats and is_better(board.score, @best_score)
}

// Makes exchanges that are sure gains and add no shortfall, until there are none left.
fn take_sure_gains(edit board: Board, span: Span) {
  claim only_reseats(board.rounds, old board.rounds, span)

  loop {
    score = board.score
    for index in span.first_index()..span.end_index() {
      seats = board.rounds[index].seats()
      least_surplus = board.least_surplus_at_fours(index)
      for seat in seats {
        if not board.has_reason_to_move(index, seat, least_surplus) { continue }
        for partner in seats {
          if partner.table == seat.table { continue }
          if not is_sure_gain(board.effect(index, seat, partner)) { continue }
          offer = board.offer(index, seat, partner)
          if offer.added_shortfall <= 0 { board.exchange(offer) }
        }
      }
    }

    if board.score == score { return }
  }
}
