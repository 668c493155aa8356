// Improves a seating by moving the players who cause repeats. Each pass offers every such player
// their best exchange with someone at another table. A harmful one is sometimes made too, less
// often in later passes, so that the search doesn't stop at its first dead end (simulated
// annealing).
import random { Rng }
import ./board { Board, Score }
import ./seating { Round, Seat }

// A larger league gets fewer passes, so that the search looks at about this many seats in all.
const seat_visits = 1_000_000
const fewest_passes = 20
const most_passes = 2_000

// These did well in trials on leagues of 7 to 99 players.
const repeat_weight = 4
const first_temperature = 3.0
const last_temperature = 0.3

fn weight(score: Score) -> Int { repeat_weight * score.repeats + score.pile_up }

// True if only the rounds after the kept ones differ, and only in who sits where.
pub spec fn only_reseats(now: [Round], was: [Round], kept: Int) -> Bool {
  now.size == was.size and every at in 0..was.size {
    if at < kept { now[at] == was[at] } else { now[at].rearranges(was[at]) }
  }
}

// Returns the best seating that it finds. The first `kept` rounds count, but don't change.
pub fn improve(start: [Round], kept: Size, members: Size, seed: u32) -> List<Round> {
  claim only_reseats(result, start, kept)

  var board = Board(start, members), rng = random.new(seed)
  var best: List<Round> = copy start
  var best_score = board.score
  passes = pass_count(start[kept..])
  for pass in 0..passes {
    invariant only_reseats(board.rounds, start, kept) and only_reseats(best, start, kept)

    temperature =
      first_temperature + (last_temperature - first_temperature) * F64(pass) / F64(passes)
    var is_settled = true
    for round in kept..start.size {
      invariant only_reseats(board.rounds, start, kept) and only_reseats(best, start, kept)

      if offer_exchanges(edit board, round, temperature, edit rng) { is_settled = false }
      if board.score < best_score { (best, best_score) = (board.rounds, board.score) }
    }

    if is_settled { break }
  }

  best
}

fn pass_count(open: [Round]) -> Int {
  seats = open.sum(round => round.tables.sum(players => players.size))
  if seats == 0 { 0 } else { (seat_visits / seats).clamp(fewest_passes, most_passes) }
}

// Returns whether anyone in this round had a reason to move.
fn offer_exchanges(edit board: Board, round: Size, temperature: F64, edit rng: Rng) -> Bool {
  claim only_reseats(board.rounds, old board.rounds, round)

  seats = board.rounds[round].seats()
  var found_reason = false
  for seat in seats {
    invariant only_reseats(board.rounds, old board.rounds, round)

    if not board.causes_repeat(round, seat) { continue }
    (partner, harm) = best_partner(board, round, seat, seats, edit rng) else continue
    found_reason = true
    if harm <= 0 or rng.chance((-F64(harm) / temperature).exp()) {
      board.exchange(round, seat, partner)
    }
  }

  found_reason
}

// Returns the best seat to exchange with and that exchange's weight, or none if there's one table.
fn best_partner(
  board: Board,
  round: Size,
  seat: Seat,
  seats: [Seat],
  edit rng: Rng,
) -> (Seat, Int)? {
  var best: (Seat, Int)? = none
  first = rng.below(seats.size)  // Otherwise, ties would always go to the first tables.
  for offset in 0..seats.size {
    partner = seats[(first + offset) % seats.size]
    if partner.table == seat.table { continue }
    harm = weight(board.effect(round, seat, partner))
    if best is some((_, least)) and least <= harm { continue }
    best = (partner, harm)
  }

  best
}
