import ./repeats
import ./samples { Members, Rounds, all_stay, old_seating }

// Works out the score from the seats alone.
fn slow_score(rounds: [Round], members: Size) -> Score {
  tables = rounds.flat_map(round => round.tables)
  var score = Score {}
  for a in 0..members {
    turns = tables.count(seats => seats.size == 3 and seats.has(a))
    score.uneven_turns += turns * (turns - 1) / 2
    score.uneven_shares += turn * turns * (turns - 1) / 2 - turns * even_shares(rounds, members)[a]
    for b in 0..a {
      met = tables.count(seats => seats.has(a) and seats.has(b))
      score.repeats += max(met - 1, 0)
      score.pile_up += met * (met - 1) / 2
    }
  }

  score
}

fn slow_debt(rounds: [Round], start: [Round], stays: [Bool]) -> Int {
  (now, was) = (turns_at_threes(rounds, stays.size), turns_at_threes(start, stays.size))
  staying = List.filled_by(stays.size, player => player).filter(player => stays[player])
  most = staying.map(player => was[player]).max() else 0
  var debt = staying.sum(player => max(now[player] - most, 0))
  for done in 1..=rounds.size {
    debt += max(repeats.count(rounds[..done]) - repeats.count(start[..done]), 0)
  }

  debt
}

// Stands for a round and two of its seats.
type Pick = (u8, u8, u8)

// Returns none if the two seats are at one table.
fn picked_offer(board: Board, pick: Pick) -> Offer? {
  index = Int(pick.0) % board.rounds.size
  seats = board.rounds[index].seats()
  (a, b) = (seats[Int(pick.1) % seats.size], seats[Int(pick.2) % seats.size])
  if a.table == b.table { none } else { board.offer(index, a, b) }
}

fn exchange_picked(edit board: Board, picks: [Pick]) {
  for pick in picks {
    if picked_offer(board, pick) is some(offer) { board.exchange(offer) }
  }
}

test "the running score agrees with a fresh count" (
  members: Members,
  rounds: Rounds,
  picks: List<Pick>,
  stays: [Bool; 19],
) {
  start = old_seating(members, rounds)
  var board = Board(start, start, stays[..members])
  exchange_picked(edit board, picks)

  fresh = slow_score(board.rounds, members)
  expect slow_score(start, members).plus(board.score) == fresh
  expect repeats.count(board.rounds) == fresh.repeats
  expect board.debt() == slow_debt(board.rounds, start, stays[..members])
}

test "the running score is right if the members play different rounds" (picks: List<Pick>) {
  start = old_seating(10, 2) + old_seating(7, 1) + old_seating(11, 2)
  var board = Board(start, start, all_stay(11))
  exchange_picked(edit board, picks)

  expect slow_score(start, 11).plus(board.score) == slow_score(board.rounds, 11)
  expect board.debt() == slow_debt(board.rounds, start, all_stay(11))
}

test "the running score is right if the start isn't the old module's seating" (
  members: Members,
  rounds: Rounds,
  picks: List<Pick>,
  stays: [Bool; 19],
) {
  (start, old_rounds) = (old_seating(members, rounds), old_seating(members, rounds, seed: 2))
  var board = Board(start, old_rounds, stays[..members])
  exchange_picked(edit board, picks)

  zero = Score { ..slow_score(old_rounds, members), pile_up: slow_score(start, members).pile_up }
  expect zero.plus(board.score) == slow_score(board.rounds, members)
  expect board.debt() == slow_debt(board.rounds, old_rounds, stays[..members])
}

test "an exchange adds the debt and the shortfall that were foreseen" (
  members: Members,
  rounds: Rounds,
  picks: List<Pick>,
  stays: [Bool; 19],
) {
  (start, old_rounds) = (old_seating(members, rounds), old_seating(members, rounds, seed: 2))
  var board = Board(start, old_rounds, stays[..members])
  for pick in picks {
    offer = picked_offer(board, pick) else continue
    (debt, shortfall) = (board.debt() + offer.added_debt, board.shortfall() + offer.added_shortfall)
    board.exchange(offer)
    expect board.debt() == debt and board.shortfall() == shortfall
  }
}

test "two who are both absent from a round don't meet in it" {
  first = Round { tables: [[0, 1, 2], [3, 4, 5]] }
  start = [Round { tables: [[0, 1, 2]] }, first, Round { tables: [[0, 1, 3], [2, 4, 5]] }]
  var board = Board(start, start, all_stay(6))
  board.exchange(
    board.offer(1, Seat { table: 0, place: each(0..3) }, Seat { table: 1, place: each(0..3) })
  )
  board.exchange(
    board.offer(2, Seat { table: 0, place: each(0..3) }, Seat { table: 1, place: each(0..3) })
  )
  expect board.debt() == slow_debt(board.rounds, start, all_stay(6))
}

test "only those who meet again cause a repeat" {
  start = [Round { tables: [[0, 1, 2], [3, 4, 5]] }, Round { tables: [[0, 3, 1]] }]
  board = Board(start, start, all_stay(6))
  expect board.rounds[1].seats().map(seat => board.causes_repeat(1, seat)) == [true, false, true]
}
