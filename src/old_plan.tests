import ./repeats
import ./samples { Members, Rounds }

const draw = Draw { seed: 1, shuffles: 100 }
const six: List<Player> = [0, 1, 2, 3, 4, 5]

test "more shuffles find fewer repeats" {
  attendance = List.filled(5, List<Player>.filled_by(24, player => player))
  hasty = complete([], attendance, 24, Draw { ..draw, shuffles: 1 })
  expect repeats.count(complete([], attendance, 24, draw)) < repeats.count(hasty)
}

test "each seed and each round has shuffles of its own" {
  attendance = List.filled(3, List<Player>.filled_by(24, player => player))
  seeds: List<u32> = [0, 1, 2, 65_537, 4_294_967_295]
  rounds = seeds.flat_map(seed => complete([], attendance, 24, Draw { seed, shuffles: 1 }))
  expect rounds.all(round => rounds.count(other => other == round) == 1)
}

test "new rounds avoid the pairings of kept ones" {
  kept = Round { tables: [[0, 1, 2], [3, 4, 5], [6, 7, 8]] }
  nine = six + [6, 7, 8]
  rounds = complete([kept], [nine, nine], 9, draw)
  expect rounds[0] == kept and repeats.count(rounds) == 0
}

test "a round of five is refused" {
  expect complete([], [six, [0, 1, 2, 3, 5]], 6, draw) fails PlanError.unseatable(2, 5)
}

test "a shuffle that doubles, invents or loses a player is refused" {
  OldModule.best_shuffle.answer_next(each([0, 1, 2, 3, 4, 4], [0, 1, 2, 3, 4, 9], [0, 1, 2, 3, 4]))
  expect complete([], [six], 6, draw) fails PlanError.wrong_answer
}

test "tables with too few or too many seats are refused" {
  sizes: List<TableSize> = each([4], [4, 3])
  OldModule.table_sizes.answer_next(sizes)
  expect complete([], [six], 6, draw) fails PlanError.wrong_answer
}

test "a shuffle with a player left over is refused" {
  OldModule.best_shuffle.answer_next(six + [0])
  expect complete([], [six], 6, draw) fails PlanError.wrong_answer
}

test "the tables are filled as the C answers, even if it puts a table for three first" {
  OldModule.table_sizes.answer_next([3, 4])
  OldModule.best_shuffle.answer_next([6, 2, 4, 0, 5, 1, 3])
  expect complete([], [six + [6]], 7, draw) == [Round { tables: [[6, 2, 4], [0, 5, 1, 3]] }]
}

// A weaker old seating would be easier to beat, and no claim would notice.
test "the C is told of every earlier meeting" (members: Members, count: Rounds, seed: u32) {
  kept = Round { tables: [[2, 0, 1]] }
  everyone = List<Player>.filled_by(members, player => player)
  rounds = complete([kept], List.filled(count + 1, everyone), members, Draw { ..draw, seed })
  expect OldModule.best_shuffle.calls.size == count
  for index, call in OldModule.best_shuffle.calls {
    earlier = rounds[..index + 1].flat_map(round => round.tables)
    for cell, told in call.args.meetings {
      (a, b) = (cell / members, cell % members)
      expect told == earlier.count(seats => a != b and seats.has(a) and seats.has(b))
    }
  }
}
