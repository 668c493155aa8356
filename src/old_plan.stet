// Plans rounds as the league used to, by asking the old module for one after another. Nothing is
// proved about the C, so each of its answers is checked here.
import random
import ./meetings { Meetings }
import ./old_module { OldModule, Shuffles, TableSize }
import ./seating { Player, Round, Table }
import ./span { number_at }

// The same draw always gives the same seating.
pub data Draw { seed: u32, shuffles: Shuffles }

pub type PlanError = unseatable(number: Int, players: Int) | wrong_answer

pub PlanError is Shown {
  fn text(self) -> LogLine {
    match self {
      :unseatable(number, players) =>
        "round {number} can't be seated: tables of three or four can't hold exactly {players}"
      :wrong_answer => "the old module didn't give each player exactly one seat"
    }
  }
}

// True if the C was asked to seat this many players, and answered with this round's table sizes.
pub spec fn has_module_sizes(round: Round, players: Int) -> Bool {
  any OldModule.table_sizes(asked) returned some(sizes) {
    asked == players and has_sizes(round, sizes)
  }
}

spec fn has_sizes(round: Round, sizes: [TableSize]) -> Bool {
  round.tables.size == sizes.size and every at, size in sizes { round.tables[at].size == size }
}

// True if the C was asked to shuffle these players, and answered with this round's order of seats.
pub spec fn has_module_order(round: Round, present: [Player]) -> Bool {
  any OldModule.best_shuffle(asked, _, _, _, _) returned order {
    asked == present and round.tables.flat_map(seats => seats) == order
  }
}

// Returns the kept rounds and then new ones. `attendance` has the players of every round, including
// those that are kept.
pub fn complete(
  kept: [Round],
  attendance: [List<Player>],
  members: Size,
  draw: Draw,
) -> List<Round> {
  require kept.size <= attendance.size
  claim if succeeds {
    result.size == attendance.size and result[..kept.size] == kept
  }

  claim if succeeds {
    every at in kept.size..result.size { result[at].seats_exactly(attendance[at]) }
  }

  // Each new round is just what the C answered.
  claim if succeeds {
    every at in kept.size..result.size {
      has_module_sizes(result[at], attendance[at].size)
        and has_module_order(result[at], attendance[at])
    }
  }

  claim before OldModule.best_shuffle(_, _, _, shuffles, _) { shuffles == draw.shuffles }
  claim before random.stream(seed, _) { seed == draw.seed }

  var rounds: List<Round> = copy kept
  var meetings = Meetings(members, kept)
  for index in kept.size..attendance.size {
    present = attendance[index]
    sizes = OldModule.table_sizes(present.size)
      else fail PlanError.unseatable(number: number_at(index), players: present.size)

    var rng = random.stream(draw.seed, index)
    order = OldModule.best_shuffle(present, meetings.counts, members, draw.shuffles, rng.next())
    round = fill_tables(order, sizes) else fail PlanError.wrong_answer
    if not round.seats_exactly(present) { fail PlanError.wrong_answer }

    meetings.add_round(round)
    rounds.push(round)
  }

  rounds
}

// Returns none if there are too few or too many players for these tables.
fn fill_tables(order: [Player], sizes: [TableSize]) -> Round? {
  claim if result is some(round) {
    has_sizes(round, sizes) and round.tables.flat_map(seats => seats) == order
  }

  var tables = List<Table>(), waiting = order
  for size in sizes {
    if waiting.size < size { return none }
    tables.push(copy waiting[..size])
    waiting = waiting[size..]
  }

  if waiting.is_empty() { Round { tables } } else { none }
}
