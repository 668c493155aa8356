// Finds the seating for a plan or a replan. The old module seats the rounds first, the searches
// propose something better, and the rules decide whether it's taken.
import ./exchanges
import ./member { Member, present }
import ./old_plan { Draw, has_module_order, has_module_sizes }
import ./polishing
import ./repeats
import ./rules { check_every_rule, have_same_sizes, keeps_every_rule, seats_everyone }
import ./seating { Player, Round, count_unevenness, unevenness }
import ./shares
import ./span { Span, is_among }

// Returns the kept rounds, and then the old module's seating for all the rest.
pub fn ask_old_module(
  kept: [Round],
  members: [Member],
  round_count: Size,
  draw: Draw,
) -> List<Round> {
  proved require seats_everyone(kept, members)
  claim if succeeds { result.size == round_count and result[..kept.size] == kept }
  claim if succeeds { seats_everyone(result, members) }

  // It really is the old module's answer.
  claim if succeeds { have_module_sizes(result, kept.size, members) }
  claim if succeeds { have_module_order(result, kept.size, members) }
  claim if succeeds {
    any old_plan.complete returned answer { answer == result }
  }

  claim before old_plan.complete(_, _, _, used) { used == draw }

  attendance = List.filled_by(round_count, index => present(members, index))
  old_plan.complete(kept, attendance, members.size, draw)
}

// True if each round from this index on has the table sizes that the C set for its players.
pub spec fn have_module_sizes(rounds: [Round], first_index: Size, members: [Member]) -> Bool {
  every index in first_index..rounds.size {
    has_module_sizes(rounds[index], present(members, index).size)
  }
}

// True if each round from this index on is the C's shuffle of its players.
pub spec fn have_module_order(rounds: [Round], first_index: Size, members: [Member]) -> Bool {
  every index in first_index..rounds.size {
    has_module_order(rounds[index], present(members, index))
  }
}

// True if these rounds are in the season, and in the others everyone has the same table and seat.
pub spec fn differ_only_in(span: Span, now: [Round], was: [Round]) -> Bool {
  span.to <= now.size == was.size
    and every index, round in was { is_among(index, span.from, span.to) or now[index] == round }
}

// Returns the seating for a new league.
pub fn seat_season(old_rounds: [Round], members: [Member], seed: u32) -> List<Round> {
  proved require old_rounds.size > 0 and seats_everyone(old_rounds, members)
  claim keeps_every_rule(result, old_rounds, members)
  claim before run_search(_, _, _, _, _, used) { used == seed }

  season = Span { from: 1, to: old_rounds.size }
  run_search(:improve, old_rounds, old_rounds, season, members, seed) else old_rounds
}

// Returns a seating and the rounds that were replanned for it. The later cards may be too far
// behind the old module's for these rounds to make up. It then takes in 1, 2, 4 and so on of the
// next ones.
pub fn reseat_or_widen(
  current: [Round],
  old_rounds: [Round],
  span: Span,
  members: [Member],
  seed: u32,
) -> (List<Round>, Span) {
  proved require can_reseat(current, old_rounds, span, members)
  claim keeps_every_rule(result.0, old_rounds, members)
    and differ_only_in(result.1, result.0, current)
  claim result.1.extends(span)
  claim before run_search(_, _, _, _, _, used) { used == seed }

  searches = searches_for(span, current.size)
  var tried = span
  loop {
    if reseat(searches, current, old_rounds, tried, members, seed) is some(rounds) {
      return (rounds, tried)
    }

    if tried.to == current.size { return (old_rounds, tried) }
    extra = max(2 * (tried.to - span.to), 1)
    tried = Span { from: span.from, to: min(span.to + extra, current.size) }
  }
}

// True if the seatings agree before these rounds, and the cards after them still seat everyone.
spec fn can_reseat(current: [Round], old_rounds: [Round], span: Span, members: [Member]) -> Bool {
  span.to <= current.size == old_rounds.size
    and old_rounds[..span.first_index()] == current[..span.first_index()]
    and seats_everyone(old_rounds, members)
    and every index in span.end_index()..current.size {
      current[index].seats_exactly(present(members, index))
    }
}

type Search = improve | polish

// A short change has to fit around later cards, or has just one round to work with. The rules leave
// it few seatings to choose from, so it's polished too.
fn searches_for(changed: Span, round_count: Size) -> List<Search> {
  is_short = changed.to < round_count or changed.from == changed.to
  if is_short { [:improve, :polish] } else { [:improve] }
}

// Returns the current seating with just these rounds seated afresh, or none if it finds no way to
// do that within the rules. Each search goes on from the best seating so far.
fn reseat(
  searches: [Search],
  current: [Round],
  old_rounds: [Round],
  span: Span,
  members: [Member],
  seed: u32,
) -> List<Round>? {
  proved require can_reseat(current, old_rounds, span, members)
  claim if result is some(rounds) {
    keeps_every_rule(rounds, old_rounds, members) and differ_only_in(span, rounds, current)
  }

  start = old_rounds[..span.end_index()] + current[span.end_index()..]
  var best: List<Round>? = none
  for search in searches {
    found = run_search(search, best else start, old_rounds, span, members, seed) else best

    // Any search may give up the evenness that had ruled out the crossed-off cards.
    best = try or_crossed_off(found, old_rounds, current, span, members)
  }

  best
}

// Exchanges players in these rounds of the start. Returns none if that ends by breaking a rule.
fn run_search(
  search: Search,
  start: [Round],
  old_rounds: [Round],
  span: Span,
  members: [Member],
  seed: u32,
) -> List<Round>? {
  proved require span.to <= start.size
  proved require seats_everyone(start, members) and seats_everyone(old_rounds, members)
  claim if result is some(rounds) {
    keeps_every_rule(rounds, old_rounds, members) and differ_only_in(span, rounds, start)
  }

  claim before exchanges.improve(_, _, _, _, used) { used == seed }
  claim before polishing.polish(_, _, _, _, used) { used == seed }
  claim before exchanges.improve(_, _, _, stays, _) {
    stays == members.map(member => member.stays_to_end(start.size))
  }

  stays = members.map(member => member.stays_to_end(start.size))
  proposed = match search {
    :improve => exchanges.improve(start, old_rounds, span, stays, seed)
    :polish => polishing.polish(start, old_rounds, span, stays, seed)
  }

  prove every index in span.first_index()..span.end_index() {
    proposed[index].seats_exactly(present(members, index))
  } by {
    seating.rearranging_seats_the_same(proposed[index], start[index], present(members, index))
  }

  // A search keeps its own score, which isn't proved, so repeats and turns are counted afresh.
  if check_every_rule(proposed, old_rounds, members) { proposed } else { none }
}

// The search starts afresh, so it may miss a seating as good as the current one with the absent
// members crossed off. That's taken if it keeps the rules, and either the search found nothing, or
// it has fewer repeats and turns that are as even, both outright and by the members' shares.
fn or_crossed_off(
  found: List<Round>?,
  old_rounds: [Round],
  current: [Round],
  span: Span,
  members: [Member],
) -> List<Round>? {
  proved require span.to <= current.size and seats_everyone(old_rounds, members)
  claim result == found
    or (result is some(rounds)
      and keeps_every_rule(rounds, old_rounds, members)
      and differ_only_in(span, rounds, current))

  claim if found is some(replanned) {
    result is some(rounds)
      and repeats.count(rounds) <= repeats.count(replanned)
      and unevenness(rounds, members.size) <= unevenness(replanned, members.size)
  }

  var mended: List<Round> = copy current
  everyone = List<Player>.filled_by(members.size, player => player)
  for index in span.first_index()..span.end_index() {
    absent = everyone.filter(player => not members[player].plays_at(index))
    mended[index] = current[index].without(absent) else return found
  }

  if not seats_everyone(mended, members) or not have_same_sizes(mended, old_rounds) { return found }
  if found is some(replanned) {
    is_better = repeats.count(mended) < repeats.count(replanned)
      and count_unevenness(mended, members.size) <= count_unevenness(replanned, members.size)
      and not shares.is_less_even(mended, replanned, members.size)
    if not is_better { return found }
  }

  if check_every_rule(mended, old_rounds, members) { mended } else { found }
}
