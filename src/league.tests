import random
import ./hand_made { Tables, league_text, members_named }
import ./old_plan { PlanError }
import ./rules { check_pace_and_turn_limit, turns_of_staying }
import ./samples { Members, league_of, old_seating }
import ./seating { Table, turns_at_threes }

test "a new league improves on the old module's seating" {
  league = league_of(16, 5)
  expect league.old_rounds == old_seating(16, 5)
  expect repeats.count(league.old_rounds) == 19 and repeats.count(league.rounds) == 0
}

test "larger leagues that can avoid repeats do so" {
  (members, rounds) = each((20, 5), (28, 6))
  expect repeats.count(league_of(members, rounds).rounds) == 0
}

test "sixteen players have no more repeats by round 3 than the old module's four" {
  league = league_of(16, 8)
  expect repeats.count(league.old_rounds[..3]) == 4
  expect repeats.count(league.rounds[..3]) <= 4
}

test "a league that can't be seated is refused" {
  members = each(0, 1, 2, 5)
  expect league_of(members, 3) fails PlanError.unseatable(1, _)
}

test "a league reads back as it was saved" {
  league = league_of(7, 2)
  expect json.decode_saved<League>(json.encode(league)) == league
}

test "six can drop to four, but not to five" {
  var league = league_of(6, 3)
  expect league.apply(:departure(["P0"], 1)) fails PlanError.unseatable(2, 5)
  _ = league.apply(:departure(["P0", "P4"], 1))
  expect league.rounds[2].tables.map(seats => seats.sorted()) == [[1, 2, 3, 5]]
}

test "a departure adds no repeat if the leaver can just be crossed off" {
  var league = league_of(24, 5)
  expect repeats.count(league.rounds) == 0
  _ = league.apply(:departure(["P23"], 4))
  expect repeats.count(league.rounds) == 0
}

test "an absence adds no repeat if the member can just be crossed off" {
  planned = league_of(24, 5)
  round = each(1..=5)
  var league = copy planned
  _ = league.apply(:absence(["P23"], round, round))
  expect repeats.count(league.rounds) == 0
}

test "whichever of sixteen misses whichever round, neither that nor withdrawing it adds a repeat" {
  planned = league_of(16, 5)
  round = each(1..=5)
  for player in 0..16 {
    var league = copy planned
    names: List<Text> = ["P{player}"]
    for change in [Change.absence(names, round, round), Change.comeback(names, round, round)] {
      expect league.apply(change) == Span { from: round, to: round }
      expect repeats.count(league.rounds) == 0
    }
  }
}

test "no later card changes if one of 28 players is away each evening" {
  var league = league_of(28, 6, seed: u32(each(1..=3)))
  for round in 1..=6 {
    printed = league.rounds
    expect league.apply(:absence(["P{round}"], round, round)) == Span { from: round, to: round }
    expect league.rounds[round..] == printed[round..]
  }
}

// Returns every way to fill tables of these sizes with these players.
fn all_seatings(players: [Player], sizes: [Int]) -> List<List<Table>> {
  size = sizes.first() else return [[]]
  var groups: List<List<Player>> = [[]]
  for player in players {
    groups += groups.filter(group => group.size < size).map(group => group + [player])
  }

  var seatings = List<List<Table>>()
  for group in groups.filter(group => group.size == size) {
    first: List<Table> = [group]
    for rest in all_seatings(players.filter(player => not group.has(player)), sizes[1..]) {
      seatings.push(first + rest)
    }
  }

  seatings
}

test "the later cards are kept just if some seating of the one round keeps the rules" {
  set_time_limit(120s)
  planned = league_of(each(7, 9, 10), 6)
  for round in 1..=5 {
    for change in [Change.absence(["P0"], round, round), Change.arrival(["Toni"], round, round)] {
      var league = copy planned
      replanned = league.apply(change)
      tables = league.rounds[round - 1].tables
      seatings = all_seatings(tables.flat_map(seats => seats), tables.map(seats => Int(seats.size)))
      is_possible = seatings.any(other => {
        var rounds = copy planned.rounds
        rounds[round - 1].tables = other
        check_every_rule(rounds, league.old_rounds, league.members)
      })

      expect (replanned == Span { from: round, to: round }) == is_possible
    }
  }
}

// Returns the exchanges in this round that keep the rules, and would save a repeat or even out the
// turns at no cost in the other.
fn missed_exchanges(league: League, index: Size) -> List<(Player, Player)> {
  (round, repeated) = (league.rounds[index], repeats.count(league.rounds))
  var missed = List<(Player, Player)>()
  for a in round.seats() {
    for b in round.seats().filter(seat => seat.table > a.table) {
      var other = copy league.rounds
      other[index].exchange(a, b)
      added = [
        repeats.count(other) - repeated,
        shares.added_burden(other, league.rounds, league.members.size),
      ]
      is_gain = added.all(amount => amount <= 0) and added.any(amount => amount < 0)
      if is_gain and check_every_rule(other, league.old_rounds, league.members) {
        missed.push((round.player_at(a), round.player_at(b)))
      }
    }
  }

  missed
}

test "after a short change, no exchange is left that would save a repeat or even out the turns" {
  set_time_limit(300s)

  // This league is barely ahead of the old module, so the rules leave a change little room.
  var league = league_of(22, 10), rng = random.new(1)
  for step in 0..6 {
    round = rng.between(1, 4)
    change = if rng.chance(0.75) {
      Change.absence(["P{step}"], round, round)
    } else {
      Change.arrival(["Guest {step}"], round, round + 1)
    }

    replanned = league.apply(change) else panic("a change of attendance replans some rounds")
    for index in replanned.from - 1..replanned.to { expect missed_exchanges(league, index) == [] }
  }
}

test "a replan keeps its gain where the limit on turns gets in the way" {
  (members, seed, leaver, after) = each((23, u32(2), "P8", 3), (18, u32(1), "P0", 4))
  var league = league_of(members, 6, seed)
  _ = league.apply(:departure([leaver], after))
  expect repeats.count(league.rounds) < repeats.count(league.old_rounds)
}

test "somebody who plays 8 of 20 rounds doesn't catch up on turns" {
  // An even share is 1.6. Over the whole season, the others have nearly 7.
  var league = league_of(14, 20)
  (from, to) = each((1, 8), (13, 20))
  _ = league.apply(:arrival(["Toni"], from, to))
  expect turns_at_threes(league.rounds, 15)[14] is 1..=2
}

test "a member who has left, or is away, doesn't catch up on turns" {
  set_time_limit(120s)
  var league = league_of(15, 20)
  _ = league.apply(each(Change.departure(["P0"], 8), Change.absence(["P0"], 5, 16)))
  _ = league.apply(:absence(["P1"], 1, 1))
  expect turns_at_threes(league.rounds, 15)[0] is 1..=2

  _ = league.apply(:comeback(["P1"], 1, none))  // This replans the whole season.
  expect turns_at_threes(league.rounds, 15)[0] is 1..=2
}

test "turns are still evened out where the limit on their squares gets in the way" {
  // The old module happens to give the newcomers more than their share, which keeps its sum low.
  var league = league_of(13, 30, seed: 3)
  _ = league.apply(:arrival(["A", "B", "C", "D", "E"], 23, none))
  expect turns_at_threes(league.old_rounds, 18)[13..].max() == 6

  turns = turns_at_threes(league.rounds, 18)
  expect turns[..13].all(taken => taken is 17..=18) and turns[13..].all(taken => taken is 2..=3)
}

// In leagues of these sizes, a search from fresh shuffles often misses the best seating.
type Crowd = Int where 20 <= it <= 28

// Returns the rounds as an organizer would mend them with a pen, or none if a table gets too small.
fn mended_by_hand(rounds: [Round], leavers: [Player], after: Size) -> List<Round>? {
  var mended = copy rounds
  for edit round in mended[after..] {
    for edit seats in round.tables {
      seats = try Table.of(seats.filter(player => not leavers.has(player)))
    }
  }

  mended
}

fn sorted_sizes(rounds: [Round]) -> List<List<Int>> {
  rounds.map(round => round.tables.map(seats => Int(seats.size)).sorted())
}

test "crossing the leavers off the cards never beats a replan" (
  members: Crowd,
  seed: u32,
  picks: [u8; 2],
) {
  planned = league_of(members, 5, seed)
  named = picks.map(pick => Player(Int(pick) % members))
  for leavers in [copy named[..1], copy named[1..], named] {
    for after in 2..5 {
      by_hand = mended_by_hand(planned.rounds, leavers, after) else continue
      var league = copy planned
      _ = league.apply(:departure(leavers.map(player => "P{player}"), after))
      has_the_sizes = sorted_sizes(by_hand) == sorted_sizes(league.rounds)
      is_as_even = count_unevenness(by_hand, members) <= count_unevenness(league.rounds, members)
      keeps_pace = every done in 1..=5 {
        repeats.count(by_hand[..done]) <= repeats.count(league.old_rounds[..done])
      }

      most = turns_of_staying(league.old_rounds, league.members).max() else panic("nobody stays")
      keeps_turn_limit = turns_of_staying(by_hand, league.members).all(turns => turns <= most)
      if has_the_sizes and is_as_even and keeps_pace and keeps_turn_limit {
        expect repeats.count(league.rounds) <= repeats.count(by_hand)
      }
    }
  }
}

test "crossed-off cards aren't taken if their repeats come sooner than the old module's" {
  rows = Round { tables: [[0, 1, 2], [3, 4, 5], [6, 7, 8]] }
  columns = Round { tables: [[0, 3, 6], [1, 4, 7], [2, 5, 8]] }
  diagonals = Round { tables: [[0, 4, 8], [1, 5, 6], [2, 3, 7]] }
  mixed = Round { tables: [[0, 1, 3], [2, 4, 6], [5, 7, 8]] }
  members = List.filled_by(9, player => Member { name: "P{player}" })
    + [Member { name: "P9", last_round: 0 }]
  shuffled = [rows, columns, rows]
  for (crossed_off, is_taken) in [
    ([rows, diagonals, mixed], true),
    ([rows, mixed, diagonals], false),
  ] {
    expect repeats.count(crossed_off) < repeats.count(shuffled)

    var earlier = copy crossed_off
    for edit round in earlier { round.tables[0].push(9) }
    expect or_crossed_off(shuffled, shuffled, earlier, Span { from: 1, to: 3 }, members)
      == if is_taken { crossed_off } else { shuffled }
    expect or_crossed_off(none, shuffled, earlier, Span { from: 1, to: 3 }, members)
      == if is_taken { crossed_off } else { none }
  }
}

test "crossed-off cards aren't taken if they have the absent member catch up on turns" {
  // P6 misses the last round, in which everyone has a turn. Of the other two, a share is 6/7.
  members = List.filled_by(6, player => Member { name: "P{player}" })
    + [Member { name: "P6", last_round: 2 }]
  first = Round { tables: [[0, 1, 2, 3], [4, 5, 6]] }
  one_turn = Round { tables: [[0, 4, 5, 6], [1, 2, 3]] }
  two_turns = Round { tables: [[0, 1, 4, 5], [2, 3, 6]] }
  replanned = [first, one_turn, Round { tables: [[0, 4, 5], [1, 2, 3]] }]
  for (second, is_taken) in [(one_turn, true), (two_turns, false)] {
    crossed_off = [first, second, Round { tables: [[0, 2, 4], [1, 3, 5]] }]
    expect repeats.count(crossed_off) < repeats.count(replanned)
    expect count_unevenness(crossed_off, 7) <= count_unevenness(replanned, 7)
    expect check_pace_and_turn_limit(crossed_off, replanned, members)

    var earlier = copy crossed_off
    earlier[2].tables[0].push(6)
    expect or_crossed_off(replanned, replanned, earlier, Span { from: 2, to: 3 }, members)
      == if is_taken { crossed_off } else { replanned }
  }
}

test "only the whole name finds a member, however it's spelled" {
  var league = League.plan(
    ["Sepp Maier", "Weiß", "Sepp", "Weiss", "Jörg", "Jorg", "Resi"],
    1,
    Draw { seed: 1, shuffles: 1 },
  )
  expect league.apply(:departure(["Maier"], 0)) fails Refusal.no_such_member("Maier")
  _ = league.apply(:departure([" SEPP ", "weiss", "Jo\u{308}rg", "Sepp"], 0))
  expect league.rounds[0].tables.map(seats => seats.sorted()) == [[0, 1, 5, 6]]
}

test "an older league with names that look alike still reads, and each of them can leave" {
  saved = json.encode(league_of(4, 1)).replace("P3", "\u{feff}P0")
  (name, leaver) = each(("P0", 0), ("\u{feff}P0", 3))
  var league = json.decode_saved<League>(saved)
  _ = league.apply(:departure([name], 0))
  expect league.members.find_where(member => member.last_round == 0) == leaver
}

test "if an older league has two spellings of a name, the one that was typed is found" {
  spellings = ["H. D'Or-Li", "H.D'Or-Li", "H. D’Or-Li", "H. D' Or-Li", "H. D'Or - Li"]
  (first, second, typed) = (spellings[each(0..5)], spellings[each(0..5)], spellings[each(0..5)])
  if first == second { return }
  saved = json.encode(league_of(4, 1)).replace("P1", first).replace("P3", second)
  league = json.decode_saved<League>(saved)
  for name in ["{typed}", " {typed.upper_ascii()}", typed.replace("Or", "O\u{ad}r")] {
    expect league.find_member(name) == if typed == second { 3 } else { 1 }
  }
}

test "a departure is refused if a later one would then leave five" {
  var league = league_of(7, 4)
  _ = league.apply(:departure(["P0"], 3))
  expect league.apply(:departure(["P1"], 1)) fails PlanError.unseatable(4, 5)
}

// These ranges go just past the season and the smallest leagues, so that some steps are refused.
const season = 4
type Pick = Int where 0 <= it <= 6

type Step =
  | play(round: Day)
  | leave(first: Pick, second: Pick?, after: After)
  | away(first: Pick, second: Pick?, from: Day, to: Day)
  | back(first: Pick, second: Pick?, from: Day, to: Day?)
  | join(is_pair: Bool, from: Day, to: Day?)

type Day = Int where 1 <= it <= season + 1
type After = Int where 0 <= it <= season

// This says who plays each round, and nothing of where they sit.
type Register { members: Int, played: Int = 0, playing: List<List<Int>> }

// Returns false, and changes nothing, if the league should refuse.
fn Register.set(edit self, named: [Int], from: Int, to: Int, has_seat: Bool) -> Bool {
  if not (@played < from <= to <= season) { return false }

  var playing = copy @playing
  for player in named {
    if @playing[from - 1..to].all(players => players.has(player) == has_seat) { return false }
    for edit players in playing[from - 1..to] {
      players.retain(other => other != player)
      if has_seat { players.push(player) }
    }
  }

  if playing.any(players => players.size is 0..=2 | 5) { return false }
  @playing = playing
  true
}

fn names_for(players: [Int]) -> List<Text> { players.map(player => "P{player}") }

// Returns the change to ask the league for, and whether it should be accepted.
fn Register.follow(edit self, step: Step) -> (Change, Bool) {
  match step {
    :play(round) => {
      if round <= season { @played = max(@played, round) }
      (:played(round), round <= season)
    }
    :leave(first, second, after) => {
      named: List<Int> = [first, second else first]
      (:departure(names_for(named), after), @set(named, after + 1, season, has_seat: false))
    }
    :away(first, second, from, to) => {
      named: List<Int> = [first, second else first]
      (:absence(names_for(named), from, to), @set(named, from, to, has_seat: false))
    }
    :back(first, second, from, to) => {
      named: List<Int> = [first, second else first]
      are_members = named.all(player => player < @members)
      is_accepted = are_members and @set(named, from, to else season, has_seat: true)
      (:comeback(names_for(named), from, to), is_accepted)
    }
    :join(is_pair, from, to) => {
      named: List<Int> = if is_pair { [@members, @members + 1] } else { [@members] }
      is_accepted = @set(named, from, to else season, has_seat: true)
      if is_accepted { @members += named.size }
      (:arrival(names_for(named), from, to), is_accepted)
    }
  }
}

test "a season agrees with a plain list of who plays each round" (
  members: Members,
  steps: [Step; 8],
) {
  set_time_limit(120s)
  var league = league_of(members, season)
  everyone = List<Int>.filled_by(members, player => player)
  var register = Register { members, playing: List.filled(season, everyone) }
  for step in steps {
    earlier = league.rounds
    (change, is_allowed) = register.follow(step)
    var is_accepted = true
    _ = league.apply(change) catch _ { is_accepted = false }
    expect is_accepted == is_allowed

    played = register.played
    expect league.played == played and league.rounds[..played] == earlier[..played]
    expect league.members.size == register.members
    expect json.decode_saved<League>(json.encode(league)) == league
    for index, round in league.rounds {
      seated = round.seats().map(seat => Int(round.player_at(seat)))
      expect seated.sorted() == register.playing[index].sorted()
    }
  }
}

test "a saved league with more repeats than the old module's is refused" {
  saved = json.encode(league_of(16, 5))
  swapped = saved
    .replace(`"rounds"`, `"swap"`)
    .replace(`"old_rounds"`, `"rounds"`)
    .replace(`"swap"`, `"old_rounds"`)
  expect json.decode_saved<League>(swapped) fails json.Error { .. }
}

// Returns a file for seven members and two rounds. Its two seatings have these tables in round 2.
fn saved_with(second: Tables, old_second: Tables) -> Text {
  first: Tables = [[0, 1, 2, 3], [4, 5, 6]]
  league_text(members_named("A B C D E F G"), [first, second], old_rounds: [first, old_second])
}

test "a saved league with less even turns than the old module's is refused" {
  // The second has fewer repeats, but gives G a second turn.
  even: Tables = [[3, 4, 5, 6], [0, 1, 2]]
  uneven: Tables = [[0, 1, 4, 5], [2, 3, 6]]
  expect json.decode_saved<League>(saved_with(even, even)) succeeds
  expect json.decode_saved<League>(saved_with(uneven, uneven)) succeeds
  expect json.decode_saved<League>(saved_with(uneven, even)) fails json.Error { .. }
}

test "a later round whose tables were reordered by hand is replanned too" {
  reordered: Tables = [[0, 1, 2], [3, 4, 5, 6]]
  var league = json.decode_saved<League>(saved_with(reordered, reordered))
  expect league.apply(:absence(["A"], 1, 1)) == Span { from: 1, to: 2 }
  expect league.rounds[1].tables[0].size == 4
}
