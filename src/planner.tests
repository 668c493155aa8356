// How good the seatings are that plans and replans find, and which cards they keep.
import json
import random
import ./hand_made { Tables, league_text, members_named }
import ./league { Change, League }
import ./rules { check_pace_and_turn_limit, turns_of_staying }
import ./samples { league_of, old_seating }
import ./seating { Table, turns_at_threes }

test "a new league improves on the old module's seating" {
  league = league_of(16, 5)
  expect league.old_rounds == old_seating(16, 5)
  expect repeats.count(league.old_rounds) == 19 and repeats.count(league.rounds) == 0
}

test "larger leagues that can avoid repeats do so" {
  (members, rounds) = each((20, 5), (28, 6))
  expect repeats.count(league_of(members, rounds).rounds) == 0
}

test "sixteen players have no more repeats by round 3 than the old module's four" {
  league = league_of(16, 8)
  expect repeats.count(league.old_rounds[..3]) == 4
  expect repeats.count(league.rounds[..3]) <= 4
}

test "a departure adds no repeat if the leaver can just be crossed off" {
  var league = league_of(24, 5)
  expect repeats.count(league.rounds) == 0
  _ = league.apply(:departure(["P23"], 4))
  expect repeats.count(league.rounds) == 0
}

test "an absence adds no repeat if the member can just be crossed off" {
  planned = league_of(24, 5)
  round = each(1..=5)
  var league = copy planned
  _ = league.apply(:absence(["P23"], round, round))
  expect repeats.count(league.rounds) == 0
}

// In leagues of these sizes, a search from fresh shuffles often misses the best seating.
type Crowd = Int where 20 <= it <= 28

// Returns the rounds as an organizer would mend them with a pen, or none if a table gets too small.
fn mended_by_hand(rounds: [Round], leavers: [Player], after: Size) -> List<Round>? {
  var mended = copy rounds
  for edit round in mended[after..] {
    for edit seats in round.tables {
      seats = try Table.of(seats.filter(player => not leavers.has(player)))
    }
  }

  mended
}

fn sorted_sizes(rounds: [Round]) -> List<List<Int>> {
  rounds.map(round => round.tables.map(seats => Int(seats.size)).sorted())
}

test "crossing the leavers off the cards never beats a replan" (
  members: Crowd,
  seed: u32,
  picks: [u8; 2],
) {
  planned = league_of(members, 5, seed)
  named = picks.map(pick => Player(Int(pick) % members))
  for leavers in [copy named[..1], copy named[1..], named] {
    for after in 2..5 {
      by_hand = mended_by_hand(planned.rounds, leavers, after) else continue
      var league = copy planned
      _ = league.apply(:departure(leavers.map(player => "P{player}"), after))
      has_the_sizes = sorted_sizes(by_hand) == sorted_sizes(league.rounds)
      is_as_even = count_unevenness(by_hand, members) <= count_unevenness(league.rounds, members)
      keeps_pace = every done in 1..=5 {
        repeats.count(by_hand[..done]) <= repeats.count(league.old_rounds[..done])
      }

      most = turns_of_staying(league.old_rounds, league.members).max() else panic("nobody stays")
      keeps_turn_limit = turns_of_staying(by_hand, league.members).all(turns => turns <= most)
      if has_the_sizes and is_as_even and keeps_pace and keeps_turn_limit {
        expect repeats.count(league.rounds) <= repeats.count(by_hand)
      }
    }
  }
}

test "crossed-off cards aren't taken if their repeats come sooner than the old module's" {
  rows = Round { tables: [[0, 1, 2], [3, 4, 5], [6, 7, 8]] }
  columns = Round { tables: [[0, 3, 6], [1, 4, 7], [2, 5, 8]] }
  diagonals = Round { tables: [[0, 4, 8], [1, 5, 6], [2, 3, 7]] }
  mixed = Round { tables: [[0, 1, 3], [2, 4, 6], [5, 7, 8]] }
  members = List.filled_by(9, player => Member { name: "P{player}" })
    + [Member { name: "P9", last_round: 0 }]
  old_rounds = [rows, columns, rows]
  for (crossed_off, is_taken) in [
    ([rows, diagonals, mixed], true),
    ([rows, mixed, diagonals], false),
  ] {
    expect repeats.count(crossed_off) < repeats.count(old_rounds)

    var current = copy crossed_off
    for edit round in current { round.tables[0].push(9) }
    expect or_crossed_off(old_rounds, old_rounds, current, Span { from: 1, to: 3 }, members)
      == if is_taken { crossed_off } else { old_rounds }
    expect or_crossed_off(none, old_rounds, current, Span { from: 1, to: 3 }, members)
      == if is_taken { crossed_off } else { none }
  }
}

test "crossed-off cards aren't taken if they have the absent member catch up on turns" {
  // P6 misses the last round, in which everyone has a turn. Of the other two, a share is 6/7.
  members = List.filled_by(6, player => Member { name: "P{player}" })
    + [Member { name: "P6", last_round: 2 }]
  first = Round { tables: [[0, 1, 2, 3], [4, 5, 6]] }
  one_turn = Round { tables: [[0, 4, 5, 6], [1, 2, 3]] }
  two_turns = Round { tables: [[0, 1, 4, 5], [2, 3, 6]] }
  replanned = [first, one_turn, Round { tables: [[0, 4, 5], [1, 2, 3]] }]
  for (second, is_taken) in [(one_turn, true), (two_turns, false)] {
    crossed_off = [first, second, Round { tables: [[0, 2, 4], [1, 3, 5]] }]
    expect repeats.count(crossed_off) < repeats.count(replanned)
    expect count_unevenness(crossed_off, 7) <= count_unevenness(replanned, 7)
    expect check_pace_and_turn_limit(crossed_off, replanned, members)

    var current = copy crossed_off
    current[2].tables[0].push(6)
    expect or_crossed_off(replanned, replanned, current, Span { from: 2, to: 3 }, members)
      == if is_taken { crossed_off } else { replanned }
  }
}

test "whichever of sixteen misses whichever round, neither that nor withdrawing it adds a repeat" {
  planned = league_of(16, 5)
  round = each(1..=5)
  for player in 0..16 {
    var league = copy planned
    names: List<Text> = ["P{player}"]
    for change in [Change.absence(names, round, round), Change.comeback(names, round, round)] {
      expect league.apply(change) == Span { from: round, to: round }
      expect repeats.count(league.rounds) == 0
    }
  }
}

test "no later card changes if one of 28 players is away each evening" {
  var league = league_of(28, 6, seed: u32(each(1..=3)))
  for round in 1..=6 {
    printed = league.rounds
    expect league.apply(:absence(["P{round}"], round, round)) == Span { from: round, to: round }
    expect league.rounds[round..] == printed[round..]
  }
}

// Returns every way to fill tables of these sizes with these players.
fn all_seatings(players: [Player], sizes: [Int]) -> List<List<Table>> {
  size = sizes.first() else return [[]]
  var groups: List<List<Player>> = [[]]
  for player in players {
    groups += groups.filter(group => group.size < size).map(group => group + [player])
  }

  var seatings = List<List<Table>>()
  for group in groups.filter(group => group.size == size) {
    first: List<Table> = [group]
    for rest in all_seatings(players.filter(player => not group.has(player)), sizes[1..]) {
      seatings.push(first + rest)
    }
  }

  seatings
}

test "the later cards are kept just if some seating of the one round keeps the rules" {
  set_time_limit(120s)
  planned = league_of(each(7, 9, 10), 6)
  for round in 1..=5 {
    for change in [Change.absence(["P0"], round, round), Change.arrival(["Toni"], round, round)] {
      var league = copy planned
      replanned = league.apply(change)
      tables = league.rounds[round - 1].tables
      seatings = all_seatings(tables.flat_map(seats => seats), tables.map(seats => Int(seats.size)))
      is_possible = seatings.any(other => {
        var rounds = copy planned.rounds
        rounds[round - 1].tables = other
        check_every_rule(rounds, league.old_rounds, league.members)
      })

      expect (replanned == Span { from: round, to: round }) == is_possible
    }
  }
}

test "a later round whose tables were reordered by hand is replanned too" {
  reordered: Tables = [[0, 1, 2], [3, 4, 5, 6]]
  rounds: List<Tables> = [[[0, 1, 2, 3], [4, 5, 6]], reordered]
  saved = league_text(members_named("A B C D E F G"), rounds, old_rounds: rounds)
  var league = json.decode_saved<League>(saved)
  expect league.apply(:absence(["A"], 1, 1)) == Span { from: 1, to: 2 }
  expect league.rounds[1].tables[0].size == 4
}

// Returns the exchanges in this round that keep the rules, and would save a repeat or even out the
// turns at no cost in the other.
fn missed_exchanges(league: League, index: Size) -> List<(Player, Player)> {
  (round, repeated) = (league.rounds[index], repeats.count(league.rounds))
  var missed = List<(Player, Player)>()
  for a in round.seats() {
    for b in round.seats().filter(seat => seat.table > a.table) {
      var other = copy league.rounds
      other[index].exchange(a, b)
      added = [
        repeats.count(other) - repeated,
        shares.added_uneven_shares(other, league.rounds, league.members.size),
      ]
      is_gain = added.all(amount => amount <= 0) and added.any(amount => amount < 0)
      if is_gain and check_every_rule(other, league.old_rounds, league.members) {
        missed.push((round.player_at(a), round.player_at(b)))
      }
    }
  }

  missed
}

test "after a short change, no exchange is left that would save a repeat or even out the turns" {
  set_time_limit(300s)

  // This league is barely ahead of the old module, so the rules leave a change little room.
  var league = league_of(22, 10), rng = random.new(1)
  for step in 0..6 {
    round = rng.between(1, 4)
    change = if rng.chance(0.75) {
      Change.absence(["P{step}"], round, round)
    } else {
      Change.arrival(["Guest {step}"], round, round + 1)
    }

    replanned = league.apply(change) else panic("a change of attendance replans some rounds")
    for index in replanned.first_index()..replanned.end_index() {
      expect missed_exchanges(league, index) == []
    }
  }
}

test "a replan keeps its gain where the limit on turns gets in the way" {
  (members, seed, leaver, after) = each((23, u32(2), "P8", 3), (18, u32(1), "P0", 4))
  var league = league_of(members, 6, seed)
  _ = league.apply(:departure([leaver], after))
  expect repeats.count(league.rounds) < repeats.count(league.old_rounds)
}

test "somebody who plays 8 of 20 rounds doesn't catch up on turns" {
  // An even share is 1.6. Over the whole season, the others have nearly 7.
  var league = league_of(14, 20)
  (from, to) = each((1, 8), (13, 20))
  _ = league.apply(:arrival(["Toni"], from, to))
  expect turns_at_threes(league.rounds, 15)[14] is 1..=2
}

test "a member who has left, or is away, doesn't catch up on turns" {
  set_time_limit(120s)
  var league = league_of(15, 20)
  _ = league.apply(each(Change.departure(["P0"], 8), Change.absence(["P0"], 5, 16)))
  _ = league.apply(:absence(["P1"], 1, 1))
  expect turns_at_threes(league.rounds, 15)[0] is 1..=2

  _ = league.apply(:comeback(["P1"], 1, none))  // This replans the whole season.
  expect turns_at_threes(league.rounds, 15)[0] is 1..=2
}

test "turns are still evened out where the limit on their squares gets in the way" {
  // The old module happens to give the newcomers more than their share, which keeps its sum low.
  var league = league_of(13, 30, seed: 3)
  _ = league.apply(:arrival(["A", "B", "C", "D", "E"], 23, none))
  expect turns_at_threes(league.old_rounds, 18)[13..].max() == 6

  turns = turns_at_threes(league.rounds, 18)
  expect turns[..13].all(taken => taken is 17..=18) and turns[13..].all(taken => taken is 2..=3)
}
