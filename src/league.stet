// A league's members and seating. The claims on League are the rules that its members rely on.
import json { Json }
import ./member { Member, keeps_names, names_of, plays_after, present }
import ./old_plan { Draw }
import ./planner { differ_only_in, have_module_order, have_module_sizes }
import ./repeats
import ./roster { Name }
import ./rules { have_same_sizes, keeps_pace_and_turn_limit, seats_everyone }
import ./seating { Player, Round, unevenness }
import ./span { RoundNumber, Span }

pub type League {
  pub readonly members: List<Member>,
  draw: Draw,
  pub readonly played: Size,
  pub readonly rounds: List<Round>,      // This is the accepted seating.
  pub readonly old_rounds: List<Round>,  // This is the old module's, from the latest planning.
}
  claim @played <= @rounds.size

  // A name on a card, or in a departure, means one member.
  claim not roster.has_duplicate(names_of(@members))

  // Each player present has exactly one seat per round, and nobody else has one.
  claim seats_everyone(@rounds, @members)
  claim seats_everyone(@old_rounds, @members)

  // The accepted seating has the old one's table sizes, and never has more repeated pairings.
  claim have_same_sizes(@rounds, @old_rounds)
  claim repeats.count(@rounds) <= repeats.count(@old_rounds)

  // Its turns at tables for three are never less even than the old one's.
  claim unevenness(@rounds, @members.size) <= unevenness(@old_rounds, @members.size)

  // Whatever changes a seating keeps these two rules as well. They aren't claimed of every League,
  // since a file that an earlier version saved may break them, and has to open all the same.
  claim every method {
    (@rounds == old @rounds and @old_rounds == old @old_rounds and @members == old @members)
      or keeps_pace_and_turn_limit(@rounds, @old_rounds, @members)
  }

  // Rounds already played never change, and nor do the names on their cards.
  claim every method { keeps_played(old self, self) }

  // The seed and the shuffles stay as they were planned.
  claim every method { @draw == old @draw }

// The rule on seats, without the functions that the code checks it by.
pub proof fn everyone_present_has_one_seat(league: League, index: Size, player: Player) {
  require index < league.rounds.size
  claim if plays_after(league.members, player, index) {
    league.rounds[index].has_one_seat_for(player)
  } else {
    league.rounds[index].tables.all(seats => not seats.has(player))
  }

  seating.seat_count_is_right(league.rounds[index], player)
}

// The rule on repeats, in the same way.
pub proof fn has_no_more_repeats(league: League) {
  claim repeats.count(league.rounds) == repeats.by_members(league.rounds, league.members.size)
  claim repeats.count(league.old_rounds)
    == repeats.by_members(league.old_rounds, league.members.size)
  claim repeats.count(league.rounds) <= repeats.count(league.old_rounds)

  // The two ways of counting only agree if nobody has two seats at one table.
  rules.tables_are_proper(league.rounds, league.members)

  // The same goes for the old seating.
  rules.tables_are_proper(league.old_rounds, league.members)
}

pub spec fn keeps_played(was: League, now: League) -> Bool {
  was.played <= now.played
    and keeps_names(was.members, now.members)
    and now.rounds.size == was.rounds.size
    and now.rounds[..was.played] == was.rounds[..was.played]
}

// True if everyone has the same table and seat, apart from in these rounds.
pub spec fn keeps_other_cards(replanned: Span?, was: League, now: League) -> Bool {
  match replanned {
    some(span) => differ_only_in(span, now.rounds, was.rounds)
    none => now.rounds == was.rounds
  }
}

pub League is Json { is_saved = true }

pub type Refusal =
  | no_such_round(round: Int, last: Int)
  | already_played(round: Int)
  | nothing_to_replan(last: Int)
  | no_such_member(name: Text)
  | already_leaving(name: Text, after: Int)
  | from_played(round: Int)
  | backwards(from: Int, to: Int)
  | already_away(name: Text, span: Span)
  | already_seated(name: Text, span: Span)

pub Refusal is Shown {
  fn text(self) -> LogLine {
    match self {
      :no_such_round(round, last) => "there's no round {round}: the last is round {last}"
      :already_played(round) => "round {round} has been played, so nobody can leave before it"
      :nothing_to_replan(last) => "there's nothing to replan: the last round is round {last}"
      :no_such_member(name) => "nobody in this league is named {name}"
      :already_leaving(name, after) => "there's already no seat for {name} after round {after}"
      :from_played(round) => "round {round} has been played, so its seats can't change"
      :backwards(from, to) => "--to is round {to}, which is before round {from}"
      :already_away(name, span) => "there's already no seat for {name} in {span}"
      :already_seated(name, span) => "there's already a seat for {name} in {span}"
    }
  }
}

pub fn League.round(self, number: RoundNumber) -> read Round {
  @rounds.get(number - 1) else fail Refusal.no_such_round(number, @rounds.size)
}

// A change whose `to` is none lasts to the end of the season.
pub type Change =
  | played(RoundNumber)
  | departure(names: List<Text>, after: Size)
  | absence(names: List<Text>, from: RoundNumber, to: RoundNumber)
  | comeback(names: List<Text>, from: RoundNumber, to: RoundNumber?)
  | arrival(names: List<Text>, from: RoundNumber, to: RoundNumber?)

// Returns how many rounds come before those that the change replans, or none if it replans nothing.
spec fn Change.kept(self) -> Int? {
  match self {
    :played(_) => none
    :departure(_, after) => after
    :absence(_, from, _) | :comeback(_, from, _) | :arrival(_, from, _) => from - 1
  }
}

// True if this change was made, and it left the rest alone.
pub spec fn has_made(change: Change, was: League, now: League) -> Bool {
  match change {
    :played(number) => now.played == max(was.played, number)
      and now.rounds == was.rounds
      and now.old_rounds == was.old_rounds
      and now.members == was.members
    :departure(names, after) => has_set_seats(names, after + 1, was.rounds.size, false, was, now)
    :absence(names, from, to) => has_set_seats(names, from, to, false, was, now)
    :comeback(names, from, to) =>
      has_set_seats(names, from, to else was.rounds.size, true, was, now)
    :arrival(names, from, to) => has_joined(names, from, to else was.rounds.size, was, now)
  }
}

// True if `from` is a round that hasn't been played, and those before it are as they were.
spec fn has_replanned(from: Int, was: League, now: League) -> Bool {
  now.played == was.played < from <= was.rounds.size == now.rounds.size
    and now.rounds[..from - 1] == was.rounds[..from - 1]
}

// True if each name's member has a seat in all of these rounds, or else in none, and no other seat
// has been gained or lost.
spec fn has_set_seats(
  names: [Text],
  from: Int,
  to: Int,
  has_seat: Bool,
  was: League,
  now: League,
) -> Bool {
  has_replanned(from, was, now)
    and from <= to <= was.rounds.size
    and names_of(now.members) == names_of(was.members)
    and every name in names {
      any player, member in was.members {
        member.is_named(name, was.members)
          and every index in from - 1..to { now.rounds[index].seat_count(player) == Int(has_seat) }
      }
    }
    and every player, member in was.members {
      every index, round in was.rounds {
        now.rounds[index].seat_count(player) == round.seat_count(player)
          or (from <= index + 1 <= to and any name in names { member.is_named(name, was.members) })
      }
    }
}

// True if each name is a new member's, who has a seat in just these rounds, and nobody else has
// gained or lost one.
spec fn has_joined(names: [Text], from: Int, to: Int, was: League, now: League) -> Bool {
  has_replanned(from, was, now)
    and from <= to <= was.rounds.size
    and roster.has_added(names_of(now.members), names_of(was.members), names)
    and every player in 0..now.members.size {
      every index, round in was.rounds {
        now.rounds[index].seat_count(player)
          == if player < was.members.size {
            round.seat_count(player)
          } else {
            Int(from <= index + 1 <= to)
          }
      }
    }
}

// True if both seatings share the kept rounds, and the C set the later ones' sizes and old seating.
spec fn is_replanned_by_module(league: League, kept: Size) -> Bool {
  kept <= league.rounds.size
    and league.old_rounds[..kept] == league.rounds[..kept]
    and have_module_sizes(league.rounds, kept, league.members)
    and have_module_order(league.old_rounds, kept, league.members)
}

// Returns the rounds that were replanned, if any.
pub fn League.apply(edit self, change: Change) -> Span? {
  claim if succeeds { has_made(change, old self, self) } else { self == old self }
  claim if succeeds { keeps_other_cards(result, old self, self) }
  claim if succeeds and change.kept() is some(kept) { is_replanned_by_module(self, kept) }
  claim if succeeds and change.kept() is some(kept) {
    result is some(span) and span.from == kept + 1
  }

  claim if succeeds and change is not :played(_) {
    keeps_pace_and_turn_limit(@rounds, @old_rounds, @members)
  }

  claim before planner.shuffle_after(_, _, _, draw) { draw == old @draw }
  claim before planner.search(_, _, _, _, seed) { seed == old @draw.seed }
  claim before planner.polished(_, _, _, _, seed) { seed == old @draw.seed }

  match change {
    :played(number) => {
      @mark_played(number)
      none
    }
    :departure(names, after) => @depart(names, after)
    :absence(names, from, to) => @set_seats(names, @open_span(from, to), has_seat: false)
    :comeback(names, from, to) => @set_seats(names, @open_span(from, to), has_seat: true)
    :arrival(names, from, to) => @join(names, @open_span(from, to))
  }
}

// Returns these rounds, if they're in the season and none of them has been played.
fn League.open_span(self, from: RoundNumber, until: RoundNumber?) -> Span {
  claim succeeds == (@played < from <= (until else @rounds.size) <= @rounds.size)
  claim if succeeds {
    result.from == from and result.to == (until else @rounds.size)
  }

  to = until else @rounds.size
  if from > @rounds.size { fail Refusal.no_such_round(from, @rounds.size) }
  if to > @rounds.size { fail Refusal.no_such_round(to, @rounds.size) }
  if to < from { fail Refusal.backwards(from, to) }
  if from <= @played { fail Refusal.from_played(from) }
  Span { from, to }
}

// Records that this round and all those before it have been played. That can't be undone.
fn League.mark_played(edit self, number: RoundNumber) {
  claim fails == (number > @rounds.size)
  claim if succeeds { @played == max(old @played, number) }
  claim @rounds == old @rounds

  if number > @rounds.size { fail Refusal.no_such_round(number, @rounds.size) }
  @played = max(@played, number)
}

fn League.find_member(self, name: Str) -> Player {
  claim if succeeds {
    result < @members.size and @members[result].is_named(name, @members)
  }

  // The closest spelling comes first, since an older league may have several with one reading.
  @members.find_where(member => roster.key(member.name) == roster.key(name))
    else @members.find_where(member => roster.appearance(member.name) == roster.appearance(name))
    else @members.find_where(member => roster.reading(member.name) == roster.reading(name))
    else fail Refusal.no_such_member(name)
}

// Finds a member who would gain a seat in one of these rounds, or else lose one.
fn League.find_affected(self, name: Str, span: Span, has_seat: Bool) -> Player {
  claim if succeeds {
    result < @members.size and @members[result].is_named(name, @members)
  }

  claim if succeeds {
    any round in span.from..=span.to { plays_after(@members, result, round - 1) != has_seat }
  }

  player = @find_member(name)
  if any round in span.from..=span.to { @members[player].plays_in(round) != has_seat } {
    return player
  }

  fail if has_seat { Refusal.already_seated(name, span) } else { Refusal.already_away(name, span) }
}

// Takes away all of these members' seats after this round.
fn League.depart(edit self, names: [Text], after: Size) -> Span {
  claim if fails { self == old self }
  claim if succeeds {
    has_set_seats(names, after + 1, @rounds.size, false, old self, self)
  }

  claim if succeeds { result.from == after + 1 and result.to == @rounds.size }
  claim if succeeds { is_replanned_by_module(self, after) }
  claim if succeeds { keeps_pace_and_turn_limit(@rounds, @old_rounds, @members) }

  for name in names {
    last = @members[@find_member(name)].last_seat(@rounds.size)
    if last <= after and last < @rounds.size { fail Refusal.already_leaving(name, last) }
  }

  if after < @played { fail Refusal.already_played(@played) }
  if after >= @rounds.size { fail Refusal.nothing_to_replan(@rounds.size) }
  @set_seats(names, Span { from: after + 1, to: @rounds.size }, has_seat: false)
}

// Gives these members seats in these rounds, or takes them away. They change together, so that a
// league can go from six to four without having to seat five.
fn League.set_seats(edit self, names: [Text], span: Span, has_seat: Bool) -> Span {
  proved require @played < span.from and span.to <= @rounds.size
  claim if fails { self == old self }
  claim if succeeds {
    has_set_seats(names, span.from, span.to, has_seat, old self, self)
  }

  claim if succeeds {
    result.extends(span) and differ_only_in(result, @rounds, old @rounds)
  }

  claim if succeeds { is_replanned_by_module(self, span.from - 1) }
  claim if succeeds { keeps_pace_and_turn_limit(@rounds, @old_rounds, @members) }

  named = names.map(name => @find_affected(name, span, has_seat))

  // The names and the players match both ways. Saying so shortens the proof's search.
  prove every name in names {
    any player in named {
      player < @members.size and @members[player].is_named(name, @members)
    }
  }

  prove every player in named {
    player < @members.size and any name in names { @members[player].is_named(name, @members) }
  }

  members = List.filled_by(@members.size, player => if not named.has(player) {
    @members[player]
  } else if has_seat {
    @members[player].with_seats(span)
  } else {
    @members[player].without_seats(span, @rounds.size)
  })

  prove names_of(members) == names_of(@members)
  prove every index in 0..@rounds.size {
    every player: Player {
      plays_after(members, player, index)
        == if named.has(player) and span.covers(index + 1) {
          has_seat
        } else {
          plays_after(@members, player, index)
        }
    }
  } by {
    if player < members.size {
      prove plays_after(members, player, index) == members[player].plays_in(index + 1)
      prove plays_after(@members, player, index) == @members[player].plays_in(index + 1)
    }
  }

  spec was = self
  replanned = @replan(members, span)
  prove every index in 0..@rounds.size {
    every player: Player {
      @rounds[index].seat_count(player)
        == if named.has(player) and span.covers(index + 1) {
          Int(has_seat)
        } else {
          was.rounds[index].seat_count(player)
        }
    }
  } by {
    rules.seats_follow_attendance(@rounds, @members, index, player)
    rules.seats_follow_attendance(was.rounds, was.members, index, player)
  }

  replanned
}

// Adds new members, who play just these rounds.
fn League.join(edit self, newcomers: [Text], span: Span) -> Span {
  proved require @played < span.from and span.to <= @rounds.size
  claim if fails { self == old self }
  claim if succeeds { has_joined(newcomers, span.from, span.to, old self, self) }
  claim if succeeds {
    result.extends(span) and differ_only_in(result, @rounds, old @rounds)
  }

  claim if succeeds { is_replanned_by_module(self, span.from - 1) }
  claim if succeeds { keeps_pace_and_turn_limit(@rounds, @old_rounds, @members) }

  names = roster.with_newcomers(names_of(@members), newcomers)
  members = List.filled_by(names.size, player => if player < @members.size {
    @members[player]
  } else {
    Member { name: names[player], last_round: 0 }.with_seats(span)
  })

  prove names_of(members) == names
  prove every index in 0..@rounds.size {
    every player in 0..members.size {
      plays_after(members, player, index)
        == if player < @members.size {
          plays_after(@members, player, index)
        } else {
          span.covers(index + 1)
        }
    }
  } by {
    prove plays_after(members, player, index) == members[player].plays_in(index + 1)
  }

  spec was = self
  replanned = @replan(members, span)
  prove every player in 0..@members.size {
    every index, round in was.rounds {
      @rounds[index].seat_count(player)
        == if player < was.members.size {
          round.seat_count(player)
        } else {
          Int(span.covers(index + 1))
        }
    }
  } by {
    rules.seats_follow_attendance(@rounds, @members, index, player)
    rules.seats_follow_attendance(was.rounds, was.members, index, player)
  }

  replanned
}

// Makes these the members, and seats them afresh in these rounds. Returns the rounds that it
// replanned, which run on further if it can't keep both the later cards and the rules.
fn League.replan(edit self, members: [Member], span: Span) -> Span {
  proved require @played < span.from and span.to <= @rounds.size
  proved require keeps_names(@members, members) and not roster.has_duplicate(names_of(members))
  proved require every index in 0..@rounds.size {
    span.covers(index + 1) or every player: Player {
      plays_after(members, player, index) == plays_after(@members, player, index)
    }
  }

  claim if fails { self == old self }
  claim if succeeds {
    @members == members and has_replanned(span.from, old self, self)
  }

  claim if succeeds {
    result.extends(span) and differ_only_in(result, @rounds, old @rounds)
  }

  claim if succeeds { is_replanned_by_module(self, span.from - 1) }
  claim if succeeds { keeps_pace_and_turn_limit(@rounds, @old_rounds, @members) }

  prove every index in 0..@rounds.size {
    if not span.covers(index + 1) { @rounds[index].seats_exactly(present(members, index)) }
  } by {
    prove every player: Player {
      span.covers(index + 1)
        or present(members, index).has(player) == present(@members, index).has(player)
    }
  }

  shuffled = planner.shuffle_after(@rounds[..span.from - 1], members, @rounds.size, @draw)
  (found, replanned) = planner.reseat_or_widen(@rounds, shuffled, span, members, @draw.seed)
  accepted = if planner.is_short(span, @rounds.size) {
    best = planner.polished(found, shuffled, replanned, members, @draw.seed)

    // That may have given up some evenness, which is all that ruled out the crossed-off cards.
    planner.or_crossed_off(best, shuffled, @rounds, replanned, members) else best
  } else {
    found
  }

  (@members, @rounds, @old_rounds) = (members, accepted, shuffled)
  replanned
}

pub fn League.plan(names: [Name], round_count: RoundNumber, draw: Draw) -> League {
  proved require roster.are_distinct(names) and roster.read_differently(names)
  claim if succeeds { result.rounds.size == round_count and result.played == 0 }
  claim if succeeds { result.members == names.map(name => Member { name }) }
  claim if succeeds { have_module_sizes(result.rounds, 0, result.members) }
  claim if succeeds { have_module_order(result.old_rounds, 0, result.members) }
  claim if succeeds {
    keeps_pace_and_turn_limit(result.rounds, result.old_rounds, result.members)
  }

  claim if succeeds { result.draw == draw }
  claim before planner.shuffle_after(_, _, _, used) { used == draw }
  claim before planner.search(_, _, _, _, seed) { seed == draw.seed }

  members = names.map(name => Member { name })
  shuffled = planner.shuffle_after([], members, round_count, draw)
  found = planner.search(shuffled, shuffled, Span { from: 1, to: round_count }, members, draw.seed)
  League { members, draw, played: 0, rounds: found else shuffled, old_rounds: shuffled }
}
