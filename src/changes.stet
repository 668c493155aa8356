// The changes that an organizer can ask of a league, and why one may be refused. Each change of
// attendance works out who plays which rounds, and leaves the seating to `League.replan`.
part of league

// A change whose `to` is none lasts to the end of the season.
pub type Change =
  | played(RoundNumber)
  | departure(names: List<Text>, after: Size)
  | absence(names: List<Text>, from: RoundNumber, to: RoundNumber)
  | comeback(names: List<Text>, from: RoundNumber, to: RoundNumber?)
  | arrival(names: List<Text>, from: RoundNumber, to: RoundNumber?)

pub type Refusal =
  | no_such_round(number: Int, last: Int)
  | already_played(number: Int)
  | nothing_to_replan(last: Int)
  | no_such_member(name: Text)
  | already_leaving(name: Text, after: Int)
  | from_played(number: Int)
  | backwards(from: Int, to: Int)
  | already_away(name: Text, span: Span)
  | already_seated(name: Text, span: Span)

pub Refusal is Shown {
  fn text(self) -> LogLine {
    match self {
      :no_such_round(number, last) => "there's no round {number}: the last is round {last}"
      :already_played(number) => "round {number} has been played, so nobody can leave before it"
      :nothing_to_replan(last) => "there's nothing to replan: the last round is round {last}"
      :no_such_member(name) => "nobody in this league is named {name}"
      :already_leaving(name, after) => "there's already no seat for {name} after round {after}"
      :from_played(number) => "round {number} has been played, so its seats can't change"
      :backwards(from, to) => "--to is round {to}, which is before round {from}"
      :already_away(name, span) => "there's already no seat for {name} in {span}"
      :already_seated(name, span) => "there's already a seat for {name} in {span}"
    }
  }
}

// True if this change was made, and it left the rest alone.
pub spec fn has_made(change: Change, was: League, now: League) -> Bool {
  match change {
    :played(number) => now.played == max(was.played, number)
      and now.rounds == was.rounds
      and now.old_rounds == was.old_rounds
      and now.members == was.members
    :departure(names, after) => has_set_seats(names, after + 1, was.rounds.size, false, was, now)
    :absence(names, from, to) => has_set_seats(names, from, to, false, was, now)
    :comeback(names, from, to) =>
      has_set_seats(names, from, to else was.rounds.size, true, was, now)
    :arrival(names, from, to) => has_joined(names, from, to else was.rounds.size, was, now)
  }
}

// True if each name's member has a seat in all of these rounds, or else in none, and no other seat
// has been gained or lost.
spec fn has_set_seats(
  names: [Text],
  from: Int,
  to: Int,
  has_seat: Bool,
  was: League,
  now: League,
) -> Bool {
  has_replanned(from, was, now)
    and from <= to <= was.rounds.size
    and names_of(now.members) == names_of(was.members)
    and every name in names {
      any player, member in was.members {
        member.is_named(name, was.members)
          and every index in from - 1..to { now.rounds[index].seat_count(player) == Int(has_seat) }
      }
    }
    and every player, member in was.members {
      every index, round in was.rounds {
        now.rounds[index].seat_count(player) == round.seat_count(player)
          or (is_among(index, from, to)
            and any name in names { member.is_named(name, was.members) })
      }
    }
}

// True if each name is a new member's, who has a seat in just these rounds, and nobody else has
// gained or lost one.
spec fn has_joined(names: [Text], from: Int, to: Int, was: League, now: League) -> Bool {
  has_replanned(from, was, now)
    and from <= to <= was.rounds.size
    and roster.has_added(names_of(now.members), names_of(was.members), names)
    and every player in 0..now.members.size {
      every index, round in was.rounds {
        now.rounds[index].seat_count(player)
          == if player < was.members.size {
            round.seat_count(player)
          } else {
            Int(is_among(index, from, to))
          }
      }
    }
}

// Returns the index of the first round that the change replans, or none if it replans nothing.
spec fn Change.first_index(self) -> Int? {
  match self {
    :played(_) => none
    :departure(_, after) => after
    :absence(_, from, _) | :comeback(_, from, _) | :arrival(_, from, _) => from - 1
  }
}

// Returns the rounds that were replanned, if any.
pub fn League.apply(edit self, change: Change) -> Span? {
  claim if succeeds { has_made(change, old self, self) } else { self == old self }
  claim if succeeds { keeps_other_cards(result, old self, self) }
  claim if succeeds and change.first_index() is some(index) { is_replanned_by_module(self, index) }
  claim if succeeds and change.first_index() is some(index) {
    result is some(span) and span.from == index + 1
  }

  claim if succeeds and change is not :played(_) {
    keeps_pace_and_turn_limit(@rounds, @old_rounds, @members)
  }

  claim before planner.ask_old_module(_, _, _, draw) { draw == old @draw }
  claim before planner.reseat_or_widen(_, _, _, _, seed) { seed == old @draw.seed }

  match change {
    :played(number) => {
      @mark_played(number)
      none
    }
    :departure(names, after) => @depart(names, after)
    :absence(names, from, to) => @set_seats(names, @open_span(from, to), has_seat: false)
    :comeback(names, from, to) => @set_seats(names, @open_span(from, to), has_seat: true)
    :arrival(names, from, to) => @join(names, @open_span(from, to))
  }
}

// Records that this round and all those before it have been played. That can't be undone.
fn League.mark_played(edit self, number: RoundNumber) {
  claim fails == (number > @rounds.size)
  claim if succeeds { @played == max(old @played, number) }
  claim @rounds == old @rounds

  if number > @rounds.size { fail Refusal.no_such_round(number, @rounds.size) }
  @played = max(@played, number)
}

// Takes away all of these members' seats after this round.
fn League.depart(edit self, names: [Text], after: Size) -> Span {
  claim if fails { self == old self }
  claim if succeeds {
    has_set_seats(names, after + 1, @rounds.size, false, old self, self)
  }

  claim if succeeds { result.from == after + 1 and result.to == @rounds.size }
  claim if succeeds { is_replanned_by_module(self, after) }
  claim if succeeds { keeps_pace_and_turn_limit(@rounds, @old_rounds, @members) }

  for name in names {
    last = @members[@find_member(name)].last_seat(@rounds.size)
    if last <= after and last < @rounds.size { fail Refusal.already_leaving(name, last) }
  }

  if after < @played { fail Refusal.already_played(@played) }
  if after >= @rounds.size { fail Refusal.nothing_to_replan(@rounds.size) }
  @set_seats(names, Span { from: after + 1, to: @rounds.size }, has_seat: false)
}

// Gives these members seats in these rounds, or takes them away. They change together, so that a
// league can go from six to four without having to seat five.
fn League.set_seats(edit self, names: [Text], span: Span, has_seat: Bool) -> Span {
  proved require @played < span.from and span.to <= @rounds.size
  claim if fails { self == old self }
  claim if succeeds {
    has_set_seats(names, span.from, span.to, has_seat, old self, self)
  }

  claim if succeeds {
    result.extends(span) and differ_only_in(result, @rounds, old @rounds)
  }

  claim if succeeds { is_replanned_by_module(self, span.first_index()) }
  claim if succeeds { keeps_pace_and_turn_limit(@rounds, @old_rounds, @members) }

  named = names.map(name => @find_affected(name, span, has_seat))

  // The names and the players match both ways. Saying so shortens the proof's search.
  prove every name in names {
    any player in named {
      player < @members.size and @members[player].is_named(name, @members)
    }
  }

  prove every player in named {
    player < @members.size and any name in names { @members[player].is_named(name, @members) }
  }

  members = List.filled_by(@members.size, player => if not named.has(player) {
    @members[player]
  } else if has_seat {
    @members[player].with_seats(span)
  } else {
    @members[player].without_seats(span, @rounds.size)
  })

  prove names_of(members) == names_of(@members)
  prove every index in 0..@rounds.size {
    every player: Player {
      is_present(members, player, index)
        == if named.has(player) and span.has_index(index) {
          has_seat
        } else {
          is_present(@members, player, index)
        }
    }
  } by {
    if player < members.size {
      prove is_present(members, player, index) == members[player].plays_at(index)
      prove is_present(@members, player, index) == @members[player].plays_at(index)
    }
  }

  spec was = self
  replanned = @replan(members, span)
  prove every index in 0..@rounds.size {
    every player: Player {
      @rounds[index].seat_count(player)
        == if named.has(player) and span.has_index(index) {
          Int(has_seat)
        } else {
          was.rounds[index].seat_count(player)
        }
    }
  } by {
    rules.seats_follow_attendance(@rounds, @members, index, player)
    rules.seats_follow_attendance(was.rounds, was.members, index, player)
  }

  replanned
}

// Adds new members, who play just these rounds.
fn League.join(edit self, newcomers: [Text], span: Span) -> Span {
  proved require @played < span.from and span.to <= @rounds.size
  claim if fails { self == old self }
  claim if succeeds { has_joined(newcomers, span.from, span.to, old self, self) }
  claim if succeeds {
    result.extends(span) and differ_only_in(result, @rounds, old @rounds)
  }

  claim if succeeds { is_replanned_by_module(self, span.first_index()) }
  claim if succeeds { keeps_pace_and_turn_limit(@rounds, @old_rounds, @members) }

  names = roster.with_newcomers(names_of(@members), newcomers)
  members = List.filled_by(names.size, player => if player < @members.size {
    @members[player]
  } else {
    Member { name: names[player], last_round: 0 }.with_seats(span)
  })

  prove names_of(members) == names
  prove every index in 0..@rounds.size {
    every player in 0..members.size {
      is_present(members, player, index)
        == if player < @members.size {
          is_present(@members, player, index)
        } else {
          span.has_index(index)
        }
    }
  } by {
    prove is_present(members, player, index) == members[player].plays_at(index)
  }

  spec was = self
  replanned = @replan(members, span)
  prove every player in 0..@members.size {
    every index, round in was.rounds {
      @rounds[index].seat_count(player)
        == if player < was.members.size {
          round.seat_count(player)
        } else {
          Int(span.has_index(index))
        }
    }
  } by {
    rules.seats_follow_attendance(@rounds, @members, index, player)
    rules.seats_follow_attendance(was.rounds, was.members, index, player)
  }

  replanned
}

// Returns these rounds, if they're in the season and none of them has been played.
fn League.open_span(self, from: RoundNumber, until: RoundNumber?) -> Span {
  claim succeeds == (@played < from <= (until else @rounds.size) <= @rounds.size)
  claim if succeeds {
    result.from == from and result.to == (until else @rounds.size)
  }

  to = until else @rounds.size
  if from > @rounds.size { fail Refusal.no_such_round(from, @rounds.size) }
  if to > @rounds.size { fail Refusal.no_such_round(to, @rounds.size) }
  if to < from { fail Refusal.backwards(from, to) }
  if from <= @played { fail Refusal.from_played(from) }
  Span { from, to }
}

fn League.find_member(self, name: Str) -> Player {
  claim if succeeds {
    result < @members.size and @members[result].is_named(name, @members)
  }

  // The closest spelling comes first, since an older league may have several with one reading.
  @members.find_where(member => roster.key(member.name) == roster.key(name))
    else @members.find_where(member => roster.appearance(member.name) == roster.appearance(name))
    else @members.find_where(member => roster.reading(member.name) == roster.reading(name))
    else fail Refusal.no_such_member(name)
}

// Finds a member who would gain a seat in one of these rounds, or else lose one.
fn League.find_affected(self, name: Str, span: Span, has_seat: Bool) -> Player {
  claim if succeeds {
    result < @members.size and @members[result].is_named(name, @members)
  }

  claim if succeeds {
    any index in span.first_index()..span.end_index() {
      is_present(@members, result, index) != has_seat
    }
  }

  player = @find_member(name)
  is_affected = any index in span.first_index()..span.end_index() {
    @members[player].plays_at(index) != has_seat
  }

  if is_affected { return player }
  fail if has_seat { Refusal.already_seated(name, span) } else { Refusal.already_away(name, span) }
}
