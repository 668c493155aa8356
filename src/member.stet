// A member of the league, and the rounds that they play.
import json { Json }
import ./roster { Name }
import ./seating { Player }
import ./span { Span, number_at }

// A member plays every round up to number `last_round`, apart from their absences, which may
// overlap. `last_round` is none if there's no such limit, and 0 for one who never plays.
pub data Member { name: Name, last_round: Size? = none, absences: List<Span> = [] }

// A league without absences is saved just as earlier versions saved it.
pub Member is Json { omits_defaults = true }

pub fn Member.plays_at(self, index: Int) -> Bool {
  has_left = @last_round is some(last) and last <= index
  not has_left and not @absences.any(absence => absence.has_index(index))
}

// A member stays to the end if they have a seat in the last round.
pub fn Member.stays_to_end(self, round_count: Size) -> Bool { @plays_at(round_count - 1) }

// True if the player has a seat in the round at this index. This says what `Member.plays_at` does,
// but shares no code with it.
pub spec fn is_present(members: [Member], player: Player, index: Int) -> Bool {
  player < members.size
    and match members[player].last_round {
      some(last) => last > index
      none => true
    }
    and every absence in members[player].absences {
      index + 1 < absence.from or absence.to <= index
    }
}

// Returns the players of the round at this index.
pub fn present(members: [Member], index: Size) -> List<Player> {
  claim every player: Player { result.has(player) == is_present(members, player, index) }

  var players = List<Player>()
  for player, member in members {
    if member.plays_at(index) { players.push(player) }
  }

  players
}

pub fn Member.without_seats(self, span: Span, round_count: Size) -> Member {
  claim result.name == @name
  claim every index in 0..round_count {
    result.plays_at(index) == (@plays_at(index) and not span.has_index(index))
  }

  if span.to < round_count { return Member { ..self, absences: @absences + [span] } }
  Member { ..self, last_round: min(span.first_index(), @last_round else round_count) }
}

pub fn Member.with_seats(self, span: Span) -> Member {
  claim result.name == @name
  claim every index: Int {
    result.plays_at(index) == (@plays_at(index) or span.has_index(index))
  }

  var member = Member { ..self, absences: @absences.flat_map(absence => absence.outside(span)) }
  if @last_round is some(last) and last < span.to {
    // They had left, so they stay away until they're back, and leave again afterwards.
    if last < span.first_index() {
      member.absences.push(Span.of_indexes(last, span.first_index()))
    }

    member.last_round = span.to
  }

  member
}

// Returns the number of the last of the season's rounds that the member plays, or 0 if there's
// none.
pub fn Member.last_seat(self, round_count: Size) -> Size {
  for index in reverse 0..round_count {
    if @plays_at(index) { return number_at(index) }
  }

  0
}

pub fn names_of(members: [Member]) -> List<Name> { members.map(member => member.name) }

// True if every member is still there, with the same name and number. Others may have joined.
pub spec fn keeps_names(was: [Member], now: [Member]) -> Bool {
  was.size <= now.size and every player, member in was { now[player].name == member.name }
}

// True if the name means this member. One who's spelled less like it never goes before another.
pub spec fn Member.is_named(self, name: Str, members: [Member]) -> Bool {
  if any other in members { roster.key(other.name) == roster.key(name) } {
    roster.key(@name) == roster.key(name)
  } else if any other in members { roster.appearance(other.name) == roster.appearance(name) } {
    roster.appearance(@name) == roster.appearance(name)
  } else {
    roster.reading(@name) == roster.reading(name)
  }
}
