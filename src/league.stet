// A league's members and seating. The claims on League are the rules that its members rely on.
part changes

import json { Json }
import ./member { Member, is_present, keeps_names, names_of, present }
import ./old_plan { Draw }
import ./planner { differ_only_in, have_module_order, have_module_sizes }
import ./repeats
import ./roster { Name }
import ./rules { have_same_sizes, keeps_pace_and_turn_limit, seats_everyone }
import ./seating { Player, Round, unevenness }
import ./span { RoundNumber, Span, index_of, is_among }

pub type League {
  pub readonly members: List<Member>,
  draw: Draw,
  pub readonly played: Size,
  pub readonly rounds: List<Round>,      // This is the accepted seating.
  pub readonly old_rounds: List<Round>,  // This is the old module's, from the latest planning.
}
  claim @played <= @rounds.size

  // A name that's typed as it was entered means one member.
  claim not roster.has_duplicate_key(names_of(@members))

  // Each player present has exactly one seat per round, and nobody else has one.
  claim seats_everyone(@rounds, @members)
  claim seats_everyone(@old_rounds, @members)

  // The accepted seating has the old one's table sizes, and never has more repeated pairings.
  claim have_same_sizes(@rounds, @old_rounds)
  claim repeats.count(@rounds) <= repeats.count(@old_rounds)

  // Its turns at tables for three are never less even than the old one's.
  claim unevenness(@rounds, @members.size) <= unevenness(@old_rounds, @members.size)

  // Whatever changes a seating keeps these two rules as well. They aren't claimed of every League,
  // since a file that an earlier version saved may break them, and has to open all the same.
  claim every method {
    (@rounds == old @rounds and @old_rounds == old @old_rounds and @members == old @members)
      or keeps_pace_and_turn_limit(@rounds, @old_rounds, @members)
  }

  // Rounds already played never change, and nor do the names on their cards.
  claim every method { keeps_played(old self, self) }

  // The seed and the shuffles stay as they were planned.
  claim every method { @draw == old @draw }

pub League is Json { is_saved = true }

// The rule on seats, without the functions that the code checks it by.
pub proof fn everyone_present_has_one_seat(league: League, index: Size, player: Player) {
  require index < league.rounds.size
  claim if is_present(league.members, player, index) {
    league.rounds[index].has_one_seat_for(player)
  } else {
    league.rounds[index].tables.all(seats => not seats.has(player))
  }

  seating.seat_count_is_right(league.rounds[index], player)
}

// The rule on repeats, in the same way.
pub proof fn has_no_more_repeats(league: League) {
  claim repeats.count(league.rounds) == repeats.by_members(league.rounds, league.members.size)
  claim repeats.count(league.old_rounds)
    == repeats.by_members(league.old_rounds, league.members.size)
  claim repeats.count(league.rounds) <= repeats.count(league.old_rounds)

  // The two ways of counting only agree if nobody has two seats at one table.
  rules.tables_are_proper(league.rounds, league.members)

  // The same goes for the old seating.
  rules.tables_are_proper(league.old_rounds, league.members)
}

pub spec fn keeps_played(was: League, now: League) -> Bool {
  was.played <= now.played
    and keeps_names(was.members, now.members)
    and now.rounds.size == was.rounds.size
    and now.rounds[..was.played] == was.rounds[..was.played]
}

// True if everyone has the same table and seat, apart from in these rounds.
pub spec fn keeps_other_cards(replanned: Span?, was: League, now: League) -> Bool {
  match replanned {
    some(span) => differ_only_in(span, now.rounds, was.rounds)
    none => now.rounds == was.rounds
  }
}

// True if round number `from` hasn't been played, and those before it are as they were.
spec fn has_replanned(from: Int, was: League, now: League) -> Bool {
  now.played == was.played < from <= was.rounds.size == now.rounds.size
    and now.rounds[..from - 1] == was.rounds[..from - 1]
}

// True if both seatings share the rounds before this index, and the C set the others' sizes and old
// seating.
spec fn is_replanned_by_module(league: League, first_index: Size) -> Bool {
  first_index <= league.rounds.size
    and league.old_rounds[..first_index] == league.rounds[..first_index]
    and have_module_sizes(league.rounds, first_index, league.members)
    and have_module_order(league.old_rounds, first_index, league.members)
}

pub fn League.round(self, number: RoundNumber) -> read Round {
  @rounds.get(index_of(number)) else fail Refusal.no_such_round(number, @rounds.size)
}

pub fn League.plan(names: [Name], round_count: RoundNumber, draw: Draw) -> League {
  proved require roster.have_distinct_keys(names) and roster.have_distinct_readings(names)
  claim if succeeds { result.rounds.size == round_count and result.played == 0 }
  claim if succeeds { result.members == names.map(name => Member { name }) }
  claim if succeeds { have_module_sizes(result.rounds, 0, result.members) }
  claim if succeeds { have_module_order(result.old_rounds, 0, result.members) }
  claim if succeeds {
    keeps_pace_and_turn_limit(result.rounds, result.old_rounds, result.members)
  }

  claim if succeeds { result.draw == draw }
  claim before planner.ask_old_module(_, _, _, used) { used == draw }
  claim before planner.seat_season(_, _, seed) { seed == draw.seed }

  members = names.map(name => Member { name })
  old_rounds = planner.ask_old_module([], members, round_count, draw)
  rounds = planner.seat_season(old_rounds, members, draw.seed)
  League { members, draw, played: 0, rounds, old_rounds }
}

// Makes these the members, and seats them afresh in these rounds. Returns the rounds that it
// replanned, which run on further if it can't keep both the later cards and the rules.
fn League.replan(edit self, members: [Member], span: Span) -> Span {
  proved require @played < span.from and span.to <= @rounds.size
  proved require keeps_names(@members, members) and not roster.has_duplicate_key(names_of(members))
  proved require every index in 0..@rounds.size {
    span.has_index(index) or every player: Player {
      is_present(members, player, index) == is_present(@members, player, index)
    }
  }

  claim if fails { self == old self }
  claim if succeeds {
    @members == members and has_replanned(span.from, old self, self)
  }

  claim if succeeds {
    result.extends(span) and differ_only_in(result, @rounds, old @rounds)
  }

  claim if succeeds { is_replanned_by_module(self, span.first_index()) }
  claim if succeeds { keeps_pace_and_turn_limit(@rounds, @old_rounds, @members) }

  prove every index in 0..@rounds.size {
    if not span.has_index(index) { @rounds[index].seats_exactly(present(members, index)) }
  } by {
    prove every player: Player {
      span.has_index(index)
        or present(members, index).has(player) == present(@members, index).has(player)
    }
  }

  old_rounds = planner.ask_old_module(@rounds[..span.first_index()], members, @rounds.size, @draw)
  (rounds, replanned) = planner.reseat_or_widen(@rounds, old_rounds, span, members, @draw.seed)
  (@members, @rounds, @old_rounds) = (members, rounds, old_rounds)
  replanned
}
