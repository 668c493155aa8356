// The rules that a seating has to keep, by itself and against the old module's.
//
// Every league has the right seats and table sizes, no more repeats in all than the old seating,
// and turns that are no less even. A plan or a replan also keeps pace with the old seating after
// each round, and keeps to its limit on turns, which a league from an earlier version may not.
//
// Each `check_…` is code that's proved to agree with the spec `keeps_…` of the same name.
part proofs/rules

import ./member { Member, is_present, present }
import ./repeats
import ./seating { Player, Round, count_unevenness, turns_at_threes, turns_of, unevenness }

pub fn seats_everyone(rounds: [Round], members: [Member]) -> Bool {
  every index, round in rounds { round.seats_exactly(present(members, index)) }
}

pub fn have_same_sizes(rounds: [Round], others: [Round]) -> Bool {
  rounds.size == others.size and every index, round in rounds { round.has_sizes_of(others[index]) }
}

// True if a plan or a replan could end with these rounds.
pub spec fn keeps_every_rule(rounds: [Round], old_rounds: [Round], members: [Member]) -> Bool {
  seats_everyone(rounds, members)
    and have_same_sizes(rounds, old_rounds)
    and repeats.count(rounds) <= repeats.count(old_rounds)
    and unevenness(rounds, members.size) <= unevenness(old_rounds, members.size)
    and keeps_pace_and_turn_limit(rounds, old_rounds, members)
}

pub fn check_every_rule(rounds: [Round], old_rounds: [Round], members: [Member]) -> Bool {
  proved require seats_everyone(rounds, members) and seats_everyone(old_rounds, members)
  claim result == keeps_every_rule(rounds, old_rounds, members)

  have_same_sizes(rounds, old_rounds)
    and repeats.count(rounds) <= repeats.count(old_rounds)
    and count_unevenness(rounds, members.size) <= count_unevenness(old_rounds, members.size)
    and check_pace_and_turn_limit(rounds, old_rounds, members)
}

// True if repeats come no sooner than with the old module, and nobody bears more of the turns.
pub spec fn keeps_pace_and_turn_limit(
  rounds: [Round],
  old_rounds: [Round],
  members: [Member],
) -> Bool {
  repeats.keeps_pace(rounds, old_rounds, members.size)
    and keeps_turn_limit(rounds, old_rounds, members)
}

pub fn check_pace_and_turn_limit(rounds: [Round], old_rounds: [Round], members: [Member]) -> Bool {
  proved require rounds.size == old_rounds.size
  proved require seats_everyone(rounds, members) and seats_everyone(old_rounds, members)
  claim result == keeps_pace_and_turn_limit(rounds, old_rounds, members)

  proof tables_are_proper(rounds, members)
  proof tables_are_proper(old_rounds, members)
  most = turns_of_staying(old_rounds, members).max()
  repeats.check_pace(rounds, old_rounds)
    and turns_of_staying(rounds, members).all(turns => most is some(limit) and turns <= limit)
}

// True if nobody who stays has more turns at tables for three than the old seating gives to
// someone who stays.
spec fn keeps_turn_limit(rounds: [Round], old_rounds: [Round], members: [Member]) -> Bool {
  every player in 0..members.size {
    not is_present(members, player, rounds.size - 1) or any other in 0..members.size {
      is_present(members, other, rounds.size - 1)
        and turns_of(rounds, player) <= turns_of(old_rounds, other)
    }
  }
}

// Returns the turns at tables for three of those who stay to the end.
pub fn turns_of_staying(rounds: [Round], members: [Member]) -> List<Int> {
  claim every player, member in members {
    if member.stays_to_end(rounds.size) { result.has(turns_of(rounds, player)) }
  }

  claim every turns in result {
    any player, member in members {
      member.stays_to_end(rounds.size) and turns == turns_of(rounds, player)
    }
  }

  var staying = List<Int>()
  for player, turns in turns_at_threes(rounds, members.size) {
    if members[player].stays_to_end(rounds.size) { staying.push(turns) }
  }

  staying
}
