// Seatings that several modules' tests start from.
import ./league { League }
import ./old_plan { Draw }
import ./roster { Name }
import ./seating { Player, Round }

// These are small, so that generated leagues are quick to plan. test/ has large ones.
pub type Members = Int where 3 <= it <= 19 and it != 5
pub type Rounds = Int where 1 <= it <= 6

// Returns the old module's seating for a league in which everyone plays every round.
pub fn old_seating(members: Size, rounds: Size, seed: u32 = 1) -> List<Round> {
  everyone = List<Player>.filled_by(members, player => player)
  old_plan.complete([], List.filled(rounds, everyone), members, Draw { seed, shuffles: 1000 })
}

pub fn all_stay(members: Size) -> List<Bool> { List.filled(members, true) }

// Returns a new league whose members are P0, P1 and so on.
pub fn league_of(members: Size, rounds: Size, seed: u32 = 1) -> League {
  names = List<Name>.filled_by(members, player => "P{player}")
  League.plan(names, rounds, Draw { seed, shuffles: 1000 })
}
