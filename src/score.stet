// How the searches measure a seating. Lower is better in each of these.
//
// What a search is after:
// - The *score* has a seating's repeats and uneven turns. An exchange's *effect* is what it adds to
//   the score, and the *cost* of either weighs the repeats against the turns, as one number.
// - A member's *surplus* is how far their turns at tables for three are above their share. Moving a
//   turn to someone with a smaller surplus is what lowers the score's `uneven_shares`.
// - An exchange's *harm* is its effect as one number too, but by the weights of whichever search is
//   deciding whether to make it. Harm only steers a search, and cost picks its best seating.
//
// What stands between a seating and the rules:
// - *Excess repeats* break the rule on pace, and *excess turns* break the limit on turns.
// - The *debt* is the two together.
// - The *shortfall* is the debt plus any `uneven_turns` above 0. It's 0 just if every rule holds.
// - The *overrun* is the part of those `uneven_turns` that a lower cost wouldn't mend anyway.
import ./shares { turn }

// A repeat is worth this many steps towards even turns. A step is moving one turn to a member whose
// surplus is two turns smaller.
pub const repeat_weight = 4

// A change in what's wrong with a seating, so lower is better.
pub data Score {
  repeats: Int = 0,

  // A player's second turn at a table for three adds 1, their third 2, and so on. The number of
  // turns is fixed, so this is lowest when they're shared evenly.
  uneven_turns: Int = 0,

  // This is the same in fractions of a turn, but takes the player's even share off what each turn
  // adds. So it's lowest when everyone has their share, however many rounds they play.
  uneven_shares: Int = 0,

  // A pair's first repeat adds 1, its second 2, and so on, so it's best to spread them out.
  pile_up: Int = 0,
}

pub fn Score.plus(self, other: Score) -> Score {
  Score {
    repeats: @repeats + other.repeats,
    uneven_turns: @uneven_turns + other.uneven_turns,
    uneven_shares: @uneven_shares + other.uneven_shares,
    pile_up: @pile_up + other.pile_up,
  }
}

// Evening out the shares can raise `uneven_turns`, which mustn't end above 0. This says how far
// above it is, in fractions of a turn, leaving out what evening out the shares would mend anyway.
// So it's always 0 if everyone has the same share.
pub fn Score.overrun(self) -> Int { max(@uneven_turns * turn - max(@uneven_shares, 0), 0) }

// This is counted in the same fractions as a share.
pub fn Score.cost(self) -> Int { repeat_weight * @repeats * turn + @uneven_shares }

// A seating may trade repeats against turns, as long as neither is worse than the old seating's. By
// the members' shares, that means worse by a whole step. But the rounds that don't change can put
// that out of reach, so it's only asked for once the best has met it.
pub fn is_better(score: Score, best: Score?) -> Bool {
  if score.repeats > 0 or score.uneven_turns > 0 { return false }
  to_beat = best else return true
  (score.uneven_shares < turn or to_beat.uneven_shares >= turn) and rank(score) < rank(to_beat)
}

// The cost decides, and the rest break ties.
fn rank(score: Score) -> (Int, Int, Int) { (score.cost(), score.repeats, score.pile_up) }

// True if it saves a repeat or evens out the turns, at no cost in the other.
pub fn is_sure_gain(effect: Score) -> Bool {
  max(effect.repeats, effect.uneven_shares) <= 0 and min(effect.repeats, effect.uneven_shares) < 0
}
