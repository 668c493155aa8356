// The luck in a search. One that only made good exchanges would stop at its first dead end, so a
// harmful one is sometimes made too, and less often as the temperature falls (simulated annealing).
import random { Rng }
import ./seating { Round }
import ./shares { turn }
import ./span { Span }

// A larger league gets fewer passes, so that a search looks at about this many seats in all.
const seat_visits = 500_000
const fewest_passes = 10

// Returns how many passes over these rounds a search can afford.
pub fn pass_count(rounds: [Round], span: Span) -> Int {
  seats = rounds[span.first_index()..span.end_index()].sum(round => round.seats().size)
  max(seat_visits / seats, fewest_passes)
}

// At a temperature of 1, a harm of one turn is accepted about one time in three.
pub data Temperatures { first: F64, last: F64 }

pub type Annealer { rng: Rng, first: F64, drop: F64, temperature: F64 }

// The temperature falls evenly over this many passes.
pub fn Annealer.new(seed: u32, temperatures: Temperatures, passes: Int) -> Annealer {
  first = temperatures.first
  drop = (first - temperatures.last) / F64(passes)
  Annealer { rng: random.new(seed), first, drop, temperature: first }
}

// Returns a position in a list of this size, at random.
pub fn Annealer.pick(edit self, size: Size) -> Size { @rng.below(size) }

pub fn Annealer.next_pass(edit self) { @temperature -= @drop }

// This can also warm it up again. It rounds differently from that many calls of `next_pass`, so
// swapping one for the other could change the seats that a seed gives.
pub fn Annealer.go_to_pass(edit self, pass: Int) { @temperature = @first - @drop * F64(pass) }

// Decides whether to make an exchange that does this much harm.
pub fn Annealer.accepts(edit self, harm: Int) -> Bool {
  harm <= 0 or @rng.chance((-F64(harm) / F64(turn) / @temperature).exp())
}

// Decides that with the same odds, but before the harm is known, by returning the most that it
// accepts this time. It uses the random numbers differently, so these two can't be swapped either.
pub fn Annealer.draw_most_harm(edit self) -> F64 {
  -(1.0 - @rng.float()).ln() * @temperature * F64(turn)
}
