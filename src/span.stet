// Runs of consecutive rounds.
import json { Json }

// People count rounds from 1, so round n is at index n - 1. This has a Size's upper limit, but
// isn't declared as one, since the help would then say "at least 0".
pub type RoundNumber = Int where 1 <= it <= 1 << 56

// Both ends are included.
pub data Span { from: RoundNumber, to: RoundNumber } where from <= to

pub Span is Json

pub fn Span.covers(self, round: Int) -> Bool { @from <= round <= @to }

// True if these rounds are the others, and perhaps some that follow them.
pub spec fn Span.extends(self, other: Span) -> Bool { @from == other.from and @to >= other.to }

// Returns what's left of these rounds before and after the others.
pub fn Span.outside(self, other: Span) -> List<Span> {
  claim every round: Int {
    result.any(piece => piece.covers(round)) == (@covers(round) and not other.covers(round))
  }

  var pieces = List<Span>()
  if @from < other.from {
    pieces.push(Span { from: @from, to: min(@to, other.from - 1) })
  }

  if other.to < @to {
    pieces.push(Span { from: max(@from, other.to + 1), to: @to })
  }

  pieces
}

pub Span is Shown {
  fn text(self) -> LogLine {
    if @from == @to { "round {@from}" } else { "rounds {@from} to {@to}" }
  }
}
