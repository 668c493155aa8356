// Runs of consecutive rounds.
import json { Json }

// People count rounds from 1, so round n is at index n - 1. This has a Size's upper limit, but
// isn't declared as one, since the help would then say "at least 0".
pub type RoundNumber = Int where 1 <= it <= 1 << 56

// Both ends are included.
pub data Span { from: RoundNumber, to: RoundNumber } where from <= to

pub Span is Json

pub fn Span.covers(self, round: Int) -> Bool { @from <= round <= @to }

pub Span is Shown {
  fn text(self) -> LogLine {
    if @from == @to { "round {@from}" } else { "rounds {@from} to {@to}" }
  }
}
