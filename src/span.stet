// How rounds are counted. A round's `number` counts from 1, and is what's typed, printed and saved.
// Its `index` counts from 0, and is its place in a seating. A run of rounds is always a Span, which
// gives its indexes too, so that the code only converts between the two here.
import json { Json }

// This has a Size's upper limit, but isn't declared as one, since the help would then say "at least
// 0".
pub type RoundNumber = Int where 1 <= it <= 1 << 56

pub fn number_at(index: Int) -> Int { index + 1 }

pub fn index_of(number: RoundNumber) -> Size { number - 1 }

// These are numbers, and both ends are included.
pub data Span { from: RoundNumber, to: RoundNumber } where from <= to

pub Span is Json

// Returns the rounds whose indexes are `first..end`.
pub fn Span.of_indexes(first: Size, end: Size) -> Span { Span { from: number_at(first), to: end } }

// The indexes are `first_index()..end_index()`, which leaves out the end as a loop or a slice does.
pub fn Span.first_index(self) -> Size { index_of(@from) }
pub fn Span.end_index(self) -> Size { @to }

pub fn Span.has_index(self, index: Int) -> Bool { @first_index() <= index < @end_index() }

// True if the round at this index is one of rounds `from` to `to`. The commands' claims go by this,
// so that they don't share a slip in the conversions above.
pub spec fn is_among(index: Int, from: Int, to: Int) -> Bool { from <= index + 1 <= to }

// True if these rounds are the others, and perhaps some that follow them.
pub spec fn Span.extends(self, other: Span) -> Bool { @from == other.from and @to >= other.to }

// Returns what's left of these rounds before and after the others.
pub fn Span.outside(self, other: Span) -> List<Span> {
  claim every index: Int {
    result.any(piece => piece.has_index(index))
      == (@has_index(index) and not other.has_index(index))
  }

  var pieces = List<Span>()
  if @from < other.from {
    pieces.push(Span { from: @from, to: min(@to, other.from - 1) })
  }

  if other.to < @to {
    pieces.push(Span { from: max(@from, other.to + 1), to: @to })
  }

  pieces
}

pub Span is Shown {
  fn text(self) -> LogLine {
    if @from == @to { "round {@from}" } else { "rounds {@from} to {@to}" }
  }
}
