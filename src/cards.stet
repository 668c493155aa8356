// The cards that go on the tables.
import unicode
import ./league { Member }
import ./seating { Round }

// Returns a card for each of the round's tables. They have one width, so that they're easy to cut.
pub fn for_round(number: Int, round: Round, members: [Member]) -> List<Text> {
  widest_seat = members.map(member => unicode.display_width(seat_line(0, member))).max()
  width = max(widest_seat else 0, heading(number, round.tables.size).size)
  rule = "─".repeat(width + 2)

  var cards = List<Text>()
  for table, seats in round.tables {
    var card = "┌{rule}┐\n{framed(heading(number, table + 1), width)}├{rule}┤\n"
    for place, player in seats { card.add(framed(seat_line(place, members[player]), width)) }
    cards.push("{card}└{rule}┘")
  }

  cards
}

fn heading(round: Int, table: Int) -> Text { "Round {round}, table {table}" }

fn seat_line(place: Size, member: Member) -> Text { "Seat {place + 1}  {member.name}" }

fn framed(line: Str, width: Int) -> Text { "│ {unicode.pad_end(line, width)} │\n" }
