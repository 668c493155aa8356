// The cards that go on the tables.
import unicode
import ./member { Member }
import ./seating { Round, Table }

// These are the lines to print, including the frame.
pub type Card = List<Text>

// True if the card has its round and table, and then each of its players in order. The three other
// lines are the frame's.
spec fn is_card_for(card: Card, number: Int, table: Int, seats: Table, members: [Member]) -> Bool {
  card.size == seats.size + 4
    and shows(card[1], "Round {number}, table {table}")
    and every place, player in seats {
      player < members.size and shows(card[place + 3], "Seat {place + 1}  {members[player].name}")
    }
}

// True if the line has this text between its borders, and then only spaces.
spec fn shows(line: [u8], text: [u8]) -> Bool {
  (start, end) = ("│ ".bytes + text, " │".bytes)
  spaces = line.size - start.size - end.size
  spaces >= 0 and line == start + repeated_byte(' ', spaces) + end
}

// Returns a card for each of the round's tables. They have one width, so that they're easy to cut.
pub fn for_round(number: Int, round: Round, members: [Member]) -> List<Card> {
  claim result.size == round.tables.size
  claim every table, seats in round.tables {
    is_card_for(result[table], number, table + 1, seats, members)
  }

  widest_seat = members.map(member => unicode.display_width(seat_line(0, member))).max()
  width = max(widest_seat else 0, heading(number, round.tables.size).size)
  List.filled_by(
    round.tables.size,
    table => for_table(number, table + 1, round.tables[table], members, width),
  )
}

fn for_table(number: Int, table: Int, seats: Table, members: [Member], width: Int) -> Card {
  claim is_card_for(result, number, table, seats, members)

  rule = "─".repeat(width + 2)
  var card: Card = ["┌{rule}┐", framed(heading(number, table), width), "├{rule}┤"]
  for place, player in seats {
    invariant card.size == place + 3 and shows(card[1], "Round {number}, table {table}")
    invariant every at in 0..place {
      seats[at] < members.size and shows(card[at + 3], "Seat {at + 1}  {members[seats[at]].name}")
    }

    card.push(framed(seat_line(place, members[player]), width))
  }

  card.push("└{rule}┘")
  card
}

fn heading(number: Int, table: Int) -> Text { "Round {number}, table {table}" }

fn seat_line(place: Size, member: Member) -> Text { "Seat {place + 1}  {member.name}" }

fn framed(line: Str, width: Int) -> Text {
  claim shows(result, line)

  "│ {unicode.pad_end(line, width)} │"
}
