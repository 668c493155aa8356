// Checks a league from what the commands print, and counts for itself.
import json
import server/scenarios { read_file }
import ../league { League }
import ../old_module { OldModule, TableSize }
import ./running { output_of }

pub type NamedTable = List<Text>

// Reads a round's tables off its cards, as a player would.
pub fn read_cards(printed: Str, round: Int) -> List<NamedTable> {
  var tables = List<NamedTable>()
  for line in printed.lines() {
    inside = line.strip_prefix("│ ") else continue
    text = inside.trim_suffix("│").trim_end()
    if text == "Round {round}, table {tables.size + 1}" {
      tables.push([])
    } else {
      edit seats = tables[tables.size - 1]
      seats.push(text.strip_prefix("Seat {seats.size + 1}  ") else panic("a card says {text}"))
    }
  }

  tables
}

// These two count by name, and share nothing with the program's own counting.
fn repeats_among(names: [Text], tables: [NamedTable]) -> Int {
  names.sum(a => names.sum(b => if a < b {
    max(tables.count(seats => seats.has(a) and seats.has(b)) - 1, 0)
  } else {
    0
  }))
}

fn turns_among(names: [Text], tables: [NamedTable]) -> List<Int> {
  names.map(name => Int(tables.count(seats => seats.size == 3 and seats.has(name))))
}

// Checks the saved league's cards against who should play each round, and returns them.
pub fn checked_cards(names: [Text], playing: [List<Text>]) -> List<Text> {
  printed = List.filled_by(playing.size, index => output_of("cards league.json {index + 1}"))
  var accepted = List<NamedTable>()
  for index, cards in printed {
    tables = read_cards(cards, index + 1)
    expect tables.flat_map(seats => seats).sorted() == playing[index].sorted()
    expect OldModule.table_sizes(playing[index].size) == tables.map(seats => TableSize(seats.size))
    accepted.append(tables)
  }

  league = json.decode_saved<League>(read_file("league.json") else panic("the league is gone"))
  var old_tables = List<NamedTable>()
  for round in league.old_rounds {
    old_tables.append(round.tables.map(seats => seats.map(player => names[player])))
    expect repeats_among(names, accepted[..old_tables.size]) <= repeats_among(names, old_tables)
  }

  (now, was) = (repeats_among(names, accepted), repeats_among(names, old_tables))
  expect now <= was
  expect turns_among(names, accepted).sum(turns => turns * turns)
    <= turns_among(names, old_tables).sum(turns => turns * turns)

  staying = playing[playing.size - 1]
  most = turns_among(staying, old_tables).max() else panic("nobody stays")
  expect turns_among(staying, accepted).all(turns => turns <= most)
  compared = output_of("compare league.json").lines().map(line => line.words().list().join(" "))
  expect compared.has("Total {was} {now}")
  ranges = [old_tables, accepted].map(tables => as_range(turns_among(staying, tables)))
  expect compared.has("Turns each at tables for three {ranges.join(" ")}")
  expect output_of("attendance league.json")
    == names.map(name => "{name}: {as_runs(playing.map(round => round.has(name)))}\n").join("")
  printed
}

fn as_range(turns: [Int]) -> Text {
  sorted = turns.sorted()
  (fewest, most) = (sorted[0], sorted[sorted.size - 1])
  if fewest == most { "{most}" } else { "{fewest} to {most}" }
}

// Lists the rounds that are played, going by each one's neighbors.
fn as_runs(plays: [Bool]) -> Text {
  var listed = ""
  for index, is_played in plays {
    if not is_played { continue }
    if plays.get(index - 1) != true {
      listed.add(", {index + 1}")
    } else if plays.get(index + 1) != true {
      listed.add("-{index + 1}")
    }
  }

  listed.strip_prefix(", ") else "none"
}

// Checks what a change to these rounds of four has printed, and returns the last round that it
// names.
pub fn checked_report(printed: Str, names: [Text], from: Int, to: Int) -> Int {
  [notice, counts] = printed.lines() else panic("a change prints two lines")
  tables = [1, 2, 3, 4].flat_map(round => read_cards(output_of("cards league.json {round}"), round))
  expect counts.starts_with("Repeated pairings: {repeats_among(names, tables)} (")

  rounds = notice.trim_prefix("Replanned ").trim_suffix(", so print those cards again.")
  for last in to..4 {
    if rounds == if last == from { "round {from}" } else { "rounds {from} to {last}" } {
      return last
    }
  }

  expect rounds == "from round {from}"
  4
}
