// The members' names, as the organizer types them.
//
// Two spellings are the same name if they have the same `reading`, and a new name is refused by
// that. It's worked out in three steps, each of which ignores more: the `key`, the `appearance` and
// then the reading. Earlier versions stopped sooner, so a saved league may have two members with
// one reading. It only has to have distinct keys, and a typed name finds the member who matches it
// at the earliest step.
import unicode

// A control character could garble a table card, or the terminal that shows it.
pub type Name = Text where not it.is_empty() and not it.chars.any(char => char.is_unsafe_to_print())

pub type RosterError = unprintable(line: Int) | duplicate(line: Int, first_line: Int)

pub RosterError is Shown {
  fn text(self) -> LogLine {
    match self {
      :unprintable(line) => "the name on line {line} has a control character, such as a tab"
      :duplicate(line, first_line) => "the name on line {line} is already on line {first_line}"
    }
  }
}

// Ignores case, the spacing between words and how an umlaut is encoded. This isn't
// `unicode.name_key`, since that would take Weiß and Weiss for one person.
pub fn key(name: Str) -> Text { unicode.words(unicode.nfc(unicode.lower(name))).join(" ") }

// Also ignores invisible characters, ligatures and the like, so names with one appearance look
// alike on a card.
pub fn appearance(name: Str) -> Text {
  visible = unicode.split_where(key(name), char => unicode.is_default_ignorable(char)).join("")
  unicode.words(unicode.fold_simple(unicode.nfkd(visible))).join(" ")
}

// Also takes ’ for ', and ignores spaces next to a full stop, hyphen or apostrophe.
pub fn reading(name: Str) -> Text { with_plain_marks(appearance(name)) }

fn with_plain_marks(single_spaced: Str) -> Text {
  var plain = single_spaced.replace("’", "'")

  // U+2010 is Unicode's own hyphen, which is also how a non-breaking one appears.
  for mark in [".", "-", "\u{2010}", "'"] {
    plain = plain.replace(" {mark}", mark).replace("{mark} ", mark)
  }

  plain
}

// True if no name is there twice, however it's spelled.
pub spec fn have_distinct_readings(names: [Name]) -> Bool {
  every j in 0..names.size {
    every i in 0..j { reading(names[i]) != reading(names[j]) }
  }
}

// Every league keeps this rule, which is the weaker of the two.
pub spec fn have_distinct_keys(names: [Name]) -> Bool {
  every j in 0..names.size {
    every i in 0..j { key(names[i]) != key(names[j]) }
  }
}

pub fn has_duplicate_key(names: [Name]) -> Bool {
  claim result == not have_distinct_keys(names)

  var keys = Set<Text>()
  for at, name in names {
    invariant every other: Text {
      keys.has(other) == any i in 0..at { key(names[i]) == other }
    }

    invariant every j in 0..at {
      every i in 0..j { key(names[i]) != key(names[j]) }
    }

    if not keys.add(key(name)) { return true }
  }

  false
}

type Entry = new(Name) | blank | unprintable(trimmed: Text) | taken(Name, place: Int)

// Reads a name as it was typed. `places` says where each reading so far came from, and a new one is
// added with this place.
fn enter(typed: Str, place: Int, edit places: Map<Text, Int>) -> Entry {
  trimmed = unicode.trim(typed)
  read_as = reading(trimmed)
  if read_as.is_empty() { return :blank }
  name = Name.of(trimmed) else return :unprintable(trimmed)
  if places.get(read_as) is some(earlier) { return :taken(name, earlier) }
  places[read_as] = place
  :new(name)
}

fn lines_of(text: Str) -> List<Str> { text.trim_prefix("\u{feff}").lines() }

// Reads a name from each line that doesn't look blank.
pub fn parse(text: Str) -> List<Name> {
  claim if succeeds {
    have_distinct_keys(result) and have_distinct_readings(result)
  }

  // Nobody who is listed is left out, and nobody is made up.
  claim if succeeds {
    every typed in lines_of(text) {
      reading(unicode.trim(typed)).is_empty() or any name in result { name == unicode.trim(typed) }
    }
  }

  claim if succeeds {
    every name in result {
      any typed in lines_of(text) { name == unicode.trim(typed) }
    }
  }

  var names = List<Name>(), lines_by_reading = Map<Text, Int>()
  for index, typed in lines_of(text) {
    invariant every name in names { lines_by_reading.has(reading(name)) }
    invariant every name in names { reading(name) returns _ }

    line = index + 1
    match enter(typed, line, edit lines_by_reading) {
      :new(name) => {
        prove every other in names { reading(other) != reading(name) and key(other) != key(name) }
        names.push(name)
      }
      :blank => {}
      :unprintable(_) => fail RosterError.unprintable(line)
      :taken(_, first_line) => fail RosterError.duplicate(line, first_line)
    }
  }

  names
}

pub type NewcomerError = blank | unprintable(name: Text) | twice(name: Text) | member(name: Text)

pub NewcomerError is Shown {
  fn text(self) -> LogLine {
    match self {
      :blank => "a name can't be blank"
      :unprintable(name) => "the name {name} has a control character, such as a tab"
      :twice(name) => "the name {name} is given twice"
      :member(name) => "there's already a member named {name}"
    }
  }
}

// True if these are the members' names and then the newcomers', each of which reads differently
// from all those before it.
pub spec fn has_added(names: [Name], members: [Name], newcomers: [Text]) -> Bool {
  names.size == members.size + newcomers.size
    and names[..members.size] == members
    and every j in members.size..names.size {
      names[j] == unicode.trim(newcomers[j - members.size])
        and every i in 0..j { reading(names[i]) != reading(names[j]) }
    }
}

// Reads each newcomer's name like a line of the players' file, except that it can't be blank.
pub fn with_newcomers(members: [Name], newcomers: [Text]) -> List<Name> {
  require not has_duplicate_key(members)
  claim if succeeds {
    has_added(result, members, newcomers) and have_distinct_keys(result)
  }

  var names: List<Name> = copy members, players_by_reading = Map<Text, Int>()
  for player, name in members {
    invariant every other in members[..player] { players_by_reading.has(reading(other)) }
    invariant every other in members[..player] { reading(other) returns _ }

    players_by_reading[reading(name)] = player
  }

  for typed in newcomers {
    invariant every name in names { players_by_reading.has(reading(name)) }
    invariant every name in names { reading(name) returns _ }

    match enter(typed, names.size, edit players_by_reading) {
      :new(name) => {
        prove every other in names { reading(other) != reading(name) and key(other) != key(name) }
        names.push(name)
      }
      :blank => fail NewcomerError.blank
      :unprintable(trimmed) => fail NewcomerError.unprintable(trimmed)
      :taken(_, player) if player < members.size => fail NewcomerError.member(members[player])
      :taken(name, _) => fail NewcomerError.twice(name)
    }
  }

  names
}
