// The members' names, as the organizer types them.
import unicode

// A control character could garble a table card, or the terminal that shows it.
pub type Name = Text where not it.is_empty() and not it.chars.any(char => char.is_unsafe_to_print())

pub type RosterError = unprintable(line: Int) | duplicate(line: Int, first_line: Int)

pub RosterError is Shown {
  fn text(self) -> LogLine {
    match self {
      :unprintable(line) => "the name on line {line} has a control character, such as a tab"
      :duplicate(line, first_line) => "the name on line {line} is already on line {first_line}"
    }
  }
}

// Two spellings are the same name if they differ only in case, spacing or how an umlaut is encoded.
// This isn't `unicode.name_key`, since that would take Weiß and Weiss for one person.
pub fn key(name: Str) -> Text { unicode.words(unicode.nfc(unicode.lower(name))).join(" ") }

// True if no name is there twice, however it's spelled.
pub spec fn are_distinct(names: [Name]) -> Bool {
  every j in 0..names.size {
    every i in 0..j { key(names[i]) != key(names[j]) }
  }
}

pub fn has_duplicate(names: [Name]) -> Bool {
  claim result == not are_distinct(names)

  var keys = Set<Text>()
  for at, name in names {
    invariant every other: Text {
      keys.has(other) == any i in 0..at { key(names[i]) == other }
    }

    invariant every j in 0..at {
      every i in 0..j { key(names[i]) != key(names[j]) }
    }

    if not keys.add(key(name)) { return true }
  }

  false
}

// Reads a name from each line that isn't blank.
pub fn parse(text: Str) -> List<Name> {
  claim if succeeds { are_distinct(result) }

  var names = List<Name>(), lines_by_key = Map<Text, Int>()
  for index, typed in text.trim_prefix("\u{feff}").lines() {
    invariant every name in names { lines_by_key.has(key(name)) }
    invariant every _, line in lines_by_key { line <= index }

    (line, trimmed) = (index + 1, unicode.trim(typed))
    if trimmed.is_empty() { continue }
    name = Name.of(trimmed) else fail RosterError.unprintable(line)
    first_line = lines_by_key.get_or_insert(key(name), line)
    if first_line != line { fail RosterError.duplicate(line, first_line) }
    names.push(name)
  }

  names
}
