test "blank lines, outer spaces and a Windows editor's marks are ignored" {
  expect parse("\u{feff}Sepp Huber\r\n\r\n  Resi \n\tJörg") == ["Sepp Huber", "Resi", "Jörg"]
  expect parse("").is_empty()
}

test "a name can't be listed twice, however it's typed" {
  again = each("Jörg Huber", "JÖRG  huber", "Jo\u{308}rg\u{a0}Huber")
  expect parse("Resi\nJörg Huber\n\n{again}") fails RosterError.duplicate(4, 2)
}

test "names that are spelled differently are different people" {
  expect parse("Weiß\nWeiss\nJörg\nJorg").size == 4
}

test "a name can't have a control character" {
  control = each("\t", "\x1b", "\0", "\u{202e}")
  expect parse("Resi\nSepp{control}Huber") fails RosterError.unprintable(2)
}

// These are the ways to type what a reader takes for one letter, or one pair of them.
table Letter | spellings: Str {
  o          | "o O \u{ff4f}"
  o_umlaut   | "ö Ö o\u{308} O\u{308} o\u{34f}\u{308}"
  double_f   | "ff FF \u{fb00} f\u{200c}f f\u{ad}f"
  double_s   | "ss SS \u{17f}s"
  sharp_s    | "ß \u{1e9e}"
  sigma      | "σ ς Σ"
}

fn spelled(letters: [Letter], picks: [u8]) -> Text {
  var name = ""
  for at, letter in letters {
    spellings = letter.spellings.words().list()
    name.add(spellings[Int(picks[at]) % spellings.size])
  }

  name
}

test "two lines are one player just if they read the same" (
  letters: [Letter; 3],
  last: Letter,
  first_picks: [u8; 3],
  second_picks: [u8; 3],
) {
  first = spelled(letters, first_picks)
  expect parse("{first}\n{spelled(letters, second_picks)}") fails RosterError.duplicate(2, 1)
  if last != letters[2] {
    other = spelled([letters[0], letters[1], last], second_picks)
    expect parse("{first}\n{other}") == [first, other]
  }
}

test "no invisible character makes another player" {
  for code in 0..=0xe0fff {
    char = Char.of(u32(code)) else continue
    if not unicode.is_default_ignorable(char) { continue }
    for again in ["{char}Jo Huber", "J{char}o Huber", "Jo {char} Huber", "Jo Huber {char}"] {
      expect parse("Jo Huber\n{again}") fails _
    }

    if not char.is_unsafe_to_print() { expect parse("{char}\n{char} {char}\nJo") == ["Jo"] }
  }
}

test "newcomers are trimmed, and follow the members" {
  expect with_newcomers(["Resi", "Weiß"], [" Toni  Eder\t", "Weiss"])
    == ["Resi", "Weiß", "Toni  Eder", "Weiss"]
}

test "a newcomer's name can't look blank, or have a control character" {
  for blank in ["", " \t", "\u{200b}"] {
    expect with_newcomers(["Resi"], ["Sepp", blank]) fails NewcomerError.blank
  }

  for control in ["\t", "\n", "\x1b", "\u{202e}"] {
    expect with_newcomers(["Resi"], ["Toni{control}Eder"]) fails NewcomerError.unprintable(_)
  }
}

test "a newcomer can't read the same as a member or another newcomer" (
  letters: [Letter; 3],
  first_picks: [u8; 3],
  second_picks: [u8; 3],
) {
  (first, second) = (spelled(letters, first_picks), spelled(letters, second_picks))
  expect with_newcomers(parse("{first}\nResi"), [second]) fails NewcomerError.member(_)
  expect with_newcomers(["Resi"], [first, "Sepp", second]) fails NewcomerError.twice(_)
}

// These are the ways to type what stands between two parts of a name, with commas between them.
table Joint       | spellings: Str {
  nothing         | ""
  space           | " ,  ,\u{a0}"
  full_stop       | ".,. , ., . ,.\u{202f},.\u{200b} "
  hyphen          | "-,- , -,  -  "
  unicode_hyphen  | "\u{2010}, \u{2010} ,\u{2011}, \u{2011}"
  apostrophe      | "',’,' , ', ’ "
  stop_and_hyphen | ".-,. -, . - "
  slash           | "/"
  slash_and_space | "/ "
}

fn joined(joints: [Joint], picks: [u8]) -> Text {
  var name = "Jo"
  for at, joint in joints {
    spellings = joint.spellings.split(',').list()
    name.add("{spellings[Int(picks[at]) % spellings.size]}Jo")
  }

  name
}

test "two names are one just if their parts are joined alike" (
  joints: [Joint; 3],
  last: Joint,
  first_picks: [u8; 3],
  second_picks: [u8; 3],
) {
  (first, second) = (joined(joints, first_picks), joined(joints, second_picks))
  expect parse("{first}\n{second}") fails RosterError.duplicate(2, 1)
  expect with_newcomers(parse(first), [second]) fails NewcomerError.member(_)
  expect with_newcomers([], [first, second]) fails NewcomerError.twice(_)
  if last != joints[2] {
    other = joined([joints[0], joints[1], last], second_picks)
    expect parse("{first}\n{other}") == [first, other]
    expect with_newcomers(parse(first), [other]) == [first, other]
  }
}
