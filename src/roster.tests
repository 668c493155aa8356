test "blank lines, outer spaces and a Windows editor's marks are ignored" {
  expect parse("\u{feff}Sepp Huber\r\n\r\n  Resi \n\tJörg") == ["Sepp Huber", "Resi", "Jörg"]
  expect parse("").is_empty()
}

test "a name can't be listed twice, however it's typed" {
  again = each("Jörg Huber", "JÖRG  huber", "Jo\u{308}rg\u{a0}Huber")
  expect parse("Resi\nJörg Huber\n\n{again}") fails RosterError.duplicate(4, 2)
}

test "names that are spelled differently are different people" {
  expect parse("Weiß\nWeiss\nJörg\nJorg").size == 4
}

test "a name can't have a control character" {
  control = each("\t", "\x1b", "\0", "\u{202e}")
  expect parse("Resi\nSepp{control}Huber") fails RosterError.unprintable(2)
}
