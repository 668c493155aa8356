test "each table has a card, which is wide enough for the longest name" {
  names = ["Resi", "Sepp", "Jörg", "Korbinian Grünwald", "Vroni", "Xaver", "Zenzi"]
  round = Round { tables: [[2, 0, 6, 5], [4, 3, 1]] }
  cards = for_round(2, round, names.map(name => Member { name }))
  expect cards.flat_map(card => card).join("\n") == """
    ┌────────────────────────────┐
    │ Round 2, table 1           │
    ├────────────────────────────┤
    │ Seat 1  Jörg               │
    │ Seat 2  Resi               │
    │ Seat 3  Zenzi              │
    │ Seat 4  Xaver              │
    └────────────────────────────┘
    ┌────────────────────────────┐
    │ Round 2, table 2           │
    ├────────────────────────────┤
    │ Seat 1  Vroni              │
    │ Seat 2  Korbinian Grünwald │
    │ Seat 3  Sepp               │
    └────────────────────────────┘
    """
}

test "the frame lines up around short, wide and accented names" {
  members = ["A", "王伟", "Jo\u{308}rg"].map(name => Member { name })
  card = for_round(100, Round { tables: [[0, 1, 2]] }, members)[0]
  expect card.all(line => unicode.display_width(line) == 22)
}
