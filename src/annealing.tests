test "both ways of deciding accept a harm with the odds that the temperature gives" {
  (pass, odds) = each((0, 0.607), (50, 0.368), (75, 0.135))
  var stepped = Annealer(1, Temperatures { first: 2.0, last: 0.0 }, passes: 100)
  var jumped = copy stepped
  for _ in 0..pass { stepped.next_pass() }
  jumped.go_to_pass(pass)

  var accepted = 0, within_limit = 0
  for _ in 0..10_000 {
    accepted += Int(stepped.accepts(turn))
    within_limit += Int(F64(turn) <= jumped.draw_most_harm())
  }

  expect [accepted, within_limit].all(count => (F64(count) / 10_000.0 - odds).abs() < 0.02)
}
