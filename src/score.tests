test "no gain makes up for being worse than the start in another way" {
  expect not is_better(Score { repeats: -100, uneven_turns: 1 }, Score {})
  expect not is_better(
    Score { repeats: 1, uneven_turns: -100, uneven_shares: -100 * turn },
    Score {},
  )
  expect not is_better(Score { repeats: -100, uneven_shares: turn }, Score {})
}

test "one more repeat has to even out the turns by more than four steps" {
  best = Score { repeats: -2 }
  expect not is_better(Score { repeats: -1, uneven_turns: -4, uneven_shares: -4 * turn }, best)
  expect is_better(Score { repeats: -1, uneven_turns: -5, uneven_shares: -5 * turn }, best)
}

test "spreading the repeats out breaks a tie between seatings, but is never worth a repeat" {
  best = Score { repeats: -1 }
  expect is_better(Score { ..best, pile_up: -1 }, best)
  expect not is_better(Score { ..best, pile_up: 1 }, best)
  expect not is_better(Score { repeats: 0, pile_up: -100 }, best)
}

test "shares less even than the old seating's are put up with until better ones are found" {
  uneven = Score { uneven_shares: 3 * turn }
  expect is_better(uneven, none) and is_better(Score { ..uneven, repeats: -1 }, uneven)
  expect not is_better(each(Score { repeats: 1 }, Score { uneven_turns: 1 }), none)
}

test "a sure gain costs neither a repeat nor any evenness" {
  expect is_sure_gain(each(Score { repeats: -1, pile_up: 9 }, Score { uneven_shares: -1 }))
  for effect in [
    Score { pile_up: -1 },
    Score { repeats: -9, uneven_shares: 1 },
    Score { repeats: 1, uneven_shares: -9 * turn },
  ] {
    expect not is_sure_gain(effect)
  }
}
