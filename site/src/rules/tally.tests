import ./helpers { beat }
import ./ratings { rate }

test "a pairing's wins are set against the chances that the ratings gave" {
  history = rate([
    beat(0, :vex, 1, :gale),  // Vex had a chance of 0.5.
    beat(1, :gale, 0, :vex),  // Vex had 0.569.
    beat(2, :vex, 1, :gale),  // Vex had 0.495.
    beat(3, :vex, 4, :thorn),
  ])
  ours = tally(history, :vex, :gale)
  expect ours == Tally { wins: 2, losses: 1, expected: 1564 }
  expect (ours.win_rate(), ours.predicted_rate()) == (667, 521)
  expect (ours.edge(:raw), ours.edge(:adjusted)) == (167, 146)
  expect tally(history, :gale, :vex) == Tally { wins: 1, losses: 2, expected: 1436 }
}

test "rates that fall on a half still add up to 100%" {
  ours = Tally { wins: 1, losses: 15 }
  expect (ours.win_rate(), ours.flipped().win_rate()) == (62, 938)
}

expect Tally {}.edge(:raw) == 0 and Tally {}.edge(:adjusted) == 0
