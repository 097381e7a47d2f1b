import ./helpers { series }

test "mirror matches don't count toward a reputation" {
  history = series(1, :vex, 2, :vex, 50, 50)
    + series(3, :vex, 4, :gale, 2, 1)
    + series(3, :vex, 4, :thorn, 1, 0)
  reputation = Reputation(Grid(history), :vex)
  expect reputation.total == Tally { wins: 3, losses: 1, expected: 2000 }
  expect reputation.keenest() == 3
  expect Reputation(Grid(history), :mochi).keenest() is none
}
