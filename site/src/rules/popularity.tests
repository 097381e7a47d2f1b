import ./helpers { series }

test "both seats count as picks, in a mirror too" {
  picks = Picks(series(0, :vex, 1, :vex, 1, 1) + series(1, :vex, 2, :gale, 1, 0))
  expect (picks.of(:vex), picks.of(:gale), picks.of(:mochi)) == (5, 1, 0)
  expect picks.ranking()[..2] == [:vex, :gale]
  expect picks.fans(:vex) == [1, 0] and picks.fans(:mochi).is_empty()
}
