import ../rules/helpers { series }

test "a player who was in every match is named, even where there's no lead" {
  matchup =
    Matchup(series(0, :vex, 1, :gale, 10, 10) + series(0, :vex, 2, :gale, 10, 10), :vex, :gale)
  expect outlier(matchup, :adjusted) == 0
  expect what_is_left(matchup, 0, :adjusted) == "Halcyon played in every one of these matches."
}
