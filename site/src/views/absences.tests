import test_tabs { open_tab }
import ../model { edge, pairing, seats_at, without }
import ../rules/arena { everyone }
import ../rules/helpers { series }

test "a player who was in every match is named, even where there's no lead" {
  matchup =
    Matchup(series(0, :vex, 1, :gale, 10, 10) + series(0, :vex, 2, :gale, 10, 10), :vex, :gale)
  expect outlier(matchup, :adjusted) == 0
  expect what_is_left(matchup, 0, :adjusted) == "Halcyon played in every one of these matches."
}

test "it takes 20 matches left to give a figure, with or without a lead" {
  (left, words) = each(
    (1, "the 1 match left is too few to tell."),
    (19, "the 19 matches left are too few to tell."),
    (20, "it's +50.0 in 20 matches."),
  )
  matchup =
    Matchup(series(0, :vex, 1, :gale, 20, 40) + series(2, :vex, 3, :gale, left, 0), :vex, :gale)
  expect what_is_left(matchup, 0, :adjusted) == "Without Halcyon, {words}"
  expect (outlier(matchup, :adjusted) == 0) == (left < 20)
}

test "each player's dot has a height of its own, inside the plot" {
  tops = everyone().map(dot_top)
  expect tops[..3] == [12, 57, 27]
  expect Set.of(tops).size == 48 and tops.all(top => 12 <= top <= 88)
}

test "the keyboard can read a dot's figure, even while someone else is on the bench"
    with test_tabs {
  address = "/?benched=0"
  rest = without(pairing(seats_at(address), :brakka, :vex), 1)
  tab = open_tab(address)
  tab.press_in("List the dots", "enter")
  expect tab.is_visible("Without Kestrel: {edge(rest)} in {rest.size} matches")
}
