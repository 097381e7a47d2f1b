import ./arena { Bout }
import ./helpers { crowd, favored_crowd }
import ./ratings { rate }

test "a counter is in its own row, and not in its victim's" {
  grid = Grid(crowd(4, :vex, :gale, 9, 1))
  expect grid.counters() == [(:vex, :gale)]
  expect grid.total(:gale, :vex) == Tally { wins: 4, losses: 36, expected: 20_000 }
}

test "a counter opens from its own side, even if its victim wins more often" {
  // Vex wins 65%, but with players who should have won 77%.
  grid = Grid(favored_crowd(8, :vex, :gale, 13, 7))
  expect (grid.at(:vex, :gale).verdict, grid.at(:gale, :vex).verdict) == (:just_skill, :counter)
  expect grid.leading_side(:vex, :gale).matchup.us == :gale
  expect grid.leading_side(:gale, :vex).matchup.us == :gale
}

test "a lead by skill opens from the leader's side, and an even pairing as it was asked for" {
  grid = Grid(favored_crowd(8, :vex, :gale, 8, 2) + crowd(8, :thorn, :mochi, 5, 5))
  expect grid.leading_side(:gale, :vex).matchup.us == :vex
  expect grid.leading_side(:thorn, :mochi).matchup.us == :thorn
  expect grid.leading_side(:mochi, :thorn).matchup.us == :mochi
}

test "the two halves of the grid mirror each other" (history: List<Bout>) {
  grid = Grid(rate(history))
  for us in Character.all {
    for them in Character.all {
      expect grid.total(us, them) == grid.total(them, us).flipped()
    }
  }
}
