import ./arena { Bout }
import ./helpers { crowd }
import ./ratings { rate }

test "a counter is in its own row, and not in its victim's" {
  grid = Grid(crowd(4, :vex, :gale, 9, 1))
  expect grid.counters() == [(:vex, :gale)]
  expect grid.total(:gale, :vex) == Tally { wins: 4, losses: 36, expected: 20_000 }
}

test "the two halves of the grid mirror each other" (history: List<Bout>) {
  grid = Grid(rate(history))
  for us in Character.all {
    for them in Character.all {
      expect grid.total(us, them) == grid.total(them, us).flipped()
    }
  }
}
