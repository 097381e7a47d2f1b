import ./helpers { crowd, favored_crowd, series }
import ./ratings { Rated }

fn against_gale(history: [Rated]) -> CounterPick? { counter_pick(Grid(history), :gale) }

const vex_counters = crowd(8, :vex, :gale, 15, 5)
const vex_is_picked = CounterPick { character: :vex, edge: 250, played: 160 }

test "the largest edge is picked, and not the most matches or the first in the grid" {
  expect against_gale(vex_counters) == vex_is_picked
  expect against_gale(vex_counters + crowd(8, :mochi, :gale, 8, 2))
    == CounterPick { character: :mochi, edge: 300, played: 80 }
}

test "skill is removed before edges are compared" {
  // Thorn wins 95%, but with players who should have won 76.9%.
  history = favored_crowd(8, :thorn, :gale, 19, 1)
  expect against_gale(history) == CounterPick { character: :thorn, edge: 181, played: 160 }
  expect against_gale(history + vex_counters) == vex_is_picked
}

test "edges that show the same tenth are tied, and the one with more matches is picked" {
  // Before rounding, Vex has +16.67 and Mochi has +16.65.
  history = crowd(8, :vex, :gale, 10, 5)
    + crowd(8, :mochi, :gale, 200, 100)
    + series(0, :mochi, 24, :gale, 1, 1)
  expect against_gale(history) == CounterPick { character: :mochi, edge: 167, played: 2402 }
}

test "a tie in matches too goes to the first in the grid" {
  expect against_gale(crowd(8, :mochi, :gale, 15, 5) + vex_counters) == vex_is_picked
}

test "a larger edge that isn't a real counter is passed over" {
  others = each(
    series(0, :thorn, 24, :gale, 1, 0),
    series(0, :thorn, 24, :gale, 100, 0) + crowd(8, :thorn, :gale, 5, 5),
    crowd(3, :thorn, :gale, 40, 0),
  )
  expect Grid(others).total(:thorn, :gale).edge(:adjusted) > vex_is_picked.edge
  expect against_gale(others) is none
  expect against_gale(others + vex_counters) == vex_is_picked
}

test "no matches, mirrors, even pairings and its own victims give nobody to pick" {
  history = each(
    List<Rated>(),
    crowd(8, :gale, :gale, 15, 5),
    crowd(8, :vex, :gale, 10, 10),
    crowd(8, :gale, :vex, 15, 5),
  )
  expect against_gale(history) is none
}
