import ./helpers { beat }
import ./ratings { rate }

test "a player is left out on whichever side they played" {
  history = rate([
    beat(0, :vex, 1, :gale),
    beat(0, :gale, 2, :vex),
    beat(2, :vex, 3, :gale),
    beat(4, :vex, 5, :thorn),
  ])
  matchup = Matchup(history, :vex, :gale)
  expect (matchup.total.wins, matchup.total.losses) == (2, 1)
  expect (matchup.without[0].wins, matchup.without[0].losses) == (1, 0)
  expect matchup.without[4] == matchup.total
  expect (matchup.our_players, matchup.their_players) == (2, 3)
}

test "a mirror is still even without a player" {
  history = rate([beat(0, :vex, 1, :vex), beat(2, :vex, 3, :vex)])
  expect Matchup(history, :vex, :vex).without[0] == Tally { wins: 1, losses: 1, expected: 1000 }
}
