import ./arena { Bout }
import ./helpers { beat, crowd, series }
import ./lead { leads }
import ./ratings { rate }

fn verdict(history: [Rated]) -> Verdict { judge(Matchup(history, :vex, :gale)) }

test "a counter needs 40 matches" {
  history = crowd(4, :vex, :gale, 9, 1)
  expect verdict(history) == :counter
  expect verdict(history[1..]) == :too_few_matches
  expect verdict([]) == :too_few_matches
  expect judge(Matchup(history, :gale, :vex)) == :no_edge
}

test "a counter needs four players on each side" {
  three = crowd(3, :vex, :gale, 18, 2)
  expect verdict(three) == :too_few_players
  expect verdict(three + series(3, :vex, 24, :gale, 1, 0)) == :too_few_players
  expect verdict(three + series(0, :vex, 27, :gale, 1, 0)) == :too_few_players
  expect verdict(three + series(3, :vex, 27, :gale, 1, 0)) == :counter
}

test "an edge that luck could explain is no counter" {
  expect verdict(crowd(10, :vex, :gale, 6, 4)) == :no_edge
  expect verdict(crowd(20, :vex, :gale, 6, 4)) == :counter
}

test "an edge under five points is no counter, however many matches there are" {
  expect verdict(crowd(20, :vex, :gale, 54, 46)) == :no_edge
  expect verdict(crowd(20, :vex, :gale, 55, 45)) == :counter
}

test "one player can't make a counter, from either side" {
  var specialist = crowd(8, :vex, :gale, 3, 3), victim = crowd(8, :vex, :gale, 3, 3)
  for other in 0..8 {
    specialist += series(20, :vex, 24 + other, :gale, 6, 0)
    victim += series(other, :vex, 40, :gale, 6, 0)
  }

  expect verdict(specialist) == :one_player(20)
  expect verdict(victim) == :one_player(40)
}

test "a few token wins by others don't make one player's edge a counter" {
  history = crowd(5, :vex, :gale, 1, 0) + series(20, :vex, 24, :gale, 60, 0)
  expect verdict(history) == :one_player(24)
}

test "wins that the ratings predicted are put down to skill" {
  // Players 0 to 3 prove themselves in mirror matches, and then win three in four with Vex.
  var history = List<Bout>()
  for round in 0..400 {
    (strong, weak) = (round % 4, 24 + round % 4)
    rival = if round < 200 { Character.vex } else { Character.gale }
    is_upset = round / 4 % 4 == 0
    history.push(
      if is_upset { beat(weak, rival, strong, :vex) } else { beat(strong, :vex, weak, rival) }
    )
  }

  expect verdict(rate(history)) == :just_skill
  expect judge(Matchup(rate(history), :vex, :vex)) == :mirror
}

test "an edge has to keep half its size without a player, unless the rest leads by itself" {
  star = series(20, :vex, 40, :gale, 20, 0) + series(20, :vex, 41, :gale, 20, 0)

  // With the star, these three have edges of 21.4, 25 and 16.7. Without, they have 10, 15 and 7.1.
  expect verdict(star + crowd(5, :vex, :gale, 12, 8)) == :one_player(20)
  expect verdict(star + crowd(5, :vex, :gale, 13, 7)) == :counter
  expect verdict(star.repeat(3) + crowd(15, :vex, :gale, 16, 12)) == :counter
}

test "an edge has to be left in 20 matches" {
  var star = List<Rated>()
  for rival in 24..28 { star += series(20, :vex, rival, :gale, 15, 0) }

  // The others keep well over half of the star's edge, so only their number is in question.
  others = crowd(4, :vex, :gale, 4, 1)
  expect verdict(star + others) == :unproven(20)
  expect verdict(star + others[1..]) == :one_player(20)
}

test "a counter has to be clear without a player who was in a third of its matches" {
  // The crowd's +16.7 in 48 matches is over half of the lead, but it takes +18.1 to be clear.
  var as_us = List<Rated>(), as_them = List<Rated>(), as_both = List<Rated>()
  for other in 0..8 {
    as_us += series(20, :vex, 24 + other, :gale, 3, 0)
    as_them += series(other, :vex, 20, :gale, 3, 0)
    as_both += series(20, :vex, 24 + other, :gale, 2, 0) + series(other, :vex, 20, :gale, 1, 0)
  }

  for star in [as_us, as_them, as_both] {
    expect verdict(crowd(8, :vex, :gale, 4, 2) + star) == :unproven(20)
    expect verdict(crowd(8, :vex, :gale, 4, 2) + star[1..]) == :counter
    expect verdict(crowd(8, :vex, :gale, 5, 1) + star) == :counter
  }
}

test "it takes 40 matches to be clear without a key player" {
  (star, others) = (series(20, :vex, 40, :gale, 30, 0), crowd(4, :vex, :gale, 9, 1))
  expect verdict(star + others) == :counter
  expect verdict(star + others[1..]) == :unproven(20)
}

test "of several key players, the one who is named had the most matches, and then comes first" {
  history = crowd(4, :vex, :gale, 5, 1) + series(20, :vex, 40, :gale, 30, 0)
  expect verdict(history) == :unproven(20)
  expect verdict(history + series(0, :vex, 40, :gale, 1, 0)) == :unproven(40)
}

test "a key player who leaves a clear lead isn't named, though they had the most matches" {
  var history = crowd(4, :vex, :gale, 2, 0)
  for rival in 24..28 {
    history += series(20, :vex, rival, :gale, 8, 5) + series(21, :vex, rival, :gale, 8, 1)
  }

  // That's +16.7 in 60 without player 21, which is just clear, and one more loss takes it under.
  expect verdict(history) == :counter
  expect verdict(history + series(0, :vex, 24, :gale, 0, 1)) == :unproven(21)
}

test "a lead that lacks something else as well isn't called unproven" {
  matchup = Matchup(crowd(3, :vex, :gale, 15, 1), :vex, :gale)
  expect matchup.lead(:adjusted).doubted_player() == 0
  expect judge(matchup) == :too_few_players
}

test "a lead that the ratings barely dent isn't put down to skill" {
  // One earlier win makes player 0 a slight favorite, which takes the edge just under the bar.
  favored = rate([beat(0, :vex, 24, :vex), beat(0, :vex, 24, :gale)])[1]
  matchup = Matchup(
    crowd(9, :vex, :gale, 6, 4) + crowd(1, :vex, :gale, 0, 1) + [favored].repeat(9),
    :vex,
    :gale,
  )
  expect leads(matchup.total, :raw) and not leads(matchup.total, :adjusted)
  expect judge(matchup) == :no_edge
}
