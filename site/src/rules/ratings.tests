import ./helpers { beat }

test "chances follow Elo's curve, and are never certain" {
  chances = [1500, 1600, 1700, 1900, 1100, 4000].map(it => win_chance(it * whole, starting_rating))
  expect chances == [500, 640, 760, 909, 91, 999]
}

test "each match is predicted from the ratings before it" {
  rated = rate([beat(0, :vex, 1, :gale), beat(1, :gale, 0, :vex), beat(2, :vex, 1, :gale)])

  // The first win moves 48 × 0.5 points, and the upset moves 48 × 0.569 back.
  expect rated.map(it => (it.winner_rating, it.loser_rating, it.winner_chance)) == [
    (1_500_000, 1_500_000, 500),
    (1_476_000, 1_524_000, 431),
    (1_500_000, 1_503_312, 495),
  ]
}

test "a rating moves more slowly after 30 matches" {
  var standing = Standing {}
  for _ in 0..29 { standing = standing.after(0) }
  expect standing.after(500).rating == 1_524_000
  expect standing.after(0).after(500).rating == 1_506_000
}

test "later matches change no earlier prediction" (past: List<Bout>, future: List<Bout>) {
  expect rate(past + future)[..past.size] == rate(past)
}

test "every lead that there can be has the chance that Elo's formula gives it" {
  set_time_limit(120s)
  for lead in 0..=top_rating {
    chance = 1000.0 / (1.0 + F64(10).pow(-F64(lead) / 400_000.0))
    expect F64(win_chance(lead, 0)) == min(chance.round(), 999.0)
  }
}
