import ./helpers { crowd, favored_crowd, series }

fn call_on(history: [Rated], us: Character) -> Judgment { make_call(Reputation(Grid(history), us)) }

fn calls(history: [Rated]) -> (Call, Call) {
  (call_on(history, :vex).call, call_on(history, :gale).call)
}

test "a character is strong or weak if many players show it" {
  expect calls(crowd(8, :vex, :gale, 8, 2)) == (:strong_character, :weak_character)
  expect calls(crowd(8, :vex, :gale, 5, 5)) == (:ordinary, :ordinary)
  expect calls(crowd(3, :vex, :gale, 13, 0)) == (:too_few_matches, :too_few_matches)
}

test "one player's streak is that player's" {
  history = crowd(8, :vex, :gale, 5, 5) + series(20, :vex, 40, :gale, 60, 0)

  // Players 20 and 40 have as many matches, so 20 is blamed, who played Vex and faced Gale.
  expect calls(history) == (:strong_player, :strong_opponent)
}

test "a lead is pinned on the opponent who lost it, and not on the keenest player" {
  var history = crowd(8, :vex, :gale, 5, 5)
  for player in 0..8 { history += series(player, :vex, 40, :gale, 8, 0) }
  judgment = call_on(history, :vex)
  expect Reputation(Grid(history), :vex).keenest() == 0
  expect (judgment.call, judgment.named) == (:weak_opponent, 40)
  expect judgment.role == :linchpin(:adjusted, true)
}

test "someone who faced a character just as often as they played it isn't its opponent" {
  var history = crowd(8, :vex, :gale, 5, 5)
  for other in 0..8 {
    history += series(20, :vex, 24 + other, :gale, 4, 0) + series(other, :vex, 20, :gale, 4, 0)
  }

  expect calls(history) == (:strong_player, :weak_player)
  expect calls(history + series(0, :vex, 20, :gale, 1, 0)) == (:weak_opponent, :weak_player)
  expect calls(history + series(20, :vex, 24, :gale, 1, 0)) == (:strong_player, :strong_opponent)
}

test "wins and losses that the ratings predicted are the players'" {
  expect calls(favored_crowd(8, :vex, :gale, 8, 2)) == (:strong_player, :weak_player)
}

// The call on Vex or Gale, whom it offers to bench, and whether no one player explains it.
fn blame(history: [Rated], us: Character) -> (Call, Player?, Bool) {
  judgment = call_on(history, us)
  offered = if judgment.offers_bench { judgment.named } else { none }
  (judgment.call, offered, judgment.is_shared_skill)
}

test "predicted wins that go without one player are that player's, on whichever side" {
  // Player 0 was the favorite in 60 matches against 24, and comes first in the list.
  history = crowd(8, :vex, :gale, 5, 5) + favored_crowd(1, :vex, :gale, 50, 10)
  expect blame(history, :vex) == (:strong_player, 0, false)
  expect blame(history, :gale) == (:strong_opponent, 0, false)

  // One more match gives 24 the most.
  longer = history + series(1, :vex, 24, :gale, 1, 0)
  expect blame(longer, :vex) == (:weak_opponent, 24, false)
  expect blame(longer, :gale) == (:weak_player, 24, false)
}

test "predicted wins that hold up without everyone are nobody's, however much one player played" {
  history = favored_crowd(3, :vex, :gale, 32, 8)
  expect blame(history, :vex) == (:strong_player, none, true)
  expect blame(history, :gale) == (:weak_player, none, true)
  expect call_on(history, :gale).named == 24
}

test "raw wins don't change a call that's about the ratings" {
  // The raw lead is all player 0's, but Vex falls short of the ratings whoever is left out.
  history = favored_crowd(8, :vex, :gale, 10, 10) + favored_crowd(1, :vex, :gale, 50, 0)
  expect blame(history, :vex) == (:weak_character, 0, false)
  expect call_on(history, :vex).role == :keenest
}

test "a character that wins most of its matches is weak if it should have won far more" {
  expect calls(favored_crowd(8, :vex, :gale, 13, 7)) == (:weak_character, :strong_character)
}

test "a call needs 40 matches" {
  history = crowd(4, :vex, :gale, 9, 1)
  expect calls(history) == (:strong_character, :weak_character)
  expect calls(history[1..]) == (:too_few_matches, :too_few_matches)
}

test "a lead or a deficit has to be clear without a player who was in a third of its matches" {
  var star = List<Rated>()
  for rival in 24..32 { star += series(20, :vex, rival, :gale, 3, 0) }
  history = crowd(8, :vex, :gale, 4, 2) + star
  expect calls(history) == (:unproven, :unproven)
  expect [Character.vex, :gale].all(it => call_on(history, it).named == 20)
  expect calls(history[..history.size - 1]) == (:strong_character, :weak_character)
  expect calls(crowd(8, :vex, :gale, 5, 1) + star) == (:strong_character, :weak_character)
}

test "an unproven call names the key player with the most matches, and then the first" {
  history = crowd(4, :vex, :gale, 5, 1) + series(20, :vex, 40, :gale, 30, 0)
  expect call_on(history, :gale).named == 20
  expect call_on(history + series(0, :vex, 40, :gale, 1, 0), :vex).named == 40
}
