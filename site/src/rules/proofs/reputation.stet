// What a character's record means in the history itself.
part of reputation

// How `us` did against the other characters among the first `count` of the cast.
pub spec fn overall(history: [Rated], us: Character, count: Int) -> Results {
  Results {
    wins: history.count(it => is_win_for(it, us, count)),
    losses: history.count(it => is_loss_for(it, us, count)),
    expected: history.sum(it => {
      Int(is_win_for(it, us, count)) * it.winner_chance
        + Int(is_loss_for(it, us, count)) * (1000 - it.winner_chance)
    }),
  }
}

spec fn is_win_for(rated: Rated, us: Character, count: Int) -> Bool {
  them = rated.bout.loser.character
  rated.bout.winner.character == us and them != us and Int(them) < count
}

spec fn is_loss_for(rated: Rated, us: Character, count: Int) -> Bool {
  them = rated.bout.winner.character
  rated.bout.loser.character == us and them != us and Int(them) < count
}

// Whether just one side played `us`.
pub spec fn is_judged(rated: Rated, us: Character) -> Bool {
  (rated.bout.winner.character == us) != (rated.bout.loser.character == us)
}

pub spec fn plays(rated: Rated, player: Player, us: Character) -> Bool {
  (rated.bout.winner.player == player and rated.bout.winner.character == us)
    or (rated.bout.loser.player == player and rated.bout.loser.character == us)
}

// How often `player` played `us` against the other characters among the first `count`.
spec fn times_played(history: [Rated], us: Character, player: Player, count: Int) -> Int {
  history.count(
    it => (is_win_for(it, us, count) or is_loss_for(it, us, count)) and plays(it, player, us)
  )
}

// A record has just the character's matches against the others, with and without each player.
pub proof fn goes_by_history(grid: Grid, history: [Rated], us: Character, player: Player) {
  require grid.is_from(history)

  spec reputation = Reputation(grid, us)
  claim reputation.total.results() == overall(history, us, cast_size)
  claim reputation.without[player].results() == overall(others(history, player), us, cast_size)
  claim reputation.played_by[player] == times_played(history, us, player, cast_size)

  pairings_add_up(grid, history, us, player, cast_size)
}

// A player's matches are those that go missing without them.
pub proof fn counts_matches(history: [Rated], us: Character, player: Player) {
  spec played = overall(history, us, cast_size).played()
  claim history.count(it => is_judged(it, us)) == played
  claim history.count(it => is_judged(it, us) and it.bout.has(player))
    == played - overall(others(history, player), us, cast_size).played()
  claim history.count(it => is_judged(it, us) and plays(it, player, us))
    == times_played(history, us, player, cast_size)
  claim history.count(it => is_judged(it, us) and it.bout.has(player) and not plays(it, player, us))
    == history.count(it => is_judged(it, us) and it.bout.has(player))
      - times_played(history, us, player, cast_size)

  if history.size > 0 { counts_matches(history[..history.size - 1], us, player) }
}

proof fn pairings_add_up(grid: Grid, history: [Rated], us: Character, player: Player, count: Int) {
  require grid.is_from(history), 0 <= count <= cast_size
  claim total_against(grid, us, count) == overall(history, us, count)
  claim rest_against(grid, us, player, count) == overall(others(history, player), us, count)
  claim played_against(grid, us, player, count) == times_played(history, us, player, count)

  if count > 0 {
    pairings_add_up(grid, history, us, player, count - 1)
    adds_a_pairing(history, us, Character.all[count - 1])
    adds_a_pairing(others(history, player), us, Character.all[count - 1])
    adds_a_seat(history, us, Character.all[count - 1], player)
  }
}

proof fn adds_a_pairing(history: [Rated], us: Character, them: Character) {
  spec before = overall(history, us, Int(them))
  claim overall(history, us, Int(them) + 1)
    == if them == us { before } else { before.plus(results_of(history, us, them)) }

  if history.size > 0 { adds_a_pairing(history[..history.size - 1], us, them) }
}

proof fn adds_a_seat(history: [Rated], us: Character, them: Character, player: Player) {
  claim times_played(history, us, player, Int(them) + 1)
    == times_played(history, us, player, Int(them))
      + if them == us { 0 } else { history.count(it => it.bout.fields(player, us, them)) }

  if history.size > 0 { adds_a_seat(history[..history.size - 1], us, them, player) }
}
