// The harm that a call never does, and what a call means in the history itself.
part of call

// Nobody is blamed for a lead or a deficit that holds up without them, or that they're working
// against. Wins and losses are the players' only in these four calls.
pub proof fn blame_is_earned(reputation: Reputation, player: Player) {
  require make_call(reputation).offers_bench, make_call(reputation).named == player

  spec call = make_call(reputation).call
  spec ours = reputation.total.results()
  spec rest = reputation.without[player].results()
  claim if call is :strong_player | :weak_opponent { is_made_by_one(ours, rest) }
  claim if call is :weak_player | :strong_opponent {
    is_made_by_one(ours.flipped(), rest.flipped())
  }
}

// A lead over the ratings is the one that counts, if there is one.
spec fn is_made_by_one(total: Results, rest: Results) -> Bool {
  lens = if is_clear(total, :adjusted) { Lens.adjusted } else { Lens.raw }
  is_lost(total, rest, lens) and (rest.played() < 20 or rest.edge(lens) < total.edge(lens))
}

spec fn is_lost(total: Results, rest: Results, lens: Lens) -> Bool {
  is_clear(total, lens) and not is_kept(total, rest, lens)
}

// A character is only called strong or weak if that's clear without each player who was in a third
// or more of its matches.
pub proof fn call_is_nobodys_own(grid: Grid, history: [Rated], us: Character, player: Player) {
  require grid.is_from(history)

  spec call = make_call(Reputation(grid, us)).call
  spec had = history.count(it => is_judged(it, us) and it.bout.has(player))
  spec rest = overall(others(history, player), us, cast_size)
  claim if 3 * had >= history.count(it => is_judged(it, us)) {
    (if call == :strong_character { is_clear(rest, :adjusted) })
      and (if call == :weak_character { is_clear(rest.flipped(), :adjusted) })
  }

  goes_by_history(grid, history, us, player)
  counts_matches(history, us, player)
  prove if call is :strong_character | :weak_character {
    not hangs_on(lead_in_question(Reputation(grid, us)), player)
  }
}

// A call that rests on one player is put down to the character's players just when that one played
// it at least as often as they faced it.
pub proof fn call_takes_the_right_side(
  grid: Grid,
  history: [Rated],
  us: Character,
  player: Player,
) {
  require grid.is_from(history)

  spec reputation = Reputation(grid, us)
  spec played = history.count(it => is_judged(it, us) and plays(it, player, us))
  spec faced =
    history.count(it => is_judged(it, us) and it.bout.has(player) and not plays(it, player, us))
  claim if is_blamed(lead_in_question(reputation), player) {
    (make_call(reputation).call is :strong_player | :weak_player) == (played >= faced)
  }

  claim reputation.played_by[player] == played and reputation.faced_by(player) == faced

  goes_by_history(grid, history, us, player)
  counts_matches(history, us, player)
}

// A lead or a deficit against the ratings that rests on nobody holds up without each player.
proof fn stays_on_its_side(reputation: Reputation) {
  require not is_about_skill(reputation), is_shared(lead_in_question(reputation))

  spec ours = reputation.total.results()
  claim if is_clear(ours, :adjusted) {
    every rest in reputation.without { is_kept(ours, rest.results(), :adjusted) and is_ahead(rest) }
  }

  claim if is_clear(ours.flipped(), :adjusted) {
    every rest in reputation.without {
      is_kept(ours.flipped(), rest.results().flipped(), :adjusted) and is_behind(rest)
    }
  }

  prove every player: Player {
    rest = reputation.without[player]
    not is_lost(ours, rest.results(), :adjusted)
      and not is_lost(ours.flipped(), rest.results().flipped(), :adjusted)
  }

  prove every rest in reputation.without {
    (if rest.results().edge(:adjusted) > 0 { is_ahead(rest) })
      and (if rest.results().flipped().edge(:adjusted) > 0 { is_behind(rest) })
  } by {
    edge_is_ahead(rest.results())  // An edge above zero means more wins than were predicted.
    edge_is_ahead(rest.results().flipped())  // A deficit is the opponents' lead.
  }
}
