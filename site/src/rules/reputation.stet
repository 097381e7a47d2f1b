// One character's record against all the others, and who deserves the credit for it.
import ./arena { Character, Player, cast_size, everyone, player_count }
import ./grid { Grid }
import ./lead {
  Lead, edge_is_ahead, hangs_on, is_ahead, is_blamed, is_clear, is_kept, is_mostly_skill, is_proven,
  is_shared, leads, leads_by_skill, min_bouts, rests_on,
}
import ./matchup { others }
import ./ratings { Rated }
import ./tally { Lens, PlayerTallies, Results, Tally, edges_cancel, results_of }

// `played_by` and `without` have an item for each player. Mirror matches are left out.
pub type Reputation {
  pub readonly total: Tally,
  pub readonly played_by: List<Int>,
  pub readonly without: PlayerTallies,
} where played_by.size == player_count

pub fn Reputation.new(grid: Grid, us: Character) -> Reputation {
  claim result.total.results() == total_against(grid, us, cast_size)
  claim every player: Player {
    result.without[player].results() == rest_against(grid, us, player, cast_size)
  }

  claim every player: Player {
    result.played_by[player] == played_against(grid, us, player, cast_size)
  }

  var total = Tally {}
  var played_by = List.filled(player_count, 0), without = [Tally {}; player_count]
  for at, them in Character.all {
    invariant total.results() == total_against(grid, us, at)
    invariant every player: Player {
      without[player].results() == rest_against(grid, us, player, at)
    }

    if them == us { continue }
    matchup = grid.at(us, them).matchup
    total = total.plus(matchup.total)
    spec before = without
    for player in 0..player_count {
      invariant every other: Player {
        without[other].results()
          == if other < player {
            before[other].results().plus(matchup.rest(other))
          } else {
            before[other].results()
          }
      }

      played_by[player] += matchup.as_us[player].played()
      without[player] = without[player].plus(matchup.without[player])
    }
  }

  Reputation { total, played_by, without }
}

// How many of the matches a player was in on the other side.
pub fn Reputation.faced_by(self, player: Player) -> Int {
  @total.played() - @without[player].played() - @played_by[player]
}

// Whoever played the character most.
pub fn Reputation.star(self) -> Player? {
  claim (result is none) == every player: Player { @played_by[player] <= 0 }
  claim if result is some(star) {
    every player: Player { @played_by[player] <= @played_by[star] }
  }

  everyone().filter(player => @played_by[player] > 0).min_by(player => -@played_by[player])
}

// The lens of the lead or deficit that the call is about. That's the raw one only if it's just
// skill, and there's none against the ratings.
pub fn Reputation.lens(self) -> Lens {
  claim (result == :raw) == @is_about_skill()

  against = @total.flipped()
  if leads(@total, :adjusted) or leads(against, :adjusted) { return :adjusted }
  if leads_by_skill(@total) or leads_by_skill(against) { :raw } else { :adjusted }
}

pub fn Reputation.lead(self) -> Lead {
  claim identical(result, @judged())

  lens = @lens()
  Lead { total: @total, without: @without, lens, is_deficit: leads(@total.flipped(), lens) }
}

// Whether the wins or losses are just skill, and no one player explains them.
pub fn Reputation.is_shared_skill(self) -> Bool {
  claim result == (@is_about_skill() and is_shared(@judged()))

  @lens() == :raw and @lead().linchpin() is none
}

fn Reputation.rests_on_opponent(self) -> Bool {
  claim result == @blames_an_opponent()

  @lead().linchpin() is some(player) and @faced_by(player) > @played_by[player]
}

// The player to name beside the call.
pub fn Reputation.named(self) -> Player? {
  // A call that rests on one player is never pinned on someone who makes no difference to it.
  claim if any player: Player { rests_on(@judged(), player) } {
    result is some(named) and rests_on(@judged(), named)
  } else if any player: Player { hangs_on(@judged(), player) } {
    result is some(named) and hangs_on(@judged(), named)
  } else {
    result == @star()
  }

  claim if @lead().linchpin() is some(blamed) { result == blamed }
  claim if @call() == :unproven { result is not none and result == @lead().doubted_player() }

  if @lead().linchpin() is some(player) { return player }
  if @lead().doubted_player() is some(player) { player } else { @star() }
}

// The player whom the booth offers to bench. That's someone whom the call rests on, or who played a
// good part of the matches.
pub fn Reputation.to_bench(self) -> Player? {
  claim if result is not none { result == @named() }

  // A call that's put down to the players offers just the one whom rule 6 blames.
  claim if @call() is :strong_player | :weak_player | :weak_opponent | :strong_opponent {
    result == @lead().linchpin()
  }

  if @is_shared_skill() { return none }
  player = try @named()
  is_worth_it = @lead().linchpin() == player
    or @lead().doubted_player() == player
    or 4 * @played_by[player] > @total.played()
  if is_worth_it { player } else { none }
}

pub type Call =
  | too_few_matches
  | strong_character
  | strong_player
  | weak_character
  | weak_player
  | weak_opponent
  | strong_opponent
  | unproven
  | ordinary

// The character gets the credit, or the blame, only for what the ratings didn't predict and no one
// player accounts for.
pub fn Reputation.call(self) -> Call {
  claim every call: Call { (result == call) == @deserves(call) }

  // No character is called strong or weak for what one player did.
  claim if result == :strong_character {
    is_ahead(@total) and every rest in @without { is_ahead(rest) }
  }

  claim if result == :weak_character {
    is_behind(@total) and every rest in @without { is_behind(rest) }
  }

  proof {
    // A character can't both lead and trail in one lens, so just one call is deserved.
    edges_cancel(@total.results(), :raw)
    edges_cancel(@total.results(), :adjusted)
  }

  against = @total.flipped()
  if @total.played() < min_bouts { return :too_few_matches }
  lens = @lens()
  is_its_own = lens == :adjusted and @lead().linchpin() is none
  proof if is_its_own { stays_on_its_side(self) }
  if leads(@total, lens) {
    if is_its_own {
      return if @lead().doubted_player() is none { :strong_character } else { :unproven }
    }

    return if @rests_on_opponent() { :weak_opponent } else { :strong_player }
  }

  if leads(against, lens) {
    if is_its_own {
      return if @lead().doubted_player() is none { :weak_character } else { :unproven }
    }

    return if @rests_on_opponent() { :strong_opponent } else { :weak_player }
  }

  :ordinary
}

// The rest of this file is README.md's rule for the call, and what it means in the history itself.

spec fn is_behind(total: Tally) -> Bool { 1000 * total.wins < total.expected }

// Whether the call is about a lead or a deficit in raw wins, with none against the ratings.
spec fn Reputation.is_about_skill(self) -> Bool {
  (ours, theirs) = (@total.results(), @total.results().flipped())
  not is_clear(ours, :adjusted)
    and not is_clear(theirs, :adjusted)
    and (is_mostly_skill(ours) or is_mostly_skill(theirs))
}

// The lead or deficit that the call is about.
spec fn Reputation.judged(self) -> Lead {
  lens = if @is_about_skill() { Lens.raw } else { Lens.adjusted }
  is_deficit = is_clear(@total.results().flipped(), lens)
  Lead { total: @total, without: @without, lens, is_deficit }
}

spec fn is_lost(total: Results, rest: Results, lens: Lens) -> Bool {
  is_clear(total, lens) and not is_kept(total, rest, lens)
}

// Whether the player whom rule 6 blames faced the character more often than they played it.
spec fn Reputation.blames_an_opponent(self) -> Bool {
  any player: Player {
    is_blamed(@judged(), player)
      and @total.results().played() - @without[player].results().played() > 2 * @played_by[player]
  }
}

spec fn Reputation.deserves(self, call: Call) -> Bool {
  (ours, theirs) = (@total.results(), @total.results().flipped())
  (is_over, is_under) = (is_clear(ours, :adjusted), is_clear(theirs, :adjusted))
  stays_over = every rest in @without { is_kept(ours, rest.results(), :adjusted) }
  stays_under = every rest in @without { is_kept(theirs, rest.results().flipped(), :adjusted) }
  is_sure = is_proven(@judged())
  is_as_predicted = ours.played() >= 40 and not is_over and not is_under
  players_won = (is_over and not stays_over) or (is_as_predicted and is_mostly_skill(ours))
  players_lost = (is_under and not stays_under) or (is_as_predicted and is_mostly_skill(theirs))
  match call {
    :too_few_matches => ours.played() < 40
    :strong_character => is_over and stays_over and is_sure
    :strong_player => players_won and not @blames_an_opponent()
    :weak_character => is_under and stays_under and is_sure
    :weak_player => players_lost and not @blames_an_opponent()
    :weak_opponent => players_won and @blames_an_opponent()
    :strong_opponent => players_lost and @blames_an_opponent()
    :unproven => ((is_over and stays_over) or (is_under and stays_under)) and not is_sure
    :ordinary => is_as_predicted and not is_mostly_skill(ours) and not is_mostly_skill(theirs)
  }
}

// A lead or a deficit against the ratings that rests on nobody holds up without each player.
proof fn stays_on_its_side(reputation: Reputation) {
  require not reputation.is_about_skill(), is_shared(reputation.judged())

  spec ours = reputation.total.results()
  claim if is_clear(ours, :adjusted) {
    every rest in reputation.without { is_kept(ours, rest.results(), :adjusted) and is_ahead(rest) }
  }

  claim if is_clear(ours.flipped(), :adjusted) {
    every rest in reputation.without {
      is_kept(ours.flipped(), rest.results().flipped(), :adjusted) and is_behind(rest)
    }
  }

  prove every player: Player {
    rest = reputation.without[player]
    not is_lost(ours, rest.results(), :adjusted)
      and not is_lost(ours.flipped(), rest.results().flipped(), :adjusted)
  }

  prove every rest in reputation.without {
    (if rest.results().edge(:adjusted) > 0 { is_ahead(rest) })
      and (if rest.results().flipped().edge(:adjusted) > 0 { is_behind(rest) })
  } by {
    edge_is_ahead(rest.results())
    edge_is_ahead(rest.results().flipped())  // A deficit is the opponents' lead.
  }
}

// Nobody is blamed for a lead or a deficit that holds up without them, or that they're working
// against. Wins and losses are the players' only in these four calls.
pub proof fn blame_is_earned(reputation: Reputation, player: Player) {
  require reputation.to_bench() == player

  spec ours = reputation.total.results()
  spec rest = reputation.without[player].results()
  claim if reputation.call() is :strong_player | :weak_opponent { is_made_by_one(ours, rest) }
  claim if reputation.call() is :weak_player | :strong_opponent {
    is_made_by_one(ours.flipped(), rest.flipped())
  }
}

// A lead over the ratings is the one that counts, if there is one.
spec fn is_made_by_one(total: Results, rest: Results) -> Bool {
  lens = if is_clear(total, :adjusted) { Lens.adjusted } else { Lens.raw }
  is_lost(total, rest, lens) and (rest.played() < 20 or rest.edge(lens) < total.edge(lens))
}

// The grid's cells for `us` against the other characters among the first `count`, added up.
spec fn total_against(grid: Grid, us: Character, count: Int) -> Results {
  if not (0 < count <= cast_size) { return Results { wins: 0, losses: 0, expected: 0 } }
  (them, before) = (Character.all[count - 1], total_against(grid, us, count - 1))
  if them == us { before } else { before.plus(grid.results(us, them)) }
}

spec fn rest_against(grid: Grid, us: Character, player: Player, count: Int) -> Results {
  if not (0 < count <= cast_size) { return Results { wins: 0, losses: 0, expected: 0 } }
  (them, before) = (Character.all[count - 1], rest_against(grid, us, player, count - 1))
  if them == us { before } else { before.plus(grid.at(us, them).matchup.rest(player)) }
}

spec fn played_against(grid: Grid, us: Character, player: Player, count: Int) -> Int {
  if not (0 < count <= cast_size) { return 0 }
  (them, before) = (Character.all[count - 1], played_against(grid, us, player, count - 1))
  if them == us {
    before
  } else {
    before + grid.at(us, them).matchup.as_us[player].results().played()
  }
}

// How `us` did against the other characters among the first `count` of the cast.
spec fn overall(history: [Rated], us: Character, count: Int) -> Results {
  Results {
    wins: history.count(it => is_win_for(it, us, count)),
    losses: history.count(it => is_loss_for(it, us, count)),
    expected: history.sum(it => {
      Int(is_win_for(it, us, count)) * it.winner_chance
        + Int(is_loss_for(it, us, count)) * (1000 - it.winner_chance)
    }),
  }
}

spec fn is_win_for(rated: Rated, us: Character, count: Int) -> Bool {
  them = rated.bout.loser.character
  rated.bout.winner.character == us and them != us and Int(them) < count
}

spec fn is_loss_for(rated: Rated, us: Character, count: Int) -> Bool {
  them = rated.bout.winner.character
  rated.bout.loser.character == us and them != us and Int(them) < count
}

// Whether just one side played `us`.
spec fn is_judged(rated: Rated, us: Character) -> Bool {
  (rated.bout.winner.character == us) != (rated.bout.loser.character == us)
}

spec fn plays(rated: Rated, player: Player, us: Character) -> Bool {
  (rated.bout.winner.player == player and rated.bout.winner.character == us)
    or (rated.bout.loser.player == player and rated.bout.loser.character == us)
}

// How often `player` played `us` against the other characters among the first `count`.
spec fn times_played(history: [Rated], us: Character, player: Player, count: Int) -> Int {
  history.count(
    it => (is_win_for(it, us, count) or is_loss_for(it, us, count)) and plays(it, player, us)
  )
}

// A call goes by just the character's matches against the others, with and without each player.
pub proof fn goes_by_history(grid: Grid, history: [Rated], us: Character, player: Player) {
  require grid.is_from(history)

  spec reputation = Reputation(grid, us)
  claim reputation.total.results() == overall(history, us, cast_size)
  claim reputation.without[player].results() == overall(others(history, player), us, cast_size)
  claim reputation.played_by[player] == times_played(history, us, player, cast_size)

  pairings_add_up(grid, history, us, player, cast_size)
}

// A character is only called strong or weak if that's clear without each player who was in a third
// or more of its matches.
pub proof fn call_is_nobodys_own(grid: Grid, history: [Rated], us: Character, player: Player) {
  require grid.is_from(history)

  spec call = Reputation(grid, us).call()
  spec had = history.count(it => is_judged(it, us) and it.bout.has(player))
  spec rest = overall(others(history, player), us, cast_size)
  claim if 3 * had >= history.count(it => is_judged(it, us)) {
    (if call == :strong_character { is_clear(rest, :adjusted) })
      and (if call == :weak_character { is_clear(rest.flipped(), :adjusted) })
  }

  goes_by_history(grid, history, us, player)
  counts_matches(history, us, player)
  prove if call is :strong_character | :weak_character {
    not hangs_on(Reputation(grid, us).judged(), player)
  }
}

// A call that rests on one player is put down to the character's players just when that one played
// it at least as often as they faced it.
pub proof fn call_takes_the_right_side(
  grid: Grid,
  history: [Rated],
  us: Character,
  player: Player,
) {
  require grid.is_from(history)

  spec reputation = Reputation(grid, us)
  spec played = history.count(it => is_judged(it, us) and plays(it, player, us))
  spec faced =
    history.count(it => is_judged(it, us) and it.bout.has(player) and not plays(it, player, us))
  claim if reputation.lead().linchpin() == player {
    (reputation.call() is :strong_player | :weak_player) == (played >= faced)
  }

  claim reputation.played_by[player] == played and reputation.faced_by(player) == faced

  goes_by_history(grid, history, us, player)
  counts_matches(history, us, player)
}

// A player's matches are those that go missing without them.
proof fn counts_matches(history: [Rated], us: Character, player: Player) {
  spec played = overall(history, us, cast_size).played()
  claim history.count(it => is_judged(it, us)) == played
  claim history.count(it => is_judged(it, us) and it.bout.has(player))
    == played - overall(others(history, player), us, cast_size).played()
  claim history.count(it => is_judged(it, us) and plays(it, player, us))
    == times_played(history, us, player, cast_size)
  claim history.count(it => is_judged(it, us) and it.bout.has(player) and not plays(it, player, us))
    == history.count(it => is_judged(it, us) and it.bout.has(player))
      - times_played(history, us, player, cast_size)

  if history.size > 0 { counts_matches(history[..history.size - 1], us, player) }
}

proof fn pairings_add_up(grid: Grid, history: [Rated], us: Character, player: Player, count: Int) {
  require grid.is_from(history), 0 <= count <= cast_size
  claim total_against(grid, us, count) == overall(history, us, count)
  claim rest_against(grid, us, player, count) == overall(others(history, player), us, count)
  claim played_against(grid, us, player, count) == times_played(history, us, player, count)

  if count > 0 {
    pairings_add_up(grid, history, us, player, count - 1)
    adds_a_pairing(history, us, Character.all[count - 1])
    adds_a_pairing(others(history, player), us, Character.all[count - 1])
    adds_a_seat(history, us, Character.all[count - 1], player)
  }
}

proof fn adds_a_pairing(history: [Rated], us: Character, them: Character) {
  spec before = overall(history, us, Int(them))
  claim overall(history, us, Int(them) + 1)
    == if them == us { before } else { before.plus(results_of(history, us, them)) }

  if history.size > 0 { adds_a_pairing(history[..history.size - 1], us, them) }
}

proof fn adds_a_seat(history: [Rated], us: Character, them: Character, player: Player) {
  claim times_played(history, us, player, Int(them) + 1)
    == times_played(history, us, player, Int(them))
      + if them == us { 0 } else { history.count(it => it.bout.fields(player, us, them)) }

  if history.size > 0 { adds_a_seat(history[..history.size - 1], us, them, player) }
}
