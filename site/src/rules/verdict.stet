// Decides whether one character really counters another.
import ./arena { Character, Player, everyone, player_count }
import ./lead {
  edge_is_ahead, is_ahead, is_clear, is_confirmed, is_in_doubt, is_kept, is_mostly_skill, leads,
  leads_by_skill, min_bouts, survives,
}
import ./matchup { Matchup, others, players_of }
import ./ratings { Rated }
import ./tally { Lens, Results, Tally, expected_wins, results_of, tally }

pub const min_players = 4  // Each of the two characters needs this many.

pub fn holds_up(matchup: Matchup, player: Player, lens: Lens) -> Bool {
  claim if is_clear(matchup.total.results(), lens) { result == not rests_on(matchup, player, lens) }

  survives(matchup.total, matchup.without(player), lens)
}

// The player without whom the advantage doesn't hold up. If there are several, it's the one with
// the most matches in the pairing, and then the first in the list of players.
pub fn linchpin(matchup: Matchup, lens: Lens) -> Player? {
  claim (result is none) == every player: Player { holds_up(matchup, player, lens) }
  claim if result is some(player) { not holds_up(matchup, player, lens) }
  claim if result is none and lens == :adjusted {
    every player: Player { is_ahead(matchup.without(player)) }
  }

  claim if is_clear(matchup.total.results(), lens) {
    match result {
      some(player) => is_blamed(matchup, player, lens)
      none => is_shared(matchup, lens)
    }
  }

  var found: Player? = none
  for player in 0..player_count {
    invariant if is_clear(matchup.total.results(), lens) and found is some(chosen) {
      chosen < player and rests_on(matchup, chosen, lens)
    }

    invariant every other in 0..player {
      if is_clear(matchup.total.results(), lens) and rests_on(matchup, other, lens) {
        found is some(chosen) and outranks(matchup, chosen, other)
      }
    }

    if holds_up(matchup, player, lens) { continue }
    rest = matchup.without(player)
    if found is some(other) and matchup.without(other).played() <= rest.played() { continue }
    found = player
  }

  found
}

// The key player without whom there's no clear lead. Of several, it's chosen as a linchpin is.
pub fn doubted_player(matchup: Matchup) -> Player? {
  claim match result {
    some(player) => is_doubted(matchup, player)
    none => is_proven(matchup)
  }

  everyone()
    .filter(player => is_in_doubt(matchup.total, matchup.without(player)))
    .min_by(player => (matchup.without(player).played(), player))
}

pub type Verdict =
  | mirror
  | too_few_matches
  | no_edge
  | just_skill          // It wins more often, but the ratings account for most of that.
  | one_player(Player)  // It beats the ratings, but not without this player.
  | too_few_players
  | unproven(Player)  // It would be a counter, but isn't clear without this key player.
  | counter

pub fn judge(matchup: Matchup) -> Verdict {
  claim every verdict: Verdict { (result == verdict) == deserves(matchup, verdict) }

  if matchup.us == matchup.them { return :mirror }
  if matchup.total.played() < min_bouts { return :too_few_matches }
  if not leads(matchup.total, :adjusted) {
    return if leads_by_skill(matchup.total) { :just_skill } else { :no_edge }
  }

  if linchpin(matchup, :adjusted) is some(player) { return :one_player(player) }
  if min(matchup.our_players, matchup.their_players) < min_players { return :too_few_players }
  if doubted_player(matchup) is some(player) { return :unproven(player) }
  :counter
}

// The spec functions below are README.md's rule 4, with its numbers written out.

pub spec fn rests_on(matchup: Matchup, player: Player, lens: Lens) -> Bool {
  not is_kept(matchup.total.results(), matchup.rest(player), lens)
}

pub spec fn is_shared(matchup: Matchup, lens: Lens) -> Bool {
  every player: Player { not rests_on(matchup, player, lens) }
}

pub spec fn is_blamed(matchup: Matchup, player: Player, lens: Lens) -> Bool {
  rests_on(matchup, player, lens) and every other: Player {
    if rests_on(matchup, other, lens) { outranks(matchup, player, other) }
  }
}

spec fn hangs_on(matchup: Matchup, player: Player) -> Bool {
  not is_confirmed(matchup.total.results(), matchup.rest(player))
}

spec fn is_proven(matchup: Matchup) -> Bool {
  every player: Player { not hangs_on(matchup, player) }
}

spec fn is_doubted(matchup: Matchup, player: Player) -> Bool {
  hangs_on(matchup, player) and every other: Player {
    if hangs_on(matchup, other) { outranks(matchup, player, other) }
  }
}

// Whoever has the most matches in a pairing leaves the fewest.
spec fn outranks(matchup: Matchup, player: Player, other: Player) -> Bool {
  (left, other_left) = (matchup.rest(player).played(), matchup.rest(other).played())
  left < other_left or (left == other_left and player <= other)
}

pub spec fn deserves(matchup: Matchup, verdict: Verdict) -> Bool {
  total = matchup.total.results()
  has_edge = is_clear(total, :adjusted)
  has_players = matchup.our_players >= 4 and matchup.their_players >= 4
  if matchup.us == matchup.them { return verdict == :mirror }
  match verdict {
    :mirror => false
    :too_few_matches => total.played() < 40
    :no_edge => total.played() >= 40 and not has_edge and not is_mostly_skill(total)
    :just_skill => not has_edge and is_mostly_skill(total)
    :one_player(player) => has_edge and is_blamed(matchup, player, :adjusted)
    :too_few_players => has_edge and is_shared(matchup, :adjusted) and not has_players
    :unproven(player) =>
      has_edge and is_shared(matchup, :adjusted) and has_players and is_doubted(matchup, player)
    :counter => has_edge and is_shared(matchup, :adjusted) and has_players and is_proven(matchup)
  }
}

// The whole rule for a counter, counted in the history itself.
pub spec fn is_counter_in(history: [Rated], us: Character, them: Character) -> Bool {
  total = results_of(history, us, them)
  us != them
    and players_of(history, us, them) >= 4
    and players_of(history, them, us) >= 4
    and is_clear(total, :adjusted)
    and every player: Player {
      is_kept(total, results_of(others(history, player), us, them), :adjusted)
    }
    and every player: Player {
      is_confirmed(total, results_of(others(history, player), us, them))
    }
}

spec fn beats_predictions(history: [Rated], us: Character, them: Character) -> Bool {
  1000 * history.count(it => it.bout.is_win(us, them))
    > history.sum(it => expected_wins(it, us, them))
}

// Whether the lead is clear without each player who was in a third or more of its matches.
spec fn is_nobodys_own(history: [Rated], us: Character, them: Character) -> Bool {
  every player: Player {
    if 3 * history.count(it => is_between(it, us, them) and it.bout.has(player))
        >= history.count(it => is_between(it, us, them)) {
      is_clear(results_of(others(history, player), us, them), :adjusted)
    }
  }
}

spec fn is_between(rated: Rated, us: Character, them: Character) -> Bool {
  rated.bout.is_win(us, them) or rated.bout.is_win(them, us)
}

// The evidence behind a counter, counted in the history itself.
pub spec fn has_evidence(history: [Rated], us: Character, them: Character) -> Bool {
  wins = history.count(it => it.bout.is_win(us, them))
  losses = history.count(it => it.bout.is_win(them, us))
  us != them
    and wins + losses >= 40
    and players_of(history, us, them) >= 4
    and players_of(history, them, us) >= 4
    and beats_predictions(history, us, them)
    and is_nobodys_own(history, us, them)
    and every player: Player { beats_predictions(others(history, player), us, them) }
}

proof fn counters_have_evidence(history: [Rated], us: Character, them: Character) {
  claim if is_counter_in(history, us, them) { has_evidence(history, us, them) }

  edge_is_ahead(results_of(history, us, them))
  if is_counter_in(history, us, them) { counters_are_nobodys_own(history, us, them) }
}

proof fn counters_are_nobodys_own(history: [Rated], us: Character, them: Character) {
  require is_counter_in(history, us, them)
  claim is_nobodys_own(history, us, them)

  spec played = results_of(history, us, them).played()
  prove every player: Player {
    history.count(it => is_between(it, us, them)) == played
      and history.count(it => is_between(it, us, them) and it.bout.has(player))
        == played - results_of(others(history, player), us, them).played()
  } by {
    counts_meetings(history, us, them, player)
  }
}

// A player's matches in a pairing are those that go missing without them.
proof fn counts_meetings(history: [Rated], us: Character, them: Character, player: Player) {
  require us != them

  spec played = results_of(history, us, them).played()
  claim history.count(it => is_between(it, us, them)) == played
  claim history.count(it => is_between(it, us, them) and it.bout.has(player))
    == played - results_of(others(history, player), us, them).played()

  if history.size > 0 {
    counts_meetings(history[..history.size - 1], us, them, player)
  }
}

pub type Ruling { pub readonly matchup: Matchup, pub readonly verdict: Verdict }
  claim deserves(@matchup, @verdict)

pub fn Ruling.new(history: [Rated], us: Character, them: Character) -> Ruling {
  claim result.matchup.us == us and result.matchup.them == them
  claim result.matchup.total == tally(history, us, them)
  claim result.matchup.is_from(history)
  claim (result.verdict == :counter) == is_counter_in(history, us, them)
  claim if result.verdict == :counter { has_evidence(history, us, them) }

  proof counters_have_evidence(history, us, them)
  matchup = Matchup(history, us, them)

  // judge says this too, but Ruling's claim is only proved with the two cases apart.
  if us == them { return Ruling { matchup, verdict: :mirror } }
  Ruling { matchup, verdict: judge(matchup) }
}
