// Decides whether one character really counters another.
import ./arena { Character, Player }
import ./lead {
  Lead, edge_is_ahead, is_blamed, is_clear, is_confirmed, is_doubted, is_kept, is_mostly_skill,
  is_proven, is_shared, leads_by_skill, min_bouts,
}
import ./matchup { Matchup, others, players_of }
import ./ratings { Rated }
import ./tally { expected_wins, results_of, tally }

pub const min_players = 4  // Each of the two characters needs this many.

pub type Verdict =
  | mirror
  | too_few_matches
  | no_edge
  | just_skill          // It wins more often, but the ratings account for most of that.
  | one_player(Player)  // It beats the ratings, but not without this player.
  | too_few_players
  | unproven(Player)  // It would be a counter, but isn't clear without this key player.
  | counter

pub fn judge(matchup: Matchup) -> Verdict {
  claim every verdict: Verdict { (result == verdict) == deserves(matchup, verdict) }

  if matchup.us == matchup.them { return :mirror }
  if matchup.total.played() < min_bouts { return :too_few_matches }
  lead = matchup.lead(:adjusted)
  if not lead.is_apparent() {
    return if leads_by_skill(matchup.total) { :just_skill } else { :no_edge }
  }

  if lead.linchpin() is some(player) { return :one_player(player) }
  if min(matchup.our_players, matchup.their_players) < min_players { return :too_few_players }
  if lead.doubted_player() is some(player) { return :unproven(player) }
  :counter
}

// The spec functions below are README.md's rule 4, with its numbers written out.

pub spec fn deserves(matchup: Matchup, verdict: Verdict) -> Bool {
  total = matchup.total.results()
  lead = Lead { total: matchup.total, without: matchup.without, lens: :adjusted }
  has_edge = is_clear(total, :adjusted)
  has_players = matchup.our_players >= 4 and matchup.their_players >= 4
  if matchup.us == matchup.them { return verdict == :mirror }
  match verdict {
    :mirror => false
    :too_few_matches => total.played() < 40
    :no_edge => total.played() >= 40 and not has_edge and not is_mostly_skill(total)
    :just_skill => not has_edge and is_mostly_skill(total)
    :one_player(player) => has_edge and is_blamed(lead, player)
    :too_few_players => has_edge and is_shared(lead) and not has_players
    :unproven(player) => has_edge and is_shared(lead) and has_players and is_doubted(lead, player)
    :counter => has_edge and is_shared(lead) and has_players and is_proven(lead)
  }
}

// The whole rule for a counter, counted in the history itself.
pub spec fn is_counter_in(history: [Rated], us: Character, them: Character) -> Bool {
  total = results_of(history, us, them)
  us != them
    and players_of(history, us, them) >= 4
    and players_of(history, them, us) >= 4
    and is_clear(total, :adjusted)
    and every player: Player {
      is_kept(total, results_of(others(history, player), us, them), :adjusted)
    }
    and every player: Player {
      is_confirmed(total, results_of(others(history, player), us, them))
    }
}

spec fn beats_predictions(history: [Rated], us: Character, them: Character) -> Bool {
  1000 * history.count(it => it.bout.is_win(us, them))
    > history.sum(it => expected_wins(it, us, them))
}

// Whether the lead is clear without each player who was in a third or more of its matches.
spec fn is_nobodys_own(history: [Rated], us: Character, them: Character) -> Bool {
  every player: Player {
    if 3 * history.count(it => is_between(it, us, them) and it.bout.has(player))
        >= history.count(it => is_between(it, us, them)) {
      is_clear(results_of(others(history, player), us, them), :adjusted)
    }
  }
}

spec fn is_between(rated: Rated, us: Character, them: Character) -> Bool {
  rated.bout.is_win(us, them) or rated.bout.is_win(them, us)
}

// The evidence behind a counter, counted in the history itself.
pub spec fn has_evidence(history: [Rated], us: Character, them: Character) -> Bool {
  wins = history.count(it => it.bout.is_win(us, them))
  losses = history.count(it => it.bout.is_win(them, us))
  us != them
    and wins + losses >= 40
    and players_of(history, us, them) >= 4
    and players_of(history, them, us) >= 4
    and beats_predictions(history, us, them)
    and is_nobodys_own(history, us, them)
    and every player: Player { beats_predictions(others(history, player), us, them) }
}

proof fn counters_have_evidence(history: [Rated], us: Character, them: Character) {
  claim if is_counter_in(history, us, them) { has_evidence(history, us, them) }

  edge_is_ahead(results_of(history, us, them))
  if is_counter_in(history, us, them) { counters_are_nobodys_own(history, us, them) }
}

proof fn counters_are_nobodys_own(history: [Rated], us: Character, them: Character) {
  require is_counter_in(history, us, them)
  claim is_nobodys_own(history, us, them)

  spec played = results_of(history, us, them).played()
  prove every player: Player {
    history.count(it => is_between(it, us, them)) == played
      and history.count(it => is_between(it, us, them) and it.bout.has(player))
        == played - results_of(others(history, player), us, them).played()
  } by {
    counts_meetings(history, us, them, player)
  }
}

// A player's matches in a pairing are those that go missing without them.
proof fn counts_meetings(history: [Rated], us: Character, them: Character, player: Player) {
  require us != them

  spec played = results_of(history, us, them).played()
  claim history.count(it => is_between(it, us, them)) == played
  claim history.count(it => is_between(it, us, them) and it.bout.has(player))
    == played - results_of(others(history, player), us, them).played()

  if history.size > 0 {
    counts_meetings(history[..history.size - 1], us, them, player)
  }
}

pub type Ruling { pub readonly matchup: Matchup, pub readonly verdict: Verdict }
  claim deserves(@matchup, @verdict)

pub fn Ruling.new(history: [Rated], us: Character, them: Character) -> Ruling {
  claim result.matchup.us == us and result.matchup.them == them
  claim result.matchup.total == tally(history, us, them)
  claim result.matchup.is_from(history)
  claim (result.verdict == :counter) == is_counter_in(history, us, them)
  claim if result.verdict == :counter { has_evidence(history, us, them) }

  proof counters_have_evidence(history, us, them)
  matchup = Matchup(history, us, them)

  // judge says this too, but Ruling's claim is only proved with the two cases apart.
  if us == them { return Ruling { matchup, verdict: :mirror } }
  Ruling { matchup, verdict: judge(matchup) }
}
