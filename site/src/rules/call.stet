// The call on a character: who gets the credit or the blame for its record, and who is named.
import ./arena { Character, Player, cast_size }
import ./grid { Grid }
import ./lead {
  Lead, edge_is_ahead, hangs_on, is_ahead, is_blamed, is_clear, is_doubted, is_kept,
  is_mostly_skill, is_proven, is_shared, leads, leads_by_skill, min_bouts,
}
import ./matchup { others }
import ./ratings { Rated }
import ./reputation { Reputation, counts_matches, goes_by_history, is_judged, overall, plays }
import ./tally { Lens, Results, Tally, edges_cancel }

part proofs/call

pub type Call =
  | too_few_matches
  | strong_character
  | strong_player
  | weak_character
  | weak_player
  | weak_opponent
  | strong_opponent
  | unproven
  | ordinary

// Why a player is named beside the call.
pub type Role =
  | linchpin(lens: Lens, is_opponent: Bool)  // The lead or deficit doesn't hold up without them.
  | key_player                               // It holds up without them, but isn't clear.
  | keenest                                  // It needs nobody, and they played the character most.

// `is_shared_skill` says that the wins or losses are just skill, and no one player explains them.
pub data Judgment {
  call: Call,
  named: Player?,
  role: Role,
  offers_bench: Bool,
  is_shared_skill: Bool = false,
}

// The character gets the credit, or the blame, only for what the ratings didn't predict and no one
// player accounts for.
pub fn make_call(reputation: Reputation) -> Judgment {
  claim every call: Call { (result.call == call) == deserves(reputation, call) }
  claim names_the_right_player(reputation, result)
  claim offers_the_right_bench(reputation, result)
  claim result.is_shared_skill
    == (is_about_skill(reputation) and is_shared(lead_in_question(reputation)))

  // No character is called strong or weak for what one player did.
  claim if result.call == :strong_character {
    is_ahead(reputation.total) and every rest in reputation.without { is_ahead(rest) }
  }

  claim if result.call == :weak_character {
    is_behind(reputation.total) and every rest in reputation.without { is_behind(rest) }
  }

  proof {
    // A character can't both lead and trail in one lens, so just one call is deserved.
    edges_cancel(reputation.total.results(), :raw)
    edges_cancel(reputation.total.results(), :adjusted)
  }

  if reputation.total.played() < min_bouts { return naming_keenest(reputation, :too_few_matches) }
  lead = judged_lead(reputation)
  if not lead.is_apparent() { return naming_keenest(reputation, :ordinary) }

  if lead.linchpin() is some(player) {
    is_opponent = reputation.faced_by(player) > reputation.played_by[player]
    call = call_on_players(lead.is_deficit, is_opponent)
    role = Role.linchpin(lead.lens, is_opponent)
    return Judgment { call, named: player, role, offers_bench: true }
  }

  if lead.lens == :raw {
    judgment = naming_keenest(reputation, call_on_players(lead.is_deficit, false))
    return Judgment { ..judgment, offers_bench: false, is_shared_skill: true }
  }

  proof stays_on_its_side(reputation)
  if lead.doubted_player() is some(player) {
    return Judgment { call: :unproven, named: player, role: :key_player, offers_bench: true }
  }

  naming_keenest(reputation, if lead.is_deficit { :weak_character } else { :strong_character })
}

// The lead or deficit that the call is about. It's in raw wins only if it's just skill, and there's
// none against the ratings.
fn judged_lead(reputation: Reputation) -> Lead {
  claim identical(result, lead_in_question(reputation))

  (ours, theirs) = (reputation.total, reputation.total.flipped())
  has_edge = leads(ours, :adjusted) or leads(theirs, :adjusted)
  is_skill = leads_by_skill(ours) or leads_by_skill(theirs)
  lens: Lens = if is_skill and not has_edge { :raw } else { :adjusted }
  Lead { total: ours, without: reputation.without, lens, is_deficit: leads(theirs, lens) }
}

table call_on_players(is_deficit: Bool, is_opponent: Bool) -> Call {
  false | false => :strong_player
  false | true  => :weak_opponent
  true  | false => :weak_player
  true  | true  => :strong_opponent
}

// The keenest player is worth benching if they played over a quarter of the matches.
fn naming_keenest(reputation: Reputation, call: Call) -> Judgment {
  named = reputation.keenest()
  offers_bench =
    named is some(player) and 4 * reputation.played_by[player] > reputation.total.played()
  Judgment { call, named, role: :keenest, offers_bench }
}

// The rest of this file is README.md's rule 7, with its numbers written out.

spec fn is_behind(total: Tally) -> Bool { 1000 * total.wins < total.expected }

// Whether the call is about a lead or a deficit in raw wins, with none against the ratings.
spec fn is_about_skill(reputation: Reputation) -> Bool {
  (ours, theirs) = (reputation.total.results(), reputation.total.results().flipped())
  not is_clear(ours, :adjusted)
    and not is_clear(theirs, :adjusted)
    and (is_mostly_skill(ours) or is_mostly_skill(theirs))
}

// The lead or deficit that the call is about.
spec fn lead_in_question(reputation: Reputation) -> Lead {
  lens = if is_about_skill(reputation) { Lens.raw } else { Lens.adjusted }
  is_deficit = is_clear(reputation.total.results().flipped(), lens)
  Lead { total: reputation.total, without: reputation.without, lens, is_deficit }
}

// Whether the player whom rule 6 blames faced the character more often than they played it.
spec fn blames_an_opponent(reputation: Reputation) -> Bool {
  any player: Player {
    is_blamed(lead_in_question(reputation), player)
      and reputation.total.results().played() - reputation.without[player].results().played()
        > 2 * reputation.played_by[player]
  }
}

spec fn deserves(reputation: Reputation, call: Call) -> Bool {
  (ours, theirs) = (reputation.total.results(), reputation.total.results().flipped())
  (is_over, is_under) = (is_clear(ours, :adjusted), is_clear(theirs, :adjusted))
  stays_over = every rest in reputation.without { is_kept(ours, rest.results(), :adjusted) }
  stays_under = every rest in reputation.without {
    is_kept(theirs, rest.results().flipped(), :adjusted)
  }

  is_sure = is_proven(lead_in_question(reputation))
  is_as_predicted = ours.played() >= 40 and not is_over and not is_under
  players_won = (is_over and not stays_over) or (is_as_predicted and is_mostly_skill(ours))
  players_lost = (is_under and not stays_under) or (is_as_predicted and is_mostly_skill(theirs))
  match call {
    :too_few_matches => ours.played() < 40
    :strong_character => is_over and stays_over and is_sure
    :strong_player => players_won and not blames_an_opponent(reputation)
    :weak_character => is_under and stays_under and is_sure
    :weak_player => players_lost and not blames_an_opponent(reputation)
    :weak_opponent => players_won and blames_an_opponent(reputation)
    :strong_opponent => players_lost and blames_an_opponent(reputation)
    :unproven => ((is_over and stays_over) or (is_under and stays_under)) and not is_sure
    :ordinary => is_as_predicted and not is_mostly_skill(ours) and not is_mostly_skill(theirs)
  }
}

// A call that rests on one player is never pinned on someone who makes no difference to it.
spec fn names_the_right_player(reputation: Reputation, judgment: Judgment) -> Bool {
  lead = lead_in_question(reputation)
  (judgment.call == :unproven) == (judgment.role == :key_player) and match judgment.role {
    :linchpin(lens, is_opponent) => judgment.named is some(player)
      and is_blamed(lead, player)
      and lens == lead.lens
      and is_opponent == blames_an_opponent(reputation)
    :key_player => is_shared(lead) and judgment.named is some(player) and is_doubted(lead, player)
    :keenest => is_shared(lead) and is_proven(lead) and judgment.named == reputation.keenest()
  }
}

// A call that's put down to the players offers just the one whom rule 6 blames.
spec fn offers_the_right_bench(reputation: Reputation, judgment: Judgment) -> Bool {
  judgment.offers_bench == match judgment.call {
    :strong_player | :weak_player | :weak_opponent | :strong_opponent =>
      judgment.role is :linchpin(_, _)
    :unproven => true
    else => judgment.named is some(player)
      and 4 * reputation.played_by[player] > reputation.total.results().played()
  }
}
