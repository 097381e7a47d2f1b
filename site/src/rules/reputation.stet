// One character's record against all the others, and who deserves the credit for it.
import ./arena { Character, Player, everyone, player_count }
import ./grid { Grid }
import ./tally { Tally }
import ./verdict { leads, leads_by_skill, min_bouts, survives }

// `played_by` and `without` have an item for each player. Mirror matches are left out.
pub type Reputation {
  pub readonly total: Tally,
  pub readonly played_by: List<Int>,
  pub readonly without: List<Tally>,
}

pub fn Reputation.new(grid: Grid, us: Character) -> Reputation {
  var total = Tally {}
  var played_by = List.filled(player_count, 0), without = List.filled(player_count, Tally {})
  for them in Character.all {
    if them == us { continue }
    matchup = grid.at(us, them).matchup
    total = total.plus(matchup.total)
    for player in 0..player_count {
      played_by[player] += matchup.as_us[player].played()
      without[player] = without[player].plus(matchup.without(player))
    }
  }

  Reputation { total, played_by, without }
}

// Whoever played the character most.
pub fn Reputation.star(self) -> Player? {
  everyone().filter(player => @played_by[player] > 0).min_by(player => -@played_by[player])
}

pub type Call =
  | too_few_matches
  | strong_character
  | strong_player
  | weak_character
  | weak_player
  | ordinary

// The character gets the credit, or the blame, only for what the ratings didn't predict and no one
// player accounts for.
pub fn Reputation.call(self) -> Call {
  against = @total.flipped()
  if @total.played() < min_bouts { return :too_few_matches }
  if leads(@total, :adjusted) {
    is_shared = @without.all(rest => survives(@total, rest, :adjusted))
    return if is_shared { :strong_character } else { :strong_player }
  }

  if leads(against, :adjusted) {
    is_shared = @without.all(rest => survives(against, rest.flipped(), :adjusted))
    return if is_shared { :weak_character } else { :weak_player }
  }

  if leads_by_skill(@total) { return :strong_player }
  if leads_by_skill(against) { :weak_player } else { :ordinary }
}
