// One character's record against all the others. call.stet decides who gets the credit for it.
import ./arena { Character, Player, cast_size, everyone, player_count }
import ./grid { Grid }
import ./matchup { others }
import ./ratings { Rated }
import ./tally { PlayerTallies, Results, Tally, results_of }

part proofs/reputation

// `played_by` and `without` have an item for each player. Mirror matches are left out.
pub type Reputation {
  pub readonly total: Tally,
  pub readonly played_by: List<Int>,
  pub readonly without: PlayerTallies,
} where played_by.size == player_count

pub fn Reputation.new(grid: Grid, us: Character) -> Reputation {
  claim result.total.results() == total_against(grid, us, cast_size)
  claim every player: Player {
    result.without[player].results() == rest_against(grid, us, player, cast_size)
  }

  claim every player: Player {
    result.played_by[player] == played_against(grid, us, player, cast_size)
  }

  var total = Tally {}
  var played_by = List.filled(player_count, 0), without = [Tally {}; player_count]
  for at, them in Character.all {
    invariant total.results() == total_against(grid, us, at)
    invariant every player: Player {
      without[player].results() == rest_against(grid, us, player, at)
    }

    if them == us { continue }
    matchup = grid.at(us, them).matchup
    total = total.plus(matchup.total)
    for player in 0..player_count {
      played_by[player] += matchup.as_us[player].played()
      without[player] = without[player].plus(matchup.without[player])
    }
  }

  Reputation { total, played_by, without }
}

// How many of the matches a player was in on the other side.
pub fn Reputation.faced_by(self, player: Player) -> Int {
  @total.played() - @without[player].played() - @played_by[player]
}

// Whoever played the character most.
pub fn Reputation.keenest(self) -> Player? {
  claim (result is none) == every player: Player { @played_by[player] <= 0 }
  claim if result is some(keenest) {
    every player: Player { @played_by[player] <= @played_by[keenest] }
  }

  everyone().filter(player => @played_by[player] > 0).min_by(player => -@played_by[player])
}

// The spec functions below add up the grid's cells for `us` against the first `count` characters.

spec fn total_against(grid: Grid, us: Character, count: Int) -> Results {
  if not (0 < count <= cast_size) { return Results { wins: 0, losses: 0, expected: 0 } }
  (them, before) = (Character.all[count - 1], total_against(grid, us, count - 1))
  if them == us { before } else { before.plus(grid.results(us, them)) }
}

spec fn rest_against(grid: Grid, us: Character, player: Player, count: Int) -> Results {
  if not (0 < count <= cast_size) { return Results { wins: 0, losses: 0, expected: 0 } }
  (them, before) = (Character.all[count - 1], rest_against(grid, us, player, count - 1))
  if them == us { before } else { before.plus(grid.at(us, them).matchup.rest(player)) }
}

spec fn played_against(grid: Grid, us: Character, player: Player, count: Int) -> Int {
  if not (0 < count <= cast_size) { return 0 }
  (them, before) = (Character.all[count - 1], played_against(grid, us, player, count - 1))
  if them == us {
    before
  } else {
    before + grid.at(us, them).matchup.as_us[player].results().played()
  }
}
