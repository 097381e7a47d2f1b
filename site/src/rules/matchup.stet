// One character's results against another, and each player's share of them.
import ./arena { Character, Player, everyone, player_count }
import ./lead { Lead }
import ./ratings { Rated }
import ./tally { Lens, PlayerTallies, Results, Tally, expected_wins, results_of, tally }

// Every tally here is from the side of `us`. So `as_them[player].wins` counts the matches that
// `player` lost while playing `them`. `without[player]` is what's left once their matches are taken
// out, whichever side they were on.
pub type Matchup {
  pub readonly us: Character,
  pub readonly them: Character,
  pub readonly total: Tally,
  pub readonly as_us: PlayerTallies,
  pub readonly as_them: PlayerTallies,
  pub readonly without: PlayerTallies,
  pub readonly our_players: Int,
  pub readonly their_players: Int,
}

pub fn Matchup.new(history: [Rated], us: Character, them: Character) -> Matchup {
  claim result.us == us and result.them == them
  claim result.total == tally(history, us, them)
  claim result.is_from(history)
  claim every player: Player {
    result.rest(player).plus(result.as_us[player].results()).plus(result.as_them[player].results())
      == result.total.results()
  }

  (as_us, as_them) = split_by_player(history, us, them)
  (our_players, their_players) = (count_players(as_us), count_players(as_them))
  proof {
    counts_players(as_us, history, us, them)
    counts_players(as_them, history, them, us)  // Both sides are counted in the same way.
  }

  total = tally(history, us, them)
  without = leave_each_out(total, as_us, as_them)
  Matchup { us, them, total, as_us, as_them, without, our_players, their_players }
}

pub fn Matchup.lead(self, lens: Lens) -> Lead { Lead { total: @total, without: @without, lens } }

// Everyone who played either side.
pub fn Matchup.players(self) -> List<Player> {
  everyone().filter(player => @as_us[player].played() + @as_them[player].played() > 0)
}

// Each player's share of the results, first while playing `us` and then while playing `them`.
fn split_by_player(
  history: [Rated],
  us: Character,
  them: Character,
) -> (PlayerTallies, PlayerTallies) {
  claim is_seat(result.0, history, us, them) and is_seat(result.1, history, them, us)
  claim every player: Player {
    is_share(result.0[player], result.1[player], history, player, us, them)
  }

  var as_us = [Tally {}; player_count], as_them = [Tally {}; player_count]
  for at, rated in history {
    invariant is_seat(as_us, history[..at], us, them)
    invariant is_seat(as_them, history[..at], them, us)
    invariant every player: Player {
      is_share(as_us[player], as_them[player], history[..at], player, us, them)
    }

    // A mirror match is both a win and a loss, as it is in the total.
    (winner, loser) = (rated.bout.winner.player, rated.bout.loser.player)
    if rated.bout.is_win(us, them) {
      as_us[winner].add_win(rated)
      as_them[loser].add_win(rated)
    }

    if rated.bout.is_win(them, us) {
      as_us[loser].add_loss(rated)
      as_them[winner].add_loss(rated)
    }
  }

  (as_us, as_them)
}

fn leave_each_out(total: Tally, as_us: PlayerTallies, as_them: PlayerTallies) -> PlayerTallies {
  claim every player: Player {
    result[player].results().plus(as_us[player].results()).plus(as_them[player].results())
      == total.results()
  }

  var without = [total; player_count]
  for player in 0..player_count {
    without[player] = total.minus(as_us[player]).minus(as_them[player])
  }

  without
}

fn count_players(tallies: PlayerTallies) -> Int {
  claim result == players_in(tallies)

  var count = 0
  for player in 0..player_count {
    if tallies[player].played() > 0 { count += 1 }
  }

  count
}

// The rest of this file says what those figures mean, in terms of the history itself.

pub spec fn Matchup.is_from(self, history: [Rated]) -> Bool {
  @total.results() == results_of(history, @us, @them)
    and @our_players == players_of(history, @us, @them)
    and @their_players == players_of(history, @them, @us)
    and is_seat(@as_us, history, @us, @them)
    and every player: Player {
      @rest(player) == results_of(others(history, player), @us, @them)
    }
}

pub spec fn Matchup.rest(self, player: Player) -> Results { @without[player].results() }

// The matches that `player` wasn't in.
pub spec fn others(history: [Rated], player: Player) -> [Rated] {
  history.filter(it => not it.bout.has(player))
}

// How many different people played `us` against `them`.
pub spec fn players_of(history: [Rated], us: Character, them: Character) -> Int {
  range_list(0, player_count)
    .count(player => history.count(it => it.bout.fields(player, us, them)) > 0)
}

spec fn players_in(tallies: PlayerTallies) -> Int {
  range_list(0, player_count).count(player => tallies[player].wins + tallies[player].losses > 0)
}

// Whether each tally has just the matches in which its player played `us` against `them`.
spec fn is_seat(tallies: PlayerTallies, history: [Rated], us: Character, them: Character) -> Bool {
  every player: Player {
    tallies[player].wins + tallies[player].losses
      == history.count(it => it.bout.fields(player, us, them))
  }
}

// Whether a player's two tallies are just what the history loses without them.
spec fn is_share(
  as_us: Tally,
  as_them: Tally,
  history: [Rated],
  player: Player,
  us: Character,
  them: Character,
) -> Bool {
  rest = others(history, player)
  as_us.wins + as_them.wins + rest.count(it => it.bout.is_win(us, them))
      == history.count(it => it.bout.is_win(us, them))
    and as_us.losses + as_them.losses + rest.count(it => it.bout.is_win(them, us))
      == history.count(it => it.bout.is_win(them, us))
    and as_us.expected + as_them.expected + rest.sum(it => expected_wins(it, us, them))
      == history.sum(it => expected_wins(it, us, them))
}

proof fn counts_players(tallies: PlayerTallies, history: [Rated], us: Character, them: Character) {
  claim if is_seat(tallies, history, us, them) {
    players_in(tallies) == players_of(history, us, them)
  }
}
