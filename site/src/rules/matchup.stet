// One character's results against another, and each player's part in them.
import ./arena { Character, Player, everyone, player_count }
import ./ratings { Rated }
import ./tally { Tally, expected_wins, tally }

// Every tally here is from the side of `us`. So `as_them[player].wins` counts the matches that
// `player` lost while playing `them`.
pub type Matchup {
  pub readonly us: Character,
  pub readonly them: Character,
  pub readonly total: Tally,
  pub readonly as_us: [Tally; player_count],
  pub readonly as_them: [Tally; player_count],
  pub readonly our_players: Int,
  pub readonly their_players: Int,
}

// What's left once a player's matches are taken out, whichever side they were on.
pub fn Matchup.without(self, player: Player) -> Tally {
  @total.minus(@as_us[player]).minus(@as_them[player])
}

// How many different people played `us` against `them`.
pub spec fn players_of(history: [Rated], us: Character, them: Character) -> Int {
  range_list(0, player_count)
    .count(player => history.count(it => it.bout.fields(player, us, them)) > 0)
}

fn count_players(parts: [Tally; player_count]) -> Int {
  claim result == range_list(0, player_count).count(player => parts[player].played() > 0)

  var count = 0
  for player in 0..player_count {
    if parts[player].played() > 0 { count += 1 }
  }

  count
}

// Whether a player's figures in a matchup are the ones that `history` gives.
pub spec fn Matchup.is_true_to(self, history: [Rated], player: Player) -> Bool {
  others = history.filter(it => not it.bout.has(player))
  rest = @without(player)
  @as_us[player].played() == history.count(it => it.bout.fields(player, @us, @them))
    and @as_them[player].played() == history.count(it => it.bout.fields(player, @them, @us))
    and rest.wins == others.count(it => it.bout.is_win(@us, @them))
    and rest.losses == others.count(it => it.bout.is_win(@them, @us))
    and rest.expected == others.sum(it => expected_wins(it, @us, @them))
}

pub fn Matchup.new(history: [Rated], us: Character, them: Character) -> Matchup {
  claim result.us == us and result.them == them
  claim result.total == tally(history, us, them)
  claim if us != them { result.our_players == players_of(history, us, them) }
  claim if us != them { result.their_players == players_of(history, them, us) }
  claim if us != them {
    every player: Player { result.is_true_to(history, player) }
  }

  var as_us = [Tally {}; player_count], as_them = [Tally {}; player_count]
  for at, rated in history {
    invariant if us != them {
      every player: Player {
        history[..at].sum(it => expected_wins(it, us, them))
            - as_us[player].expected
            - as_them[player].expected
          == history[..at]
            .filter(it => not it.bout.has(player))
            .sum(it => expected_wins(it, us, them))
      }
    }

    (winner, loser) = (rated.bout.winner.player, rated.bout.loser.player)
    if rated.bout.is_win(us, them) {
      as_us[winner].add_win(rated)
      as_them[loser].add_win(rated)
    } else if rated.bout.is_win(them, us) {
      as_us[loser].add_loss(rated)
      as_them[winner].add_loss(rated)
    }
  }

  Matchup {
    us,
    them,
    total: tally(history, us, them),
    as_us,
    as_them,
    our_players: count_players(as_us),
    their_players: count_players(as_them),
  }
}

// Everyone who played either side.
pub fn Matchup.players(self) -> List<Player> {
  everyone().filter(player => @as_us[player].played() + @as_them[player].played() > 0)
}
