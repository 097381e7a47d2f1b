// Small histories for the rules' tests.
import ./arena { Bout, Character, Player, Side }
import ./ratings { Rated, rate }

pub fn beat(winner: Player, with_character: Character, loser: Player, against: Character) -> Bout {
  Bout {
    winner: Side { player: winner, character: with_character },
    loser: Side { player: loser, character: against },
    update: :launch,
    stage: :dojo,
  }
}

// A match between equals, each of whom had an even chance.
pub fn even(bout: Bout) -> Rated { rate([bout])[0] }

// Matches between equals in which one player won `wins` times with `us`, and lost `losses` times.
pub fn series(
  player: Player,
  us: Character,
  rival: Player,
  them: Character,
  wins: Size,
  losses: Size,
) -> List<Rated> {
  List.filled(wins, even(beat(player, us, rival, them)))
    + List.filled(losses, even(beat(rival, them, player, us)))
}

// The same series between each of several pairs: 0 and 24, 1 and 25, and so on.
pub fn crowd(pairs: Int, us: Character, them: Character, wins: Size, losses: Size) -> List<Rated> {
  var history = List<Rated>()
  for player in 0..pairs {
    history += series(player, us, player + 24, them, wins, losses)
  }

  history
}

// A crowd in which each player of `us` has beaten their rival six times before, so that the ratings
// give them a chance of 0.769.
pub fn favored_crowd(
  pairs: Int,
  us: Character,
  them: Character,
  wins: Size,
  losses: Size,
) -> List<Rated> {
  crowd(pairs, us, them, wins, losses).map(rated => {
    player = min(rated.bout.winner.player, rated.bout.loser.player)
    rate([beat(player, us, player + 24, us)].repeat(6) + [rated.bout])[6]
  })
}

expect favored_crowd(1, :vex, :gale, 1, 1).map(it => it.winner_chance) == [769, 231]
