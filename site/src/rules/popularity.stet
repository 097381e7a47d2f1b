// How often each character is picked, and by whom.
import ./arena { Character, Player, Side, cast_size, everyone, player_count }
import ./ratings { Rated }

// Both seats of a match are picks, so a mirror match is two for its character.
pub type Picks { counts: [[Int; player_count]; cast_size] }

pub fn Picks.by(self, player: Player, character: Character) -> Int {
  @counts[Int(character)][player]
}

pub fn Picks.of(self, character: Character) -> Int { @counts[Int(character)].sum() }

pub fn Picks.new(history: [Rated]) -> Picks {
  claim every side: Side {
    result.by(side.player, side.character)
      == history.count(it => it.bout.winner == side) + history.count(it => it.bout.loser == side)
  }

  var counts = [[0; player_count]; cast_size]
  for rated in history {
    (winner, loser) = (rated.bout.winner, rated.bout.loser)
    counts[Int(winner.character)][winner.player] += 1
    counts[Int(loser.character)][loser.player] += 1
  }

  Picks { counts }
}

// The cast, most picked first.
pub fn Picks.ranking(self) -> List<Character> {
  claim is_permutation(result, Character.all)
  claim every i in 1..result.size { @of(result[i - 1]) >= @of(result[i]) }

  Character.all.sorted_by(character => -@of(character))
}

// Those who picked a character, keenest first.
pub fn Picks.fans(self, character: Character) -> List<Player> {
  claim every player: Player { result.has(player) == (@by(player, character) > 0) }
  claim every i in 1..result.size { @by(result[i - 1], character) >= @by(result[i], character) }

  everyone()
    .filter(player => @by(player, character) > 0)
    .sorted_by(player => -@by(player, character))
}

pub fn Picks.favorite(self, player: Player) -> Character? {
  claim (result is none) == every character: Character { @by(player, character) <= 0 }
  claim if result is some(favorite) {
    every character: Character { @by(player, character) <= @by(player, favorite) }
  }

  Character.all
    .filter(character => @by(player, character) > 0)
    .min_by(character => -@by(player, character))
}
