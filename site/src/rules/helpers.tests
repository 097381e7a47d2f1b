// Small histories for the rules' tests.
import ./arena { Bout, Character, Player, Side }

pub fn beat(winner: Player, with_character: Character, loser: Player, against: Character) -> Bout {
  Bout {
    winner: Side { player: winner, character: with_character },
    loser: Side { player: loser, character: against },
    update: :launch,
    stage: :dojo,
  }
}
