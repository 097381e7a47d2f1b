// What to pick against a character.
import ./arena { Character }
import ./grid { Grid }

// The edge has skill removed.
pub data CounterPick { character: Character, edge: Int, played: Int }

// Only a real counter is named, since the largest edge may come from one match or one player.
pub fn counter_pick(grid: Grid, subject: Character) -> CounterPick? {
  Character.all
    .filter(character => grid.is_counter(character, subject))
    .map(character => {
      total = grid.total(character, subject)
      CounterPick { character, edge: total.edge(:adjusted), played: total.played() }
    })
    .max_by(pick => (pick.edge, pick.played, -Int(pick.character)))
}
