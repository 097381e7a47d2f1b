// What to pick against a character.
import ./arena { Character }
import ./grid { Grid }
import ./ratings { Rated }
import ./tally { results_of }
import ./verdict { has_evidence }

// The edge has skill removed.
pub data CounterPick { character: Character, edge: Int, played: Int }

// Only a real counter is named, since the largest edge may come from one match or one player.
pub fn counter_pick(grid: Grid, subject: Character) -> CounterPick? {
  claim (result is none) == every other: Character { not grid.is_counter(other, subject) }
  claim if result is some(pick) {
    grid.is_counter(pick.character, subject) and every other: Character {
      if grid.is_counter(other, subject) { outranks(grid, subject, pick.character, other) }
    }
  }

  // Its edge and matches are exactly those of the pairing's cell.
  claim if result is some(pick) {
    pick.edge == grid.results(pick.character, subject).edge(:adjusted)
      and pick.played == grid.results(pick.character, subject).played()
  }

  // A character is never named against itself.
  claim if result is some(pick) { pick.character != subject }

  Character.all
    .filter(character => grid.is_counter(character, subject))
    .map(character => {
      total = grid.total(character, subject)
      CounterPick { character, edge: total.edge(:adjusted), played: total.played() }
    })
    .max_by(pick => (pick.edge, pick.played, -Int(pick.character)))
}

// This is the order in README.md's rule 12.
spec fn outranks(grid: Grid, subject: Character, picked: Character, other: Character) -> Bool {
  (ours, theirs) = (grid.results(picked, subject), grid.results(other, subject))
  if ours.edge(:adjusted) != theirs.edge(:adjusted) {
    return ours.edge(:adjusted) > theirs.edge(:adjusted)
  }

  if ours.played() != theirs.played() { return ours.played() > theirs.played() }
  Int(picked) <= Int(other)
}

// Nobody is told on air to pick a character on the strength of a few matches, or of one player's.
pub proof fn picks_have_evidence(chosen: [Rated], subject: Character) {
  claim if counter_pick(Grid(chosen), subject) is some(pick) {
    has_evidence(chosen, pick.character, subject)
      and pick.edge == results_of(chosen, pick.character, subject).edge(:adjusted)
      and pick.played == results_of(chosen, pick.character, subject).played()
  }
}

// The evidence that the line opens never contradicts it.
pub proof fn choosing_shows_the_pick(grid: Grid, subject: Character, pick: CounterPick) {
  require counter_pick(grid, subject) == pick

  spec shown = grid.leading_side(pick.character, subject)
  claim shown.verdict == :counter
  claim shown.matchup.us == pick.character and shown.matchup.them == subject
  claim shown.matchup.total.results() == grid.results(pick.character, subject)
}
