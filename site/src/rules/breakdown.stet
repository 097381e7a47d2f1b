// One pairing in each single update, stage and band.
import ./arena { Character }
import ./meetings { meetings }
import ./parts { Part, all_parts }
import ./ratings { Rated }
import ./scope { Scope }
import ./tally { Tally }
import ./verdict { Ruling }

// What choosing `part` would give. If it's a real counter, that's for `countering`.
pub data Bar { key part: Part, total: Tally, countering: Character? }

const single_parts: List<Part> = all_parts.filter(part => match part {
  :run(run) => run.first == run.last
  :stage(_) | :band(_) => true
})

// Each bar is from the side of `us`, and keeps the other filters and the bench.
pub fn break_down(history: [Rated], scope: Scope, us: Character, them: Character) -> List<Bar> {
  met = meetings(history, us, them)
  single_parts.map(part => bar_for(part, part.chosen_in(scope).select(met), us, them))
}

fn bar_for(part: Part, chosen: [Rated], us: Character, them: Character) -> Bar {
  (ours, theirs) = (Ruling(chosen, us, them), Ruling(chosen, them, us))
  countering: Character? =
    if ours.verdict == :counter { us } else if theirs.verdict == :counter { them } else { none }
  Bar { part, total: ours.matchup.total, countering }
}
