// One pairing in each single update, stage and band.
import ./arena { Character }
import ./meetings { between, meetings, meetings_suffice }
import ./parts { Part, all_parts }
import ./ratings { Rated }
import ./scope { Scope, is_in_view }
import ./tally { Tally, results_of }
import ./verdict { Ruling, is_counter_in }

// What choosing `part` would give. If it's a real counter, that's for `countering`.
pub data Bar { key part: Part, total: Tally, countering: Character? }

const single_parts: List<Part> = all_parts.filter(part => match part {
  :run(run) => run.first == run.last
  :stage(_) | :band(_) => true
})

// Each bar is from the side of `us`, and keeps the other filters and the bench.
pub fn break_down(history: [Rated], scope: Scope, us: Character, them: Character) -> List<Bar> {
  claim result.map(bar => bar.part) == single_parts
  claim every bar in result {
    describes(bar, viewed(history, bar.part.chosen_in(scope)), us, them)
  }

  met = meetings(history, us, them)
  prove every part: Part {
    agree(viewed(met, part.chosen_in(scope)), viewed(history, part.chosen_in(scope)), us, them)
  } by {
    charts_by_meetings(history, part.chosen_in(scope), us, them)
  }

  single_parts.map(part => bar_for(part, part.chosen_in(scope).select(met), us, them))
}

fn bar_for(part: Part, chosen: [Rated], us: Character, them: Character) -> Bar {
  claim result.part == part and describes(result, chosen, us, them)

  (ours, theirs) = (Ruling(chosen, us, them), Ruling(chosen, them, us))
  countering: Character? = if ours.verdict == :counter {
    us
  } else if theirs.verdict == :counter {
    them
  } else {
    none
  }

  Bar { part, total: ours.matchup.total, countering }
}

spec fn viewed(history: [Rated], scope: Scope) -> [Rated] {
  history.filter(rated => is_in_view(rated, scope))
}

spec fn describes(bar: Bar, chosen: [Rated], us: Character, them: Character) -> Bool {
  bar.total.results() == results_of(chosen, us, them)
    and (bar.countering == us) == is_counter_in(chosen, us, them)
    and (bar.countering == them) == is_counter_in(chosen, them, us)
    and (bar.countering is none or bar.countering == us or bar.countering == them)
}

spec fn agree(few: [Rated], all: [Rated], us: Character, them: Character) -> Bool {
  results_of(few, us, them) == results_of(all, us, them)
    and is_counter_in(few, us, them) == is_counter_in(all, us, them)
    and is_counter_in(few, them, us) == is_counter_in(all, them, us)
}

proof fn charts_by_meetings(history: [Rated], scope: Scope, us: Character, them: Character) {
  claim agree(viewed(between(history, us, them), scope), viewed(history, scope), us, them)

  prove identical(between(history, us, them), between(history, them, us))

  meetings_suffice(history, rated => is_in_view(rated, scope), us, them)
  meetings_suffice(history, rated => is_in_view(rated, scope), them, us)
}
