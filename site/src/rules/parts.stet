// The parts of a season in which a counter can have its home.
import ./arena { Stage, Update }
import ./ratings { Rated }
import ./scope { Band, Run, Scope, is_in_band, is_in_view }

pub type Part = run(Run) | stage(Stage) | band(Band)

pub const all_parts: List<Part> = runs().map(run => Part.run(run))
  + Stage.all.map(stage => Part.stage(stage))
  + Band.all.map(band => Part.band(band))

fn runs() -> List<Run> {
  Update.all.flat_map(first => Update.all[Int(first)..].map(last => Run { first, last }))
}

pub fn Part.label(self) -> Text {
  match self {
    :run(run) => run.label()
    :stage(stage) => stage.label
    :band(band) => band.label
  }
}

// Parts are listed, and ties between them are settled, in this order.
pub fn Part.place(self) -> (Int, Int, Int) {
  match self {
    :run(run) => (0, Int(run.first), Int(run.last))
    :stage(stage) => (1, Int(stage), 0)
    :band(band) => (2, Int(band), 0)
  }
}

// What choosing this part gives. It replaces one filter, and keeps the others and the bench.
pub fn Part.chosen_in(self, scope: Scope) -> Scope {
  spec widened = match self {
    :run(_) => Scope { ..scope, run: none }
    :stage(_) => Scope { ..scope, stage: none }
    :band(_) => Scope { ..scope, band: none }
  }

  claim every rated: Rated {
    is_in_view(rated, result) == (is_in_part(rated, self) and is_in_view(rated, widened))
  }

  match self {
    :run(run) => Scope { ..scope, run }
    :stage(stage) => Scope { ..scope, stage }
    :band(band) => Scope { ..scope, band }
  }
}

// What the filters let through of this part, or none if they shut out all of it.
pub fn Part.within(self, scope: Scope) -> Scope? {
  claim every rated: Rated {
    (is_in_part(rated, self) and is_in_view(rated, scope))
      == (result is some(left) and is_in_view(rated, left))
  }

  // Only a filter of its own kind shuts a part out, and a run needs just one update in common.
  claim (result is none) == match self {
    :run(run) => scope.run is some(chosen)
      and (Int(chosen.last) < Int(run.first) or Int(run.last) < Int(chosen.first))
    :stage(stage) => scope.stage is not none and scope.stage != stage
    :band(band) => scope.band is not none and scope.band != band
  }

  match self {
    :run(run) => Scope { ..scope, run: try run.overlap(scope.run else run) }
    :stage(stage) => if (scope.stage else stage) == stage { @chosen_in(scope) } else { none }
    :band(band) => if (scope.band else band) == band { @chosen_in(scope) } else { none }
  }
}

pub spec fn is_in_part(rated: Rated, part: Part) -> Bool {
  match part {
    :run(run) => Int(run.first) <= Int(rated.bout.update) <= Int(run.last)
    :stage(stage) => rated.bout.stage == stage
    :band(band) => is_in_band(rated, band)
  }
}

pub spec fn comes_before(part: Part, other: Part) -> Bool {
  match (part, other) {
    (:run(a), :run(b)) =>
      Int(a.first) < Int(b.first) or (a.first == b.first and Int(a.last) < Int(b.last))
    (:stage(a), :stage(b)) => Int(a) < Int(b)
    (:band(a), :band(b)) => Int(a) < Int(b)
    (:run(_), _) | (:stage(_), :band(_)) => true
    else => false
  }
}

pub proof fn no_part_is_missed(part: Part) { claim all_parts.has(part) }

expect all_parts.size == 10 + 4 + 3 and all_parts == all_parts.sorted_by(part => part.place())
