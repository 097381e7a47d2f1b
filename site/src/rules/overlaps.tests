import ./arena { Stage, Update }
import ./parts { Part, all_parts }
import ./scope { Band, Run }
import ./tally { Tally }

const triangle: List<Character> = [:brakka, :vex, :thorn]

fn home(pair: (Character, Character), part: Part) -> Home {
  Home { us: pair.0, them: pair.1, part, inside: Tally {}, outside: Tally {} }
}

// The mixes of an update, a stage and a band that a scope takes in.
fn mixes(scope: Scope) -> List<(Update, Stage, Band)> {
  Update.all
    .flat_map(update => Stage.all.flat_map(stage => Band.all.map(band => (update, stage, band))))
    .filter(
      ((update, stage, band)) => scope.run?.has(update) != false
        and (scope.stage else stage) == stage
        and (scope.band else band) == band
    )
}

test "any three homes share just what's in all of them, or else two of them clash" {
  pairs = arrows(triangle)
  for first in all_parts {
    for second in all_parts {
      for third in all_parts {
        homes = [home(pairs[0], first), home(pairs[1], second), home(pairs[2], third)]
        covered = homes.map(it => mixes(it.scope(none)))
        common = covered[0].filter(it => covered[1].has(it) and covered[2].has(it))
        match overlap_of(triangle, homes) {
          :no_homes => panic("there are three")
          :shared(scope) => expect mixes(scope) == common and not common.is_empty()
          :clash(one, other) => {
            others = mixes(other.scope(none))
            expect homes.has(one) and homes.has(other)
            expect not mixes(one.scope(none)).any(it => others.has(it))
          }
        }
      }
    }
  }
}

test "a home for the other side of one of its arrows isn't the circle's" {
  expect overlap_of(triangle, [home((:vex, :brakka), :stage(:dojo))]) == :no_homes
}

test "a circle that never holds at once goes after a longer one" {
  square: List<Character> = [:brakka, :vex, :gale, :mochi]
  homes = [
    home((:brakka, :vex), :run(Run.only(:launch))),
    home((:vex, :thorn), :run(Run.only(:hotfix))),
  ]
  expect possible_first([triangle, square], homes) == [square, triangle]
}

test "a circle of any length has an overlap or a clash" (parts: List<Part>) {
  pairs = arrows(Character.all)
  homes = List.filled_by(min(parts.size, pairs.size), i => home(pairs[i], parts[i]))
  common = mixes(Scope {}).filter(mix => homes.all(it => mixes(it.scope(none)).has(mix)))
  expect (overlap_of(Character.all, homes) is :clash(_, _)) == common.is_empty()
}
