// Whether a circle's counters can all hold at once.
import ./arena { Character }
import ./circles { arrows }
import ./homes { Home }
import ./parts { is_in_part }
import ./ratings { Rated }
import ./scope { Scope, is_in_view }

pub type Overlap =
  | no_homes
  | shared(Scope)      // Just these matches are in all of the homes.
  | clash(Home, Home)  // No match can be in both.

// Of several clashes, it names the first in the order of `homes`.
pub fn overlap_of(circle: [Character], homes: [Home]) -> Overlap {
  claim match result {
    :no_homes => every home in homes { not is_on(circle, home) }
    :shared(scope) => (any home in homes { is_on(circle, home) }) and every rated: Rated {
      is_in_view(rated, scope) == every home in homes {
        if is_on(circle, home) { is_in_part(rated, home.part) }
      }
    }
    :clash(one, other) => homes.has(one)
      and homes.has(other)
      and is_on(circle, one)
      and is_on(circle, other)
      and every rated: Rated {
        not (is_in_part(rated, one.part) and is_in_part(rated, other.part))
      }
  }

  counters = arrows(circle)
  own = homes.filter(home => counters.has((home.us, home.them)))
  if own.is_empty() { return :no_homes }
  for home in own {
    if own.first_where(it => it.part.within(home.scope(none)) is none) is some(other) {
      return :clash(home, other)
    }
  }

  var shared = Scope {}
  for at, home in own {
    invariant every rated: Rated {
      is_in_view(rated, shared) == every earlier in own[..at] { is_in_part(rated, earlier.part) }
    }

    shared = home.part.within(shared) else panic("parts that overlap in pairs all overlap")
  }

  :shared(shared)
}

spec fn is_on(circle: [Character], home: Home) -> Bool { arrows(circle).has((home.us, home.them)) }

// Circles that never hold at once go after the others, and the order is otherwise kept.
pub fn possible_first(circles: [List<Character>], homes: [Home]) -> List<List<Character>> {
  claim is_permutation(result, circles)
  claim every i in 1..result.size {
    if overlap_of(result[i - 1], homes) is :clash(_, _) {
      overlap_of(result[i], homes) is :clash(_, _)
    }
  }

  circles.sorted_by(circle => overlap_of(circle, homes) is :clash(_, _))
}
