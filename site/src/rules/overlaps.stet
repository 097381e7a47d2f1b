// Whether a circle's counters can all hold at once.
import ./arena { Character }
import ./circles { arrows }
import ./homes { Home }
import ./scope { Scope }

pub type Overlap =
  | no_homes
  | shared(Scope)      // Just these matches are in all of the homes.
  | clash(Home, Home)  // No match can be in both.

// Of several clashes, it names the first in the order of `homes`.
pub fn overlap_of(circle: [Character], homes: [Home]) -> Overlap {
  counters = arrows(circle)
  own = homes.filter(home => counters.has((home.us, home.them)))
  if own.is_empty() { return :no_homes }
  for home in own {
    if own.first_where(it => it.part.within(home.scope(none)) is none) is some(other) {
      return :clash(home, other)
    }
  }

  var shared = Scope {}
  for home in own {
    shared = home.part.within(shared) else panic("parts that overlap in pairs all overlap")
  }

  :shared(shared)
}

// Circles that never hold at once go after the others, and the order is otherwise kept.
pub fn possible_first(circles: [List<Character>], homes: [Home]) -> List<List<Character>> {
  circles.sorted_by(circle => overlap_of(circle, homes) is :clash(_, _))
}
