// Finds when and where a counter holds, if that's in only one part of the season.
import ./arena { Character, Player }
import ./grid { pairings }
import ./meetings { meetings }
import ./parts { Part, all_parts }
import ./ratings { Rated }
import ./scope { Scope }
import ./tally { Tally, tally }
import ./verdict { Ruling, min_bouts, min_edge }

// `us` counters `them` in `part`, and not in the rest of their matches.
pub data Home { us: Character, them: Character, part: Part, inside: Tally, outside: Tally }

// The filters for just this home.
pub fn Home.scope(self, benched: Player?) -> Scope { @part.chosen_in(Scope { benched }) }

// No filter is passed in, so none can change a home.
pub fn find_homes(history: [Rated], benched: Player?) -> List<Home> {
  season = Scope { benched }.select(history)
  pairings()
    .filter_map(((us, them)) => find_home(season, us, them))
    .sorted_by(home => home.part.place())
}

pub fn home_of(homes: [Home], us: Character, them: Character) -> Home? {
  homes.first_where(home => home.us == us and home.them == them)
}

fn find_home(season: [Rated], us: Character, them: Character) -> Home? {
  met = meetings(season, us, them)
  total = tally(met, us, them)
  all_parts
    .filter_map(part => try_part(met, total, us, them, part))
    .min_by(home => (-home.contrast(), home.part.place()))
}

fn try_part(met: [Rated], total: Tally, us: Character, them: Character, part: Part) -> Home? {
  chosen = part.select(met)
  inside = tally(chosen, us, them)
  home = Home { us, them, part, inside, outside: total.minus(inside) }
  if home.stands_out() and Ruling(chosen, us, them).verdict == :counter { home } else { none }
}

// The bar for the gap is 125 × √(1/m + 1/n). Both are squared here, and multiplied by m × n, so
// that no rounding decides it.
fn Home.stands_out(self) -> Bool {
  @outside.played() >= min_bouts
    and @outside.edge(:adjusted) < min_edge
    and @contrast() >= 1250 * 1250 * (@inside.played() + @outside.played())
}

// All the parts of a pairing have the same m + n, so this ranks them by their multiples of the bar.
fn Home.contrast(self) -> Int {
  gap = @inside.edge(:adjusted) - @outside.edge(:adjusted)
  gap * gap * @inside.played() * @outside.played()
}
