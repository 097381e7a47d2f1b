// Finds when and where a counter holds, if that's in only one part of the season.
import ./arena { Character, Player }
import ./grid { Grid, pairings }
import ./lead { luck_bar, min_bouts, min_edge }
import ./meetings { between, meetings, meetings_suffice }
import ./parts { Part, all_parts, comes_before, is_in_part, no_part_is_missed }
import ./ratings { Rated }
import ./scope { Scope, is_in_view }
import ./tally { Results, Tally, results_of, tally }
import ./verdict { Ruling, is_counter_in }

// `us` counters `them` in `part`, and not in the rest of their matches.
pub data Home { us: Character, them: Character, part: Part, inside: Tally, outside: Tally }

// The filters for just this home.
pub fn Home.scope(self, benched: Player?) -> Scope { @part.chosen_in(Scope { benched }) }

// Whether the filters choose just this home and nothing else, whoever is on the bench.
pub fn Home.is_chosen(self, scope: Scope) -> Bool { scope == @scope(scope.benched) }

// No filter is passed in, so none can change a home.
pub fn find_homes(history: [Rated], benched: Player?) -> List<Home> {
  claim every home in result { is_home(home, history, benched) }

  // A side has a home whenever some part can be one, and it never has two.
  claim every us: Character {
    every them: Character {
      result.count(home => home.us == us and home.them == them)
        == Int(has_home(history, benched, us, them))
    }
  }

  claim every i in 1..result.size { not comes_before(result[i].part, result[i - 1].part) }

  pairs = pairings()
  var found = List<Home>()
  for at, (us, them) in pairs {
    invariant every pair: (Character, Character) {
      found.count(home => home.us == pair.0 and home.them == pair.1)
        == if has_home(history, benched, pair.0, pair.1) {
          pairs[..at].count(it => it == pair)
        } else {
          0
        }
    }

    if find_home(history, benched, us, them) is some(home) { found.push(home) }
  }

  found.sorted_by(home => home.part.place())
}

pub fn home_of(homes: [Home], us: Character, them: Character) -> Home? {
  claim match result {
    some(home) => homes.has(home) and home.us == us and home.them == them
    none => every home in homes { home.us != us or home.them != them }
  }

  homes.first_where(home => home.us == us and home.them == them)
}

fn find_home(history: [Rated], benched: Player?, us: Character, them: Character) -> Home? {
  claim (result is not none) == has_home(history, benched, us, them)
  claim if result is some(home) {
    home.us == us and home.them == them and is_home(home, history, benched)
  }

  met = meetings(history, us, them)
  total = tally(Scope { benched }.select(met), us, them)
  var best: Home? = none
  for at, part in all_parts {
    invariant if best is some(home) {
      home.us == us
        and home.them == them
        and has_figures(home, history, benched)
        and can_be_home(history, benched, us, them, home.part)
    }

    invariant every other in all_parts[..at] {
      if can_be_home(history, benched, us, them, other) {
        best is some(home) and beats(home, other, history, benched)
      }
    }

    proof judged_by_meetings(history, benched, us, them, part)
    home = try_part(met, benched, total, us, them, part) else continue
    if best is some(other) and other.rank() <= home.rank() { continue }
    best = home
  }

  prove every part: Part { all_parts.has(part) } by { no_part_is_missed(part) }
  best
}

// `total` is the pairing's in the whole season, less the bench.
fn try_part(
  met: [Rated],
  benched: Player?,
  total: Tally,
  us: Character,
  them: Character,
  part: Part,
) -> Home? {
  proved require total.results() == results_of(whole_season(met, benched), us, them)
  claim (result is not none) == can_be_home(met, benched, us, them, part)
  claim if result is some(home) {
    home.us == us and home.them == them and home.part == part and has_figures(home, met, benched)
  }

  chosen = part.chosen_in(Scope { benched }).select(met)
  proof chooses_the_inside(met, benched, part)
  proof sides_add_up(met, benched, us, them, part)
  inside = tally(chosen, us, them)
  home = Home { us, them, part, inside, outside: total.minus(inside) }
  if home.stands_out() and Ruling(chosen, us, them).verdict == :counter { home } else { none }
}

// The bar for the gap is 125 × √(1/m + 1/n). Both are squared here, and multiplied by m × n, so
// that no rounding decides it.
fn Home.stands_out(self) -> Bool {
  claim result == is_set_apart(@inside.results(), @outside.results())

  @outside.played() >= min_bouts
    and @outside.edge(:adjusted) < min_edge
    and @contrast() >= luck_bar * luck_bar * (@inside.played() + @outside.played())
}

fn Home.contrast(self) -> Int {
  claim result == contrast_of(@inside.results(), @outside.results())

  gap = @inside.edge(:adjusted) - @outside.edge(:adjusted)
  gap * gap * @inside.played() * @outside.played()
}

// The lowest is the home.
fn Home.rank(self) -> (Int, (Int, Int, Int)) { (-@contrast(), @part.place()) }

// The spec functions below are README.md's rule 9, counted in the history itself.

spec fn is_counted(rated: Rated, benched: Player?) -> Bool {
  benched != rated.bout.winner.player and benched != rated.bout.loser.player
}

spec fn whole_season(history: [Rated], benched: Player?) -> [Rated] {
  history.filter(rated => is_counted(rated, benched))
}

spec fn inside_of(history: [Rated], benched: Player?, part: Part) -> [Rated] {
  history.filter(rated => is_counted(rated, benched) and is_in_part(rated, part))
}

spec fn outside_of(history: [Rated], benched: Player?, part: Part) -> [Rated] {
  history.filter(rated => is_counted(rated, benched) and not is_in_part(rated, part))
}

// The square of the gap's multiple of its bar, times 1250² × (m + n). All the parts of a pairing
// have the same m + n, so this puts them in the order of their multiples.
spec fn contrast_of(inside: Results, outside: Results) -> Int {
  gap = inside.edge(:adjusted) - outside.edge(:adjusted)
  gap * gap * inside.played() * outside.played()
}

spec fn is_set_apart(inside: Results, outside: Results) -> Bool {
  outside.played() >= 40
    and outside.edge(:adjusted) < 50
    and contrast_of(inside, outside) >= 1250 * 1250 * (inside.played() + outside.played())
}

spec fn can_be_home(
  history: [Rated],
  benched: Player?,
  us: Character,
  them: Character,
  part: Part,
) -> Bool {
  opaque

  (inside, outside) = (inside_of(history, benched, part), outside_of(history, benched, part))
  is_counter_in(inside, us, them)
    and is_set_apart(results_of(inside, us, them), results_of(outside, us, them))
}

spec fn has_home(history: [Rated], benched: Player?, us: Character, them: Character) -> Bool {
  any part: Part { can_be_home(history, benched, us, them, part) }
}

spec fn has_figures(home: Home, history: [Rated], benched: Player?) -> Bool {
  home.inside.results() == results_of(inside_of(history, benched, home.part), home.us, home.them)
    and home.outside.results()
      == results_of(outside_of(history, benched, home.part), home.us, home.them)
}

spec fn beats(home: Home, other: Part, history: [Rated], benched: Player?) -> Bool {
  ours = contrast_of(home.inside.results(), home.outside.results())
  theirs = contrast_of(
    results_of(inside_of(history, benched, other), home.us, home.them),
    results_of(outside_of(history, benched, other), home.us, home.them),
  )
  ours > theirs or (ours == theirs and not comes_before(other, home.part))
}

spec fn is_home(home: Home, history: [Rated], benched: Player?) -> Bool {
  opaque

  has_figures(home, history, benched)
    and can_be_home(history, benched, home.us, home.them, home.part)
    and every other: Part {
      if can_be_home(history, benched, home.us, home.them, other) {
        beats(home, other, history, benched)
      }
    }
}

// Choosing a home always shows a real counter, with exactly the edge and matches given for it.
pub proof fn choosing_shows_the_counter(history: [Rated], benched: Player?, home: Home) {
  require find_homes(history, benched).has(home)

  spec shown = Grid(home.scope(benched).select(history)).leading_side(home.us, home.them)
  claim shown.verdict == :counter
  claim shown.matchup.us == home.us and shown.matchup.them == home.them
  claim shown.matchup.total == home.inside

  prove can_be_home(history, benched, home.us, home.them, home.part)
    and has_figures(home, history, benched)
  chooses_the_inside(history, benched, home.part)
  opens_as_counter(home.scope(benched).select(history), home.us, home.them)
}

// The chosen matches' figures are only given as a home's when they are its own.
pub proof fn chosen_home_has_the_cells_figures(history: [Rated], scope: Scope, home: Home) {
  require find_homes(history, scope.benched).has(home), home.is_chosen(scope)
  claim Grid(scope.select(history)).results(home.us, home.them) == home.inside.results()

  prove is_home(home, history, scope.benched)
  prove has_figures(home, history, scope.benched)

  chooses_the_inside(history, scope.benched, home.part)
}

proof fn opens_as_counter(chosen: [Rated], us: Character, them: Character) {
  require is_counter_in(chosen, us, them)

  spec shown = Grid(chosen).leading_side(us, them)
  claim shown.verdict == :counter and shown.matchup.us == us and shown.matchup.them == them
  claim shown.matchup.total.results() == results_of(chosen, us, them)
}

// A home's matches and those outside it are all of the pairing's, each once.
pub proof fn no_match_is_lost(history: [Rated], benched: Player?, home: Home) {
  require find_homes(history, benched).has(home)
  claim home.inside.results().plus(home.outside.results())
    == Grid(Scope { benched }.select(history)).results(home.us, home.them)

  prove is_home(home, history, benched)
  prove has_figures(home, history, benched)
  prove identical(Scope { benched }.select(history), whole_season(history, benched))

  sides_add_up(history, benched, home.us, home.them, home.part)
}

proof fn chooses_the_inside(history: [Rated], benched: Player?, part: Part) {
  claim identical(
    history.filter(rated => is_in_view(rated, part.chosen_in(Scope { benched }))),
    inside_of(history, benched, part),
  )
}

proof fn sides_add_up(
  history: [Rated],
  benched: Player?,
  us: Character,
  them: Character,
  part: Part,
) {
  claim results_of(inside_of(history, benched, part), us, them)
      .plus(results_of(outside_of(history, benched, part), us, them))
    == results_of(whole_season(history, benched), us, them)

  if history.size > 0 {
    sides_add_up(history[..history.size - 1], benched, us, them, part)
  }
}

proof fn judged_by_meetings(
  history: [Rated],
  benched: Player?,
  us: Character,
  them: Character,
  part: Part,
) {
  spec met = between(history, us, them)
  claim can_be_home(met, benched, us, them, part) == can_be_home(history, benched, us, them, part)
  claim results_of(inside_of(met, benched, part), us, them)
    == results_of(inside_of(history, benched, part), us, them)
  claim results_of(outside_of(met, benched, part), us, them)
    == results_of(outside_of(history, benched, part), us, them)

  meetings_suffice(
    history,
    rated => is_counted(rated, benched) and is_in_part(rated, part),
    us,
    them,
  )
  meetings_suffice(
    history,
    rated => is_counted(rated, benched) and not is_in_part(rated, part),
    us,
    them,
  )
}
