// Which matches the page is looking at.
import ./arena { Player, Stage, Update }
import ./matchup { others }
import ./ratings { Rated, whole }

pub table Band | label: Str | ratings: Str {
  rookie       | "Rookie"   | "under 1400"
  regular      | "Regular"  | "1400 to 1599"
  elite        | "Elite"    | "1600 and up"
}

// A match has one band, set by the average of the ratings that its players walked in with. Going by
// either player alone would put one side's win in a different band from the other's loss.
pub fn band_of(rated: Rated) -> Band {
  claim every band: Band { (result == band) == is_in_band(rated, band) }

  average = (rated.winner_rating + rated.loser_rating) / (2 * whole)
  if average < 1400 { :rookie } else if average < 1600 { :regular } else { :elite }
}

// One or more consecutive updates.
pub data Run { first: Update, last: Update } where Int(first) <= Int(last)

pub fn Run.only(update: Update) -> Run { Run { first: update, last: update } }

pub fn Run.label(self) -> Text {
  if @first == @last { @first.label } else { "{@first.label} to {@last.label}" }
}

pub fn Run.has(self, update: Update) -> Bool { Int(@first) <= Int(update) <= Int(@last) }

// The updates that are in both runs.
pub fn Run.overlap(self, other: Run) -> Run? {
  first = if Int(@first) < Int(other.first) { other.first } else { @first }
  last = if Int(@last) > Int(other.last) { other.last } else { @last }
  if Int(first) <= Int(last) { Run { first, last } } else { none }
}

// A filter that's none doesn't narrow anything.
pub data Scope {
  run: Run? = none,
  stage: Stage? = none,
  band: Band? = none,
  benched: Player? = none,
}

// Whether any update, stage or band is chosen. The bench isn't a filter.
pub fn Scope.has_filter(self) -> Bool { self != Scope { benched: @benched } }

pub fn Scope.includes(self, rated: Rated) -> Bool {
  claim result == is_in_view(rated, self)

  if @run is some(run) and not run.has(rated.bout.update) { return false }
  if @stage is some(stage) and rated.bout.stage != stage { return false }
  if @band is some(band) and band_of(rated) != band { return false }
  if @benched is some(player) and rated.bout.has(player) { return false }
  true
}

// The matches were rated before they're narrowed, so no filter can change a prediction.
pub fn Scope.select(self, history: [Rated]) -> List<Rated> {
  claim result == history.filter(rated => is_in_view(rated, self))

  // No match is made up or rated again, and none of the benched player's gets through.
  claim every rated in result { history.has(rated) }
  claim every rated in result {
    @benched != rated.bout.winner.player and @benched != rated.bout.loser.player
  }

  history.filter(rated => @includes(rated))
}

pub spec fn is_in_band(rated: Rated, band: Band) -> Bool {
  both = rated.winner_rating + rated.loser_rating
  match band {
    :rookie => both < 2 * 1_400_000
    :regular => 2 * 1_400_000 <= both < 2 * 1_600_000
    :elite => 2 * 1_600_000 <= both
  }
}

pub spec fn is_in_view(rated: Rated, scope: Scope) -> Bool {
  (if scope.run is some(run) { Int(run.first) <= Int(rated.bout.update) <= Int(run.last) })
    and (scope.stage is none or scope.stage == rated.bout.stage)
    and (if scope.band is some(band) { is_in_band(rated, band) })
    and scope.benched != rated.bout.winner.player
    and scope.benched != rated.bout.loser.player
}

// Benching a player leaves just the matches that the page's figures "without" them are about.
pub proof fn bench_leaves_the_others(history: [Rated], scope: Scope, player: Player) {
  require scope.benched is none
  claim Scope { ..scope, benched: player }.select(history) == others(scope.select(history), player)

  narrows_in_turn(history, scope, Scope { ..scope, benched: player }, player)
}

proof fn narrows_in_turn(history: [Rated], wide: Scope, narrow: Scope, player: Player) {
  require every rated in history {
    is_in_view(rated, narrow) == (is_in_view(rated, wide) and not rated.bout.has(player))
  }

  claim history.filter(rated => is_in_view(rated, narrow))
    == others(history.filter(rated => is_in_view(rated, wide)), player)

  if history.size > 0 {
    narrows_in_turn(history[..history.size - 1], wide, narrow, player)
  }
}
