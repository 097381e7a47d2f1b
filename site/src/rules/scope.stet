// Which matches the page is looking at.
import ./arena { Player, Stage, Update }
import ./ratings { Rated, whole }

pub table Band | label: Str | ratings: Str {
  rookie       | "Rookie"   | "under 1400"
  regular      | "Regular"  | "1400 to 1599"
  elite        | "Elite"    | "1600 and up"
}

// A match has one band, set by the average of the ratings that its players walked in with. Going by
// either player alone would put one side's win in a different band from the other's loss.
pub fn band_of(rated: Rated) -> Band {
  average = (rated.winner_rating + rated.loser_rating) / (2 * whole)
  if average < 1400 { :rookie } else if average < 1600 { :regular } else { :elite }
}

// A part that's none doesn't narrow anything.
pub data Scope {
  update: Update? = none,
  stage: Stage? = none,
  band: Band? = none,
  benched: Player? = none,
}

pub fn Scope.includes(self, rated: Rated) -> Bool {
  if @update is some(update) and rated.bout.update != update { return false }
  if @stage is some(stage) and rated.bout.stage != stage { return false }
  if @band is some(band) and band_of(rated) != band { return false }
  if @benched is some(player) and rated.bout.has(player) { return false }
  true
}

// The matches were rated before they're narrowed, so no filter can change a prediction.
pub fn Scope.select(self, history: [Rated]) -> List<Rated> {
  history.filter(rated => @includes(rated))
}
