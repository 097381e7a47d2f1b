// How homes are put into words.
import ../rules/arena { Player, Stage, handle }
import ../rules/homes { Home }
import ../rules/scope { Scope }

// As in "in 2.0 to 2.1 on the Spire".
pub fn whereabouts(scope: Scope) -> Text {
  var words = List<Text>()
  if scope.run is some(run) { words.push("in {run.label()}") }
  if scope.stage is some(stage) { words.push("{preposition(stage)} the {stage.label}") }
  if scope.band is some(band) { words.push("in {band.label} matches") }
  words.join(" ")
}

pub fn only_at(home: Home) -> Text { "only {whereabouts(home.scope(none))}" }

table preposition(stage: Stage) -> Str {
  :dojo or :foundry => "in"
  :harbor           => "at"
  :spire            => "on"
}

pub fn goes_by(benched: Player?) -> Text {
  less = if benched is some(player) { " without {handle(player)}" } else { "" }
  "This goes by the whole season{less}, whatever the filters."
}
