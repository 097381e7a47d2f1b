// A slow, plain version of the analysis, for the page's tests to compare with. It takes the
// season's results, and shares no code with the rules.
import ./rules/arena { Character, Stage, Update }
import ./season/season { play_season }

// One player's view of one match. `chance` is in thousandths.
pub data Seat {
  player: Int,
  rival: Int,
  us: Character,
  them: Character,
  won: Bool,
  chance: Int,
  average_rating: Int,
  rating_after: Int,
  update: Update,
  stage: Stage,
}

pub fn seats(season: Int = 1) -> List<Seat> {
  var ratings = List.filled(48, 1_500_000), played = List.filled(48, 0), found = List<Seat>()
  for bout in play_season(season) {
    before = copy ratings
    for (side, other, won) in [(bout.winner, bout.loser, true), (bout.loser, bout.winner, false)] {
      (player, rival) = (side.player, other.player)
      odds_against = F64(10).pow(F64(before[rival] - before[player]) / 400_000.0)
      chance = (1000.0 / (1.0 + odds_against)).round().to_int_clamped(1, 999)
      average_rating = (before[player] + before[rival]) / 2000
      ratings[player] += (if played[player] < 30 { 48 } else { 12 }) * (1000 * Int(won) - chance)
      played[player] += 1
      found.push(Seat {
        player,
        rival,
        us: side.character,
        them: other.character,
        won,
        chance,
        average_rating,
        rating_after: (ratings[player] + 500) / 1000,
        update: bout.update,
        stage: bout.stage,
      })
    }
  }

  found
}

// How many tenths of a percent the average of these thousandths is above 50%.
fn above_half(values: [Int]) -> F64 { (F64(values.sum(it => it - 500)) / F64(values.size)).round() }

pub fn win_rate(rows: [Seat]) -> Text {
  "{(50.0 + above_half(rows.map(it => 1000 * Int(it.won))) / 10.0).to_fixed(1)}%"
}

pub fn edge(rows: [Seat]) -> Text {
  tenths = above_half(rows.map(it => 1000 * Int(it.won))) - above_half(rows.map(it => it.chance))
  sign = if tenths > 0.0 { "+" } else if tenths < 0.0 { "−" } else { "" }
  "{sign}{(tenths.abs() / 10.0).to_fixed(1)}"
}

pub fn predicted_rate(rows: [Seat]) -> Text {
  "{(50.0 + above_half(rows.map(it => it.chance)) / 10.0).to_fixed(1)}%"
}

pub fn pairing(rows: [Seat], us: Character, them: Character) -> List<Seat> {
  rows.filter(it => it.us == us and it.them == them)
}

pub fn without(rows: [Seat], player: Int) -> List<Seat> {
  rows.filter(it => it.player != player and it.rival != player)
}

// The grid's 64 figures, row by row.
pub fn cells(rows: [Seat], figure: fn([Seat]) -> Text) -> List<Text> {
  Character.all.flat_map(us => Character.all.map(them => {
    found = pairing(rows, us, them)
    if found.is_empty() { "–" } else { figure(found) }
  }))
}
