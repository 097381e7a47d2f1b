// A slow, plain version of the analysis, for the page's tests to compare with. It takes the
// season's results, and shares no code with the rules.
import ./rules/arena { Character, Stage, Update, handle }
import ./season/season { play_season }

pub type SkillBand = rookie | regular | elite

// One player's view of one match. `chance` is in thousandths.
pub data Seat {
  player: Int,
  rival: Int,
  us: Character,
  them: Character,
  won: Bool,
  chance: Int,
  band: SkillBand,
  rating_after: Int,
  update: Update,
  stage: Stage,
}

fn band_for(average_rating: Int) -> SkillBand {
  if average_rating < 1400 { :rookie } else if average_rating < 1600 { :regular } else { :elite }
}

pub fn seats(season: Int = 1) -> List<Seat> {
  var ratings = List.filled(48, 1_500_000), played = List.filled(48, 0), found = List<Seat>()
  for bout in play_season(season) {
    before = copy ratings
    for (side, other, won) in [(bout.winner, bout.loser, true), (bout.loser, bout.winner, false)] {
      (player, rival) = (side.player, other.player)
      odds_against = F64(10).pow(F64(before[rival] - before[player]) / 400_000.0)
      chance = (1000.0 / (1.0 + odds_against)).round().to_int_clamped(1, 999)
      average_rating = (before[player] + before[rival]) / 2000
      ratings[player] += (if played[player] < 30 { 48 } else { 12 }) * (1000 * Int(won) - chance)
      played[player] += 1
      found.push(Seat {
        player,
        rival,
        us: side.character,
        them: other.character,
        won,
        chance,
        band: band_for(average_rating),
        rating_after: (ratings[player] + 500) / 1000,
        update: bout.update,
        stage: bout.stage,
      })
    }
  }

  found
}

fn setting(address: Str, name: Str) -> Text? {
  (_, query) = address.cut('?')
  for pair in (try query).split('&') {
    if pair.strip_prefix("{name}=") is some(value) { return Text(value) }
  }

  none
}

fn number_in(address: Str, name: Str) -> Int? {
  (try setting(address, name)).to_int() else panic("{address} has a damaged {name}")
}

fn update_named(name: Str) -> Int {
  Int(Update.from_name(name) else panic("{name} is no update"))
}

// The whole season that an address names, less its benched player's matches.
pub fn season_at(address: Str) -> List<Seat> {
  rows = seats(season: number_in(address, "season") else 1)
  if number_in(address, "benched") is some(player) { without(rows, player) } else { rows }
}

// The matches that an address chooses. A test gives it and the page the same address.
pub fn seats_at(address: Str) -> List<Seat> {
  var rows = season_at(address)
  if setting(address, "update") is some(name) {
    (first, last) = (update_named(name), update_named(setting(address, "through") else name))
    rows.retain(it => first <= Int(it.update) <= last)
  }

  if setting(address, "stage") is some(name) { rows.retain(it => it.stage.name == name) }
  if setting(address, "band") is some(name) { rows.retain(it => it.band.name == name) }
  if rows.is_empty() { panic("{address} chooses no matches") }
  rows
}

// How many tenths of a percent the average of these thousandths is above 50%.
fn above_half(values: [Int]) -> F64 { (F64(values.sum(it => it - 500)) / F64(values.size)).round() }

pub fn win_rate(rows: [Seat]) -> Text {
  "{(50.0 + above_half(rows.map(it => 1000 * Int(it.won))) / 10.0).to_fixed(1)}%"
}

// A lead in tenths of a percent, over a coin toss or over the ratings.
fn lead(rows: [Seat], is_raw: Bool) -> F64 {
  predicted = if is_raw { 0.0 } else { above_half(rows.map(it => it.chance)) }
  above_half(rows.map(it => 1000 * Int(it.won))) - predicted
}

pub fn edge(rows: [Seat]) -> Text {
  tenths = lead(rows, false)
  sign = if tenths > 0.0 { "+" } else if tenths < 0.0 { "−" } else { "" }
  "{sign}{(tenths.abs() / 10.0).to_fixed(1)}"
}

pub fn predicted_rate(rows: [Seat]) -> Text {
  "{(50.0 + above_half(rows.map(it => it.chance)) / 10.0).to_fixed(1)}%"
}

pub fn pairing(rows: [Seat], us: Character, them: Character) -> List<Seat> {
  rows.filter(it => it.us == us and it.them == them)
}

pub fn without(rows: [Seat], player: Int) -> List<Seat> {
  rows.filter(it => it.player != player and it.rival != player)
}

// The grid's 64 figures, row by row.
pub fn cells(rows: [Seat], figure: fn([Seat]) -> Text) -> List<Text> {
  Character.all.flat_map(us => Character.all.map(them => {
    found = pairing(rows, us, them)
    if found.is_empty() { "–" } else { figure(found) }
  }))
}

// The rest of this file is README.md's rules 4 to 7, 9 and 12.

pub fn is_clear(rows: [Seat], is_raw: Bool) -> Bool {
  rows.size >= 40 and lead(rows, is_raw) >= max(50.0, 1250.0 / F64(rows.size).sqrt())
}

pub fn matches_of(rows: [Seat], player: Int) -> Int {
  rows.count(it => it.player == player or it.rival == player)
}

// The player whom a clear lead rests on, if it rests on anyone.
pub fn blamed(rows: [Seat], is_raw: Bool) -> Int? {
  if not is_clear(rows, is_raw) { return none }
  half = lead(rows, is_raw) / 2.0
  List
    .filled_by(48, player => player)
    .filter(player => {
      rest = without(rows, player)
      not is_clear(rest, is_raw) and (rest.size < 20 or lead(rest, is_raw) < half)
    })
    .max_by(player => (matches_of(rows, player), -player))
}

// The key player without whom there's no clear lead over the ratings.
pub fn doubted(rows: [Seat]) -> Int? {
  List
    .filled_by(48, player => player)
    .filter(player => F64(matches_of(rows, player)) >= F64(rows.size) / 3.0)
    .filter(player => not is_clear(without(rows, player), false))
    .max_by(player => (matches_of(rows, player), -player))
}

// What the page says of an unproven lead or deficit, and of the key player whom it names.
pub fn doubt_about(rows: [Seat], player: Int) -> Text {
  (name, rest) = (handle(player), without(rows, player))
  part = "{name} was in {matches_of(rows, player).with_commas()} of the {rows.size.with_commas()} matches"
  if rest.size < 40 {
    return "{part}, and the {rest.size} left are too few to tell."
  }

  bar = (max(50.0, 1250.0 / F64(rest.size).sqrt()).ceil() / 10.0).to_fixed(1)
  left = "{edge(rest)} in {rest.size.with_commas()} matches"
  sign = if is_clear(rows, false) { "+" } else { "−" }
  "{part}. Without {name}, the edge is {left}, where {sign}{bar} would be clear."
}

// The player without whom a pairing's advantage vanishes.
pub fn vanishes_without(rows: [Seat]) -> Int? { blamed(rows, not is_clear(rows, false)) }

pub fn is_just_skill(rows: [Seat]) -> Bool {
  is_clear(rows, true) and lead(rows, false) < lead(rows, true) / 2.0
}

// How many different people played each side.
pub fn head_counts(rows: [Seat]) -> (Int, Int) {
  (Set.of(rows.map(it => it.player)).size, Set.of(rows.map(it => it.rival)).size)
}

// The stamp on a pairing of two different characters.
pub fn verdict(rows: [Seat]) -> Str {
  if rows.size < 40 { return "Too few matches" }
  if not is_clear(rows, false) {
    return if is_just_skill(rows) { "Just skill" } else { "No clear edge" }
  }

  if blamed(rows, false) is not none { return "One player" }
  (ours, theirs) = head_counts(rows)
  if ours < 4 or theirs < 4 { return "Too few players" }
  if doubted(rows) is none { "Real counter" } else { "Unproven" }
}

fn is_opponent(rows: [Seat], player: Int) -> Bool {
  rows.count(it => it.rival == player) > rows.count(it => it.player == player)
}

// A character's matches against the others, and then the same ones from its opponents' seats.
pub fn both_sides(rows: [Seat], character: Character) -> (List<Seat>, List<Seat>) {
  (
    rows.filter(it => it.us == character and it.them != character),
    rows.filter(it => it.us != character and it.them == character),
  )
}

// The stamp on a character.
pub fn call(rows: [Seat], character: Character) -> Str {
  (ours, theirs) = both_sides(rows, character)
  if ours.size < 40 { return "Too few matches" }
  if is_clear(ours, false) {
    if blamed(ours, false) is some(player) {
      return if is_opponent(ours, player) { "Weak opponent" } else { "Strong player" }
    }

    return if doubted(ours) is none { "Strong character" } else { "Unproven" }
  }

  if is_clear(theirs, false) {
    if blamed(theirs, false) is some(player) {
      return if is_opponent(ours, player) { "Strong opponent" } else { "Weak player" }
    }

    return if doubted(theirs) is none { "Weak character" } else { "Unproven" }
  }

  if is_just_skill(ours) {
    is_faced = blamed(ours, true) is some(player) and is_opponent(ours, player)
    return if is_faced { "Weak opponent" } else { "Strong player" }
  }

  if is_just_skill(theirs) {
    is_faced = blamed(theirs, true) is some(player) and is_opponent(ours, player)
    return if is_faced { "Strong opponent" } else { "Weak player" }
  }

  "Neither"
}

pub type Why = blamed_for_edge | blamed_for_wins | key_player | keenest

// Who is named beside the call on a character, and whether the bench is offered for them.
pub data Naming { player: Int, why: Why, is_offered: Bool, is_nobodys: Bool = false }

pub fn naming(rows: [Seat], character: Character) -> Naming {
  (ours, theirs) = both_sides(rows, character)
  is_raw = [ours, theirs].any(it => is_just_skill(it))
    and not [ours, theirs].any(it => is_clear(it, false))
  leading = if is_clear(ours, is_raw) { ours } else { theirs }
  if blamed(leading, is_raw) is some(player) {
    why: Why = if is_raw { :blamed_for_wins } else { :blamed_for_edge }
    return Naming { player, why, is_offered: true }
  }

  if call(rows, character) == "Unproven" and doubted(leading) is some(player) {
    return Naming { player, why: :key_player, is_offered: true }
  }

  counts = List.filled_by(48, player => ours.count(it => it.player == player))
  most = counts.max() else 0
  Naming {
    player: counts.find(most) else 0,
    why: :keenest,
    is_offered: not is_raw and F64(most) > F64(ours.size) / 4.0,
    is_nobodys: is_raw,
  }
}

// A part of the season, under the name that the page gives it.
pub data Split { name: Text, inside: List<Seat>, outside: List<Seat> }

fn split(rows: [Seat], name: Str, is_inside: fn(Seat) -> Bool) -> Split {
  Split { name, inside: rows.filter(is_inside), outside: rows.filter(it => not is_inside(it)) }
}

// Every part, in the order that settles ties.
pub fn splits(rows: [Seat]) -> List<Split> {
  var found = List<Split>()
  for first in 0..4 {
    for last in first..4 {
      (from, to) = (Update.all[first].label, Update.all[last].label)
      name = if first == last { "{from}" } else { "{from} to {to}" }
      found.push(split(rows, name, it => first <= Int(it.update) <= last))
    }
  }

  for stage in Stage.all {
    found.push(split(rows, stage.label, it => it.stage == stage))
  }

  found.push(split(rows, "Rookie", it => it.band == :rookie))
  found.push(split(rows, "Regular", it => it.band == :regular))
  found.push(split(rows, "Elite", it => it.band == :elite))
  found
}

// How many times its bar the gap is.
fn multiple(part: Split) -> F64 {
  bar = 1250.0 * (1.0 / F64(part.inside.size) + 1.0 / F64(part.outside.size)).sqrt()
  (lead(part.inside, false) - lead(part.outside, false)) / bar
}

pub fn can_be_home(part: Split) -> Bool {
  part.outside.size >= 40
    and lead(part.outside, false) < 50.0
    and verdict(part.inside) == "Real counter"
    and multiple(part) >= 1.0
}

// The home of one side of a pairing.
pub fn home(rows: [Seat]) -> Split? { splits(rows).filter(can_be_home).max_by(multiple) }

// Every home, in the order of their parts and then of the grid.
pub fn homes(rows: [Seat]) -> List<Split> {
  names = splits([]).map(it => it.name)
  Character.all
    .flat_map(us => Character.all.filter(it => it != us).map(them => (us, them)))
    .filter_map(((us, them)) => home(pairing(rows, us, them)))
    .sorted_by(it => names.find(it.name) else panic("every part has a name"))
}

// The matches of the character to pick against `subject`.
pub fn best_counter(rows: [Seat], subject: Character) -> List<Seat>? {
  var best: List<Seat>? = none
  for us in Character.all.filter(it => it != subject) {
    found = pairing(rows, us, subject)
    if verdict(found) != "Real counter" { continue }
    if best is some(held) {
      gap = lead(found, false) - lead(held, false)
      if gap < 0.0 or (gap == 0.0 and found.size <= held.size) { continue }
    }

    best = found
  }

  best
}

pub fn edge_in(rows: [Seat]) -> Text { "{edge(rows)} in {rows.size.with_commas()}" }
