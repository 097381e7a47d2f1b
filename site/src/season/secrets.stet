// The truth behind the made-up history. The rules never import this, and have to rediscover it
// from the results alone.
import ../rules/arena { Character, Player, Side, Stage, Update }

pub const champion: Player = 0
pub const specialist: Player = 10  // Has drilled one matchup to perfection.
pub const victim: Player = 7       // Falls apart in one matchup.

// A player's real strength, on the scale of the ratings.
pub fn skill(player: Player) -> Int {
  if player == champion { 2000 } else { 1790 - 13 * player }
}

// How many points of skill `us` is worth against `them`. Sovereign has no row, and is ordinary.
table character_bonus(
  us: Character,
  them: Character,
  update: Update,
  stage: Stage,
  is_novice: Bool,
) -> Int {
  :brakka | :vex    | _                    | _       | _    => 130
  :vex    | :thorn  | _                    | _       | _    => 130
  :thorn  | :brakka | _                    | _       | _    => 130
  :marina | :cinder | _                    | _       | _    => 130
  :gale   | :marina | _                    | _       | _    => 130
  :cinder | :brakka | :launch              | _       | _    => 150
  :cinder | :thorn  | :overhaul or :finals | _       | _    => 140
  :thorn  | :gale   | :overhaul or :finals | _       | _    => 140
  :gale   | :brakka | _                    | :spire  | _    => 150
  :marina | :vex    | _                    | :harbor | _    => 150
  :mochi  | :cinder | _                    | _       | true => 130
  _       | _       | _                    | _       | _    => 0
}

fn personal_bonus(us: Side, them: Side) -> Int {
  if us.player == specialist and us.character == :mochi and them.character == :marina { return 450 }
  if them.player == victim and them.character == :gale and us.character == :vex { return 400 }
  0
}

// The strength with which `us` really plays this match.
pub fn strength(us: Side, them: Side, update: Update, stage: Stage) -> Int {
  is_novice = skill(us.player) + skill(them.player) < 2 * 1400
  skill(us.player)
    + character_bonus(us.character, them.character, update, stage, is_novice)
    + personal_bonus(us, them)
}
