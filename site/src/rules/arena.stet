// What anyone at the arena can see: the game, the players, and who beat whom.

pub table Character | label: Str {
  sovereign         | "Sovereign"
  brakka            | "Brakka"
  vex               | "Vex"
  thorn             | "Thorn"
  cinder            | "Cinder"
  marina            | "Marina"
  gale              | "Gale"
  mochi             | "Mochi"
}

pub const cast_size = 8

pub table Update | label: Str {
  launch         | "1.0"
  hotfix         | "1.1"
  overhaul       | "2.0"
  finals         | "2.1"
}

pub table Stage | label: Str {
  dojo          | "Dojo"
  foundry       | "Foundry"
  harbor        | "Harbor"
  spire         | "Spire"
}

pub const player_count = 48

pub type Player = Int where 0 <= it < player_count

const handles: [Str; player_count] = [
  "Halcyon", "Kestrel", "Oddsock", "Nightjar", "Pixelpop", "Tamarind", "Lowtide", "Zugzwang",
  "Moth", "Biscuit", "Quasar", "Juniper", "Redline", "Sundial", "Wombat", "Ivory",
  "Deadpan", "Fennec", "Glitch", "Yuzu", "Anvil", "Echo", "Noodle", "Cobalt",
  "Lantern", "Rook", "Umami", "Static", "Pebble", "Vortex", "Teacup", "Jinx",
  "Drizzle", "Onyx", "Waffle", "Kilobyte", "Saffron", "Hiccup", "Mantis", "Clover",
  "Turnip", "Flicker", "Gumdrop", "Newt", "Bramble", "Socks", "Pogo", "Acorn",
]

pub fn handle(player: Player) -> Str { handles[player] }

pub fn everyone() -> List<Player> { List.filled_by(player_count, player => player) }

pub data Side { player: Player, character: Character }

// A one-on-one match. `match` is a keyword, so the code calls it a bout. There are no draws.
pub data Bout { winner: Side, loser: Side, update: Update, stage: Stage }
  where winner.player != loser.player

pub fn Bout.has(self, player: Player) -> Bool {
  @winner.player == player or @loser.player == player
}

pub fn Bout.is_win(self, us: Character, them: Character) -> Bool {
  @winner.character == us and @loser.character == them
}

// Whether `player` played `us` against `them`, whoever won.
pub fn Bout.fields(self, player: Player, us: Character, them: Character) -> Bool {
  (@is_win(us, them) and @winner.player == player)
    or (@is_win(them, us) and @loser.player == player)
}

expect Set.of(handles).size == player_count
expect Character.all.size == cast_size
