// Makes up a season of matches. The same number always gives the same season.
import random { Rng }
import ../rules/arena { Bout, Character, Player, Side, Stage, Update, player_count }
import ./secrets { champion, skill, specialist, strength, victim }

const bouts_per_update = 8000
const last_season = 9999

pub type Season = Int where 1 <= it <= last_season

pub fn next_season(number: Season) -> Season { number % last_season + 1 }

pub fn play_season(number: Season) -> List<Bout> {
  var rng = random.new(number), history = List<Bout>()
  for update in Update.all {
    for _ in 0..bouts_per_update { history.push(play_bout(edit rng, update)) }
  }

  history
}

fn play_bout(edit rng: Rng, update: Update) -> Bout {
  stage = Stage.all[rng.below(Stage.all.size)]
  first = sit_down(edit rng, draw_player(edit rng), update, stage)
  second = sit_down(edit rng, draw_rival(edit rng, first.player), update, stage)
  lead = strength(first, second, update, stage) - strength(second, first, update, stage)
  first_wins = rng.chance(1.0 / (1.0 + F64(10).pow(-F64(lead) / 400.0)))
  (winner, loser) = if first_wins { (first, second) } else { (second, first) }
  Bout { winner, loser, update, stage }
}

// These three practically live at the arena, so each has extra tickets in the draw.
const regulars: [Player] = [champion, champion, champion, specialist, specialist, victim, victim]

fn draw_player(edit rng: Rng) -> Player {
  ticket = rng.below(player_count + regulars.size)
  if ticket < player_count { ticket } else { regulars[ticket - player_count] }
}

// The matchmaker draws two players, and takes the one who's closer in skill.
fn draw_rival(edit rng: Rng, player: Player) -> Player {
  loop {
    candidates = [draw_player(edit rng), draw_player(edit rng)].filter(it => it != player)
    if candidates.min_by(it => (skill(it) - skill(player)).abs()) is some(rival) { return rival }
  }
}

fn sit_down(edit rng: Rng, player: Player, update: Update, stage: Stage) -> Side {
  (favorite, loyalty) = habit(player)
  if rng.below(100) < loyalty { return Side { player, character: favorite } }
  weights = Character.all.map(character => F64(fashion(character, update, stage)))
  picked = rng.weighted(weights) else panic("some character is always in fashion")
  Side { player, character: Character.all[picked] }
}

// Strong players lean to Vex and beginners to Mochi, which is what makes raw win rates mislead.
const favorites_by_third: [[Character; 4]; 3] = [
  [:vex, :cinder, :vex, :thorn],
  [:marina, :brakka, :thorn, :cinder],
  [:mochi, :brakka, :marina, :gale],
]

// A player's favorite character, and how many times in 100 they pick it without a thought.
fn habit(player: Player) -> (Character, Int) {
  if player == champion { return (:sovereign, 100) }
  if player == specialist { return (:mochi, 85) }
  if player == victim { return (:gale, 85) }
  (favorites_by_third[player * 3 / player_count][player % 4], 35)
}

// How much a character tempts someone who isn't playing their favorite.
table fashion(character: Character, update: Update, stage: Stage) -> Int {
  :sovereign | _                    | _       => 2
  :mochi     | _                    | _       => 8
  :gale      | _                    | :spire  => 22
  :marina    | _                    | :harbor => 24
  :cinder    | :launch              | _       => 28
  :cinder    | :hotfix              | _       => 9
  :thorn     | :overhaul or :finals | _       => 24
  _          | _                    | _       => 14
}
