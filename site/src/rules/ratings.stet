// Elo ratings, and the prediction that they made for each match.
//
// Ratings and chances are whole numbers of thousandths, so sums of them are exact.
import ./arena { Bout, Player, player_count }

// One rating point, or one whole win.
pub const whole = 1000
pub const even_chance = 500
pub const starting_rating = 1500 * whole

// A newcomer's rating moves faster, so that it soon stops mispredicting their matches.
const placement_bouts = 30
const placement_step = 48
const settled_step = 12

// Ratings have a floor and a ceiling, far beyond where a real ladder reaches.
const top_rating = 4000 * whole

pub type Rating = Int where 0 <= it <= top_rating
pub type Chance = Int where 0 < it < whole

// The chance that a player rated `ours` beats one rated `theirs`.
pub fn win_chance(ours: Rating, theirs: Rating) -> Chance {
  claim if ours > theirs { result >= even_chance }

  // A lead of one point is enough to be the favorite, and 400 make the odds ten to one.
  claim if ours - theirs >= 1000 { result > 500 }
  claim if theirs - ours >= 1000 { result < 500 }
  claim if ours - theirs == 400_000 { result == 909 }

  if ours == theirs { return even_chance }
  if ours > theirs {
    favorite_chance(ours - theirs)
  } else {
    whole - favorite_chance(theirs - ours)
  }
}

// Elo's curve, as the lead at which the favorite's chance rounds up to 501, to 502, and so on to
// 999. It's worked out as the page is built, so a proof can read it, as it can't a float's power.
const rungs: List<Int> = List.filled_by(whole - 1 - even_chance, rung => {
  chance = F64(even_chance + rung) + 0.5
  (F64(400 * whole) * (chance / (F64(whole) - chance)).log10()).ceil().to_int_clamped()
})

fn favorite_chance(lead: Rating) -> Chance {
  claim result >= even_chance
  claim if lead >= whole { result > even_chance }

  even_chance + rungs.partition_point(rung => rung <= lead)
}

// One player's chance is what the other's leaves, and a larger lead never gives a smaller chance.
pub proof fn chances_follow_ratings(ours: Rating, theirs: Rating, higher: Rating) {
  claim win_chance(ours, theirs) + win_chance(theirs, ours) == 1000
  claim if higher >= ours { win_chance(higher, theirs) >= win_chance(ours, theirs) }
}

data Standing { rating: Rating = starting_rating, placements_left: u8 = placement_bouts }

// A win or a loss, less the chance of a win that was predicted.
type Surprise = Int where -whole < it < whole

fn Standing.after(self, surprise: Surprise) -> Standing {
  step = if @placements_left > 0 { placement_step } else { settled_step }
  rating = (@rating + step * surprise).clamp(0, top_rating)
  Standing { rating, placements_left: max(@placements_left, 1) - 1 }
}

// Every player's standing at one moment.
pub type Ladder { standings: [Standing; player_count] = [Standing {}; player_count] }

pub fn Ladder.new() -> Ladder { Ladder {} }

pub fn Ladder.rating(self, player: Player) -> Rating { @standings[player].rating }

spec fn Ladder.step(self, player: Player) -> Int {
  if @standings[player].placements_left > 0 { 48 } else { 12 }
}

pub fn Ladder.after(take self, bout: Bout) -> Ladder {
  // A win never costs points, a loss never earns them, and nobody else is touched.
  claim every player: Player {
    if player != bout.loser.player { result.rating(player) >= @rating(player) }
  }

  claim every player: Player {
    if player != bout.winner.player { result.rating(player) <= @rating(player) }
  }

  // Each of the two moves by their step, times the chance that the loser was given.
  spec upset = old win_chance(@rating(bout.loser.player), @rating(bout.winner.player))
  claim result.rating(bout.winner.player)
    == min(@rating(bout.winner.player) + @step(bout.winner.player) * upset, 4_000_000)
  claim result.rating(bout.loser.player)
    == max(@rating(bout.loser.player) - @step(bout.loser.player) * upset, 0)

  (winner, loser) = (bout.winner.player, bout.loser.player)
  surprise = whole - win_chance(@rating(winner), @rating(loser))
  var standings = @standings
  standings[winner] = standings[winner].after(surprise)
  standings[loser] = standings[loser].after(-surprise)
  Ladder { standings }
}

// A match, with the ratings that its players walked in with and the chance that those gave the
// winner. Only this file can make one.
pub type Rated {
  pub readonly bout: Bout,
  pub readonly winner_rating: Rating,
  pub readonly loser_rating: Rating,
  pub readonly winner_chance: Chance,
}

fn Ladder.predict(self, bout: Bout) -> Rated {
  claim result.bout == bout
  claim result.winner_rating == @rating(bout.winner.player)
  claim result.loser_rating == @rating(bout.loser.player)
  claim result.winner_chance == win_chance(result.winner_rating, result.loser_rating)

  (winner_rating, loser_rating) = (@rating(bout.winner.player), @rating(bout.loser.player))
  Rated {
    bout,
    winner_rating,
    loser_rating,
    winner_chance: win_chance(winner_rating, loser_rating),
  }
}

spec fn ladder_after(history: [Bout]) -> Ladder {
  // Everyone starts at 1500, and has the larger step for just their first 30 matches.
  claim if history.is_empty() {
    every player: Player { result.rating(player) == 1_500_000 }
  }

  claim every player: Player {
    result.standings[player].placements_left == max(30 - history.count(it => it.has(player)), 0)
  }

  last = history.last() else return Ladder {}
  ladder_after(history[..history.size - 1]).after(last)
}

// Goes through a history, oldest match first.
pub fn rate(history: [Bout]) -> List<Rated> {
  claim result.size == history.size

  // A match is predicted only from ratings held before it.
  claim every i, bout in history { result[i] == ladder_after(history[..i]).predict(bout) }

  var ladder = Ladder {}, rated = List<Rated>()
  for at, bout in history {
    invariant ladder == ladder_after(history[..at]) and rated.size == at

    rated.push(ladder.predict(bout))
    ladder = ladder.after(bout)
  }

  rated
}

// Rewrite a match so that the other player won, and rewrite all that came after it in any way.
// Each player's chance in that match stays the same.
pub proof fn no_hindsight(history: [Bout], rewritten: [Bout], at: Int) {
  require 0 <= at < history.size and at < rewritten.size
  require history[..at] == rewritten[..at]
  require rewritten[at].winner.player == history[at].loser.player
  require rewritten[at].loser.player == history[at].winner.player
  claim rate(rewritten)[at].winner_chance == whole - rate(history)[at].winner_chance
}
