// A run of results, set against what the ratings predicted for it.
import ./arena { Character, player_count }
import ./ratings { Rated, even_chance, whole }

// `expected` is the number of wins that the ratings predicted, in thousandths.
pub data Tally { wins: Int = 0, losses: Int = 0, expected: Int = 0 }

pub type PlayerTallies = [Tally; player_count]

pub fn Tally.played(self) -> Int { @wins + @losses }

// The same results, as the opponents saw them.
pub fn Tally.flipped(self) -> Tally {
  Tally { wins: @losses, losses: @wins, expected: whole * @played() - @expected }
}

pub fn Tally.plus(self, more: Tally) -> Tally {
  Tally {
    wins: @wins + more.wins,
    losses: @losses + more.losses,
    expected: @expected + more.expected,
  }
}

pub fn Tally.minus(self, part: Tally) -> Tally {
  Tally {
    wins: @wins - part.wins,
    losses: @losses - part.losses,
    expected: @expected - part.expected,
  }
}

// Rates and edges are in tenths of a percent. A tally with no matches is even.
pub fn Tally.win_rate(self) -> Int { rate_of(whole * @wins, @played()) }

pub fn Tally.predicted_rate(self) -> Int { rate_of(@expected, @played()) }

// Rounds the distance from 50%, and not the rate itself, so that two opponents' rates always add up
// to exactly 100%.
fn rate_of(total: Int, played: Int) -> Int {
  claim if played > 0 { -played <= 2 * (result * played - total) <= played }
  claim result == nearest_rate(total, played)

  if played <= 0 { return even_chance }
  surplus = total - even_chance * played
  distance = (2 * surplus.abs() + played) / (2 * played)
  if surplus < 0 { even_chance - distance } else { even_chance + distance }
}

// What a win rate is compared with: a coin toss, or the ratings' prediction.
pub type Lens = raw | adjusted

pub fn Tally.edge(self, lens: Lens) -> Int {
  claim result == @results().edge(lens)

  @win_rate() - if lens == :raw { even_chance } else { @predicted_rate() }
}

// A tally as the claims see it. They use none of Tally's own arithmetic, so a slip there can't
// change them too.
pub spec data Results { wins: Int, losses: Int, expected: Int }

pub spec fn Tally.results(self) -> Results {
  Results { wins: @wins, losses: @losses, expected: @expected }
}

pub spec fn Results.played(self) -> Int { @wins + @losses }

pub spec fn Results.plus(self, more: Results) -> Results {
  Results {
    wins: @wins + more.wins,
    losses: @losses + more.losses,
    expected: @expected + more.expected,
  }
}

pub spec fn Results.flipped(self) -> Results {
  Results { wins: @losses, losses: @wins, expected: 1000 * @played() - @expected }
}

pub spec fn Results.edge(self, lens: Lens) -> Int {
  won = nearest_rate(1000 * @wins, @played())
  match lens {
    :raw => won - 500
    :adjusted => won - nearest_rate(@expected, @played())
  }
}

// A rate that falls on a half goes away from 50%.
spec fn nearest_rate(total: Int, played: Int) -> Int {
  if played <= 0 { return 500 }
  surplus = total - 500 * played
  if surplus >= 0 {
    500 + (2 * surplus + played) / (2 * played)
  } else {
    500 - (played - 2 * surplus) / (2 * played)
  }
}

pub spec fn expected_wins(rated: Rated, us: Character, them: Character) -> Int {
  Int(rated.bout.is_win(us, them)) * rated.winner_chance
    + Int(rated.bout.is_win(them, us)) * (whole - rated.winner_chance)
}

pub spec fn results_of(history: [Rated], us: Character, them: Character) -> Results {
  Results {
    wins: history.count(it => it.bout.is_win(us, them)),
    losses: history.count(it => it.bout.is_win(them, us)),
    expected: history.sum(it => expected_wins(it, us, them)),
  }
}

// How `us` did against `them`. A mirror match counts from both seats, as a win and as a loss.
pub fn tally(history: [Rated], us: Character, them: Character) -> Tally {
  claim result.wins == history.count(it => it.bout.is_win(us, them))
  claim result.losses == history.count(it => it.bout.is_win(them, us))
  claim result.expected == history.sum(it => expected_wins(it, us, them))

  // Whatever wins weren't predicted for us were predicted for them.
  claim result.expected + history.sum(it => expected_wins(it, them, us))
    == whole * (result.wins + result.losses)

  var total = Tally {}
  for at, rated in history {
    invariant total.expected + history[..at].sum(it => expected_wins(it, them, us))
      == whole * (total.wins + total.losses)

    if rated.bout.is_win(us, them) { total.add_win(rated) }
    if rated.bout.is_win(them, us) { total.add_loss(rated) }
  }

  total
}

pub fn Tally.add_win(edit self, rated: Rated) {
  @wins += 1
  @expected += rated.winner_chance
}

pub fn Tally.add_loss(edit self, rated: Rated) {
  @losses += 1
  @expected += whole - rated.winner_chance
}

// One character's wins against another are the other's losses, and one's edge is the other's
// deficit.
pub proof fn both_sides_agree(history: [Rated], us: Character, them: Character, lens: Lens) {
  spec ours = tally(history, us, them)
  spec theirs = tally(history, them, us)
  claim ours.wins == theirs.losses
  claim ours.win_rate() + theirs.win_rate() == whole
  claim ours.edge(lens) == -theirs.edge(lens)
}

pub proof fn mirrors_favor_nobody(history: [Rated], character: Character, lens: Lens) {
  claim tally(history, character, character).edge(lens) == 0
}

pub proof fn edges_cancel(total: Results, lens: Lens) {
  claim total.flipped().edge(lens) == -total.edge(lens)
}
