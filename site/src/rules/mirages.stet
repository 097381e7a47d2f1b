// Apparent advantages that vanish without a single player.
import ./arena { Character, Player }
import ./grid { Grid, pairings }
import ./matchup { Matchup }
import ./tally { Lens, Tally }
import ./verdict { apparent_lens, holds_up, leads, linchpin }

pub data Mirage {
  us: Character,
  them: Character,
  player: Player,
  lens: Lens,
  total: Tally,
  rest: Tally,
  own: Tally,  // The player's own results, whichever side they were on.
}

pub fn mirage_in(matchup: Matchup) -> Mirage? {
  spec shown_in = apparent_lens(matchup.total)
  claim (result is none)
    == (not leads(matchup.total, shown_in)
      or every player: Player { holds_up(matchup, player, shown_in) })
  claim if result is some(mirage) {
    mirage.rest == matchup.without(mirage.player)
      and not holds_up(matchup, mirage.player, mirage.lens)
  }

  lens = apparent_lens(matchup.total)
  if not leads(matchup.total, lens) { return none }
  player = try linchpin(matchup, lens)
  Mirage {
    us: matchup.us,
    them: matchup.them,
    player,
    lens,
    total: matchup.total,
    rest: matchup.without(player),
    own: matchup.as_us[player].plus(matchup.as_them[player].flipped()),
  }
}

// The mirages that one player is behind.
pub data Culprit { key player: Player, mirages: List<Mirage> }

// The player's own results in these pairings. Both sides of a pairing can rest on them, one in raw
// wins and the other over the ratings, and its matches still count once.
pub fn Culprit.record(self) -> Tally {
  var record = Tally {}
  for at, mirage in @mirages {
    is_counted = @mirages[..at].any(it => it.us == mirage.them and it.them == mirage.us)
    if not is_counted { record = record.plus(mirage.own) }
  }

  record
}

// Those with the most mirages come first.
pub fn find_culprits(grid: Grid) -> List<Culprit> {
  found = pairings().filter_map(((us, them)) => mirage_in(grid.at(us, them).matchup))
  found
    .group_by(mirage => mirage.player)
    .map((player, mirages) => Culprit { player, mirages })
    .sorted_by(culprit => (-culprit.mirages.size, culprit.player))
}
