// Apparent advantages that vanish without a single player.
import ./arena { Character, Player }
import ./grid { Grid, pairings }
import ./lead { Lead, apparent_lens, is_blamed, is_clear, is_shared }
import ./matchup { Matchup }
import ./tally { Lens, Tally, edges_cancel }

pub data Mirage {
  us: Character,
  them: Character,
  player: Player,
  lens: Lens,
  total: Tally,
  rest: Tally,
  own: Tally,  // The player's own results, whichever side they were on.
}

// A clear lead over the ratings is judged there, whatever becomes of its lead in raw wins.
spec fn judged_lead(matchup: Matchup) -> Lead {
  lens: Lens = if is_clear(matchup.total.results(), :adjusted) { :adjusted } else { :raw }
  Lead { total: matchup.total, without: matchup.without, lens }
}

pub spec fn vanishes(matchup: Matchup) -> Bool {
  opaque

  is_clear(matchup.total.results(), judged_lead(matchup).lens)
    and not is_shared(judged_lead(matchup))
}

pub spec fn describes(mirage: Mirage, matchup: Matchup) -> Bool {
  opaque

  (mirage.us, mirage.them) == (matchup.us, matchup.them)
    and mirage.lens == judged_lead(matchup).lens
    and is_blamed(judged_lead(matchup), mirage.player)
    and mirage.total == matchup.total
    and mirage.rest.results() == matchup.rest(mirage.player)
}

pub fn mirage_in(matchup: Matchup) -> Mirage? {
  claim (result is not none) == vanishes(matchup)
  claim if result is some(mirage) { describes(mirage, matchup) }

  lens = apparent_lens(matchup.total)
  player = try matchup.lead(lens).linchpin()
  Mirage {
    us: matchup.us,
    them: matchup.them,
    player,
    lens,
    total: matchup.total,
    rest: matchup.without[player],
    own: matchup.as_us[player].plus(matchup.as_them[player].flipped()),
  }
}

// The mirages that one player is behind.
pub data Culprit { key player: Player, mirages: List<Mirage> }

// The player's own results in these pairings. Both sides of a pairing can rest on them, one in raw
// wins and the other over the ratings, and its matches still count once.
pub fn Culprit.record(self) -> Tally {
  var record = Tally {}
  for at, mirage in @mirages {
    is_counted = @mirages[..at].any(it => it.us == mirage.them and it.them == mirage.us)
    if not is_counted { record = record.plus(mirage.own) }
  }

  record
}

// Those with the most mirages come first.
pub fn find_culprits(grid: Grid) -> List<Culprit> {
  // Each advantage that vanishes is listed exactly once, and no other is listed at all.
  claim every us: Character {
    every them: Character {
      result.sum(culprit => times_listed(culprit.mirages, us, them))
        == Int(vanishes(grid.at(us, them).matchup))
    }
  }

  // It's under the player who is blamed for it, with its own figures.
  claim every culprit in result {
    every mirage in culprit.mirages {
      mirage.player == culprit.player and describes(mirage, grid.at(mirage.us, mirage.them).matchup)
    }
  }

  // A real counter is never listed as gone, and nor is a mirror.
  claim every culprit in result {
    every mirage in culprit.mirages {
      not grid.is_counter(mirage.us, mirage.them) and mirage.us != mirage.them
    }
  }

  // Nor is an unproven lead, which may be real.
  claim every culprit in result {
    every mirage in culprit.mirages { grid.at(mirage.us, mirage.them).verdict is not :unproven(_) }
  }

  // Nobody is named twice, or for nothing.
  claim result.all_distinct(culprit => culprit.player)
  claim every culprit in result { not culprit.mirages.is_empty() }

  by_player(find_mirages(grid))
}

fn find_mirages(grid: Grid) -> List<Mirage> {
  claim every us: Character {
    every them: Character {
      times_listed(result, us, them) == Int(vanishes(grid.at(us, them).matchup))
    }
  }

  claim every mirage in result { belongs(mirage, grid) }

  pairs = pairings()
  var found = List<Mirage>()
  for at, (us, them) in pairs {
    invariant every pair: (Character, Character) {
      times_listed(found, pair.0, pair.1)
        == if vanishes(grid.at(pair.0, pair.1).matchup) {
          pairs[..at].count(it => it == pair)
        } else {
          0
        }
    }

    proof spares_counters(grid, us, them)
    if mirage_in(grid.at(us, them).matchup) is some(mirage) { found.push(mirage) }
  }

  found
}

fn by_player(found: [Mirage]) -> List<Culprit> {
  claim every us: Character {
    every them: Character {
      result.sum(culprit => times_listed(culprit.mirages, us, them))
        == times_listed(found, us, them)
    }
  }

  claim every culprit in result {
    every mirage in culprit.mirages { mirage.player == culprit.player and found.has(mirage) }
  }

  claim result.all_distinct(culprit => culprit.player)
  claim every culprit in result { not culprit.mirages.is_empty() }

  groups = found.group_by(mirage => mirage.player)
  culprits = groups.map((player, mirages) => Culprit { player, mirages })
  prove every us: Character {
    every them: Character {
      culprits.sum(culprit => times_listed(culprit.mirages, us, them))
        == times_listed(found, us, them)
    }
  } by {
    sum_by_groups(
      found,
      mirage => mirage.player,
      groups,
      mirage => Int(mirage.us == us and mirage.them == them),
    )
  }

  culprits.sorted_by(culprit => (-culprit.mirages.size, culprit.player))
}

spec fn belongs(mirage: Mirage, grid: Grid) -> Bool {
  describes(mirage, grid.at(mirage.us, mirage.them).matchup)
    and not grid.is_counter(mirage.us, mirage.them)
    and grid.at(mirage.us, mirage.them).verdict is not :unproven(_)
    and mirage.us != mirage.them
}

proof fn spares_counters(grid: Grid, us: Character, them: Character) {
  claim if vanishes(grid.at(us, them).matchup) { not grid.is_counter(us, them) and us != them }
  claim if vanishes(grid.at(us, them).matchup) { grid.at(us, them).verdict is not :unproven(_) }

  // A mirror is its own opposite, so it has no lead in raw wins.
  edges_cancel(grid.results(us, them), :raw)
  edges_cancel(grid.results(us, them), :adjusted)  // Nor one over the ratings.
}

spec fn times_listed(mirages: [Mirage], us: Character, them: Character) -> Int {
  mirages.sum(mirage => Int(mirage.us == us and mirage.them == them))
}
