// How each player's season went.
import ./arena { Bout, Character, Player, Update, everyone, player_count }
import ./popularity { Picks }
import ./ratings { Ladder, Rated, Rating, whole }
import ./tally { Tally }

const snapshot_gap = 250

// The ladder as it stood after `played` matches, the last of which was in `update`.
pub data Snapshot { played: Int, update: Update, ladder: Ladder }

// Takes a snapshot at the start, every so often after that, and at the end of each update.
pub fn snapshots(history: [Bout]) -> List<Snapshot> {
  var ladder = Ladder()
  var taken: List<Snapshot> = [Snapshot { played: 0, update: :launch, ladder }]
  for at, bout in history {
    ladder = ladder.after(bout)
    played = at + 1
    ends_update = history.get(played)?.update != bout.update
    if ends_update or played % snapshot_gap == 0 {
      taken.push(Snapshot { played, update: bout.update, ladder })
    }
  }

  taken
}

// The ladder at the end of an update, or of the whole season if that's none.
pub fn ladder_at_end(taken: [Snapshot], update: Update?) -> Ladder {
  last = taken.last_where(snapshot => update is none or snapshot.update == update)
    else panic("every update has matches")
  last.ladder
}

// A rating in whole points.
pub fn points_of(rating: Rating) -> Int { (rating + whole / 2) / whole }

pub data Career { player: Player, rating: Rating, favorite: Character?, record: Tally }

// Every player, best rated first, with their results in `history`.
pub fn careers(ladder: Ladder, history: [Rated], picks: Picks) -> List<Career> {
  var records = [Tally {}; player_count]
  for rated in history {
    records[rated.bout.winner.player].add_win(rated)
    records[rated.bout.loser.player].add_loss(rated)
  }

  everyone()
    .map(player => Career {
      player,
      rating: ladder.rating(player),
      favorite: picks.favorite(player),
      record: records[player],
    })
    .sorted_by(career => -career.rating)
}
