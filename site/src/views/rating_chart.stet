// Every player's rating through the season, with one player's line picked out.
import ../rules/arena { Player, Update, everyone, handle }
import ../rules/careers { Snapshot, points_of }
import ../rules/ratings { starting_rating }
import ../rules/scope { Run }
import ./scale { Scale }

const tick_step = 100

// How far above the starting rating a player stood.
fn gain(snapshot: Snapshot, player: Player) -> Int {
  points_of(snapshot.ladder.rating(player)) - points_of(starting_rating)
}

pub view RatingChart(snapshots: List<Snapshot>, followed: Player, run: Run?) {
  live across = Scale.around(snapshots.map(it => it.played), 1, 0.0, 100.0)
  live up = Scale.around(
    snapshots.flat_map(it => everyone().map(player => gain(it, player))),
    tick_step,
    100.0,
    0.0,
  )
  live lines = everyone().map(
    player => snapshots.map(it => "{@across.at(it.played)},{@up.at(gain(it, player))}").join(" ")
  )

  <div
    class="chart"
    role="img"
    aria-label="{handle(followed)}'s rating through the season, beside everyone else's"
  >
    for era in Update.all {
      start = snapshots.last_where(it => Int(it.update) < Int(era))?.played else 0
      end = snapshots.last_where(it => it.update == era)?.played
        else panic("every update has matches")
      <div
        class="era"
        class.chosen={run?.has(era) == true}
        style.left="{@across.at(start)}%"
        style.right="{100.0 - @across.at(end)}%"
      >
        <span>"Update {era.label}"</span>
      </div>
    }
    for tick in @up.ticks(tick_step, 8) {
      <div class="gridline" style.top="{@up.at(tick)}%">
        <span>{points_of(starting_rating) + tick}</span>
      </div>
    }
    <svg viewBox="0 0 100 100" preserveAspectRatio="none">
      for player, line in @lines key player { <polyline points={line}/> }
      <polyline class="followed" points={@lines[followed]}/>
    </svg>
  </div>
}
