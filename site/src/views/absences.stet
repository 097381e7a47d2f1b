// A dot for each player, placed at what the matchup would look like without them.
import ../rules/arena { Player, handle, player_count }
import ../rules/lead { leads, min_bouts_left }
import ../rules/matchup { Matchup }
import ../rules/tally { Lens }
import ../rules/verdict { Verdict }
import ./doubt { why_unproven }
import ./figures { figure, is_enough_left, matches, score_in_matches, tick_label }
import ./scale { Scale }

const tick_step = 50

// This much of the plot's height, in percent, is kept free of dots at its top and at its bottom.
const margin = 12

// It shares no factor with the 48 players, so each gets a row of their own. And it's about 0.6 of
// them, so neighbors in the list are far apart.
const row_stride = 29

pub view Absences(matchup: Matchup, verdict: Verdict, lens: Lens, action: view(Player)) {
  live players = matchup.players().filter(player => is_enough_left(matchup.without[player]))
  live edges = @players.map(player => matchup.without[player].edge(lens))
  live scale = Scale.around(@edges + [matchup.total.edge(lens)], tick_step, 5.0, 95.0)
  live singled_out = if verdict is :unproven(player) { player } else { outlier(matchup, lens) }

  <figure class="absences">
    <figcaption>
      <span class="eyebrow">"Leave one player out"</span>
      <span class="note">
        "Each dot is {matchup.us.label}'s {if lens == :raw { "win rate" } else { "edge" }} without one player."
        if @players != matchup.players() {
          " Anyone who leaves under {min_bouts_left} matches has none."
        }
      </span>
    </figcaption>
    <div class="plot" aria-hidden="true">
      for tick in @scale.ticks(tick_step, 7) {
        <span class="tick" class.zero={tick == 0} style.left="{@scale.at(tick)}%">
          {tick_label(tick, lens)}
        </span>
      }
      for player in @players {
        rest = matchup.without[player]
        <span
          class="dot"
          class.linchpin={@singled_out == player}
          style.left="{@scale.at(rest.edge(lens))}%"
          style.top="{dot_top(player)}%"
          data-tip={dot_label(matchup, player, lens)}
        ></span>
      }
    </div>
    if @singled_out is some(player) {
      <div class="outlier">
        <p class="singled-out">
          if verdict is :unproven(_) {
            {why_unproven(player, matchup.total, matchup.without[player])}
          } else {
            {what_is_left(matchup, player, lens)}
          }
        </p>
        action(player)
      </div>
    } else if @edges.min() is some(lowest) and @edges.max() is some(highest) {
      <p class="range note">
        "Whoever is left out, it stays between {figure(lowest, lens)} and {figure(highest, lens)}."
      </p>
    }
    <details class="note">
      <summary>"List the dots"</summary>
      <ul tabindex="0" aria-label="The dots, from left to right">
        for player in @players.sorted_by(it => matchup.without[it].edge(lens)) {
          <li>{dot_label(matchup, player, lens)}</li>
        }
      </ul>
    </details>
  </figure>
}

// The player whom a lead rests on, or if there's no lead, whoever leaves too few to plot.
fn outlier(matchup: Matchup, lens: Lens) -> Player? {
  if leads(matchup.total, lens) { return matchup.lead(lens).linchpin() }
  matchup.players()
    .filter(player => not is_enough_left(matchup.without[player]))
    .min_by(player => matchup.without[player].played())
}

// A dot's height means nothing. It only keeps apart the dots that have the same figure.
fn dot_top(player: Player) -> Int {
  row = player * row_stride % player_count
  margin + row * (100 - 2 * margin) / player_count
}

fn dot_label(matchup: Matchup, player: Player, lens: Lens) -> Text {
  "Without {handle(player)}: {score_in_matches(matchup.without[player], lens)}"
}

pub fn what_is_left(matchup: Matchup, player: Player, lens: Lens) -> Text {
  rest = matchup.without[player]
  if rest.played() == 0 {
    return "{handle(player)} played in every one of these matches."
  }

  if not is_enough_left(rest) {
    verb = if rest.played() == 1 { "is" } else { "are" }
    return "Without {handle(player)}, the {matches(rest.played())} left {verb} too few to tell."
  }

  "Without {handle(player)}, it's {score_in_matches(rest, lens)}."
}
