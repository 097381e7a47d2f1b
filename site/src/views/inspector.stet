// The case for and against one matchup being a counter.
import icons { Icon }
import ../rules/arena { Character, Player, handle }
import ../rules/grid { Grid }
import ../rules/homes { Home, home_of }
import ../rules/lead { apparent_lens, min_bouts, needed_edge }
import ../rules/matchup { Matchup }
import ../rules/mirages { mirage_in }
import ../rules/ratings { Rated }
import ../rules/scope { Scope }
import ../rules/tally { Tally }
import ../rules/verdict { Ruling, Verdict, min_players }
import ./absences { Absences, what_is_left }
import ./bench_button { BenchButton }
import ./breakdown_chart { BreakdownChart }
import ./cast { Name }
import ./figures { matches, percent, score_in_matches, signed }
import ./home_words { goes_by, only_at }

pub view Inspector(
  history: List<Rated>,
  grid: Grid,
  homes: List<Home>,
  us: Character,
  them: Character,
  scope: Scope,
  on.narrow: Scope,
  on.pick: (Character, Character),
) {
  ruling = grid.leading_side(us, them)
  matchup = ruling.matchup
  opposite = grid.at(matchup.them, matchup.us).matchup

  <section class="panel inspector" id="inspector" tabindex="-1" aria-label="The chosen matchup">
    <header>
      <h3>
        <Name character={matchup.us}/>
        <span class="versus">" vs "</span>
        <Name character={matchup.them}/>
      </h3>
      <span class="stamp {ruling.verdict.name}">{stamp(ruling.verdict)}</span>
    </header>
    <p class="finding">{finding(ruling)}</p>
    <Homes
      homes={[(matchup.us, matchup.them), (matchup.them, matchup.us)].filter_map(
        side => home_of(homes, side.0, side.1)
      )}
      benched={scope.benched}
    />
    if ruling.verdict != :mirror and matchup.total.played() > 0 {
      <Rates total={matchup.total}/>
      <Checklist matchup={matchup}/>
    }
    if ruling.verdict == :too_few_matches {
      <button class="widen" on.click={on.narrow(Scope {})}>
        "See this matchup in the whole season"
      </button>
    }
    if ruling.verdict is not :mirror | :too_few_matches {
      <Absences matchup={matchup} verdict={ruling.verdict} lens={apparent_lens(matchup.total)}>
        view action(player) {
          <BenchButton player={player} scope={scope} on.narrow={on.narrow(value)}/>
        }
      </Absences>
    }
    // The other side can still win more often, and be listed as gone without one player.
    if mirage_in(opposite) is some(mirage) {
      <div class="other-side">
        <p class="singled-out">
          "{mirage.us.label} wins {percent(mirage.total.win_rate())} of these. "
          {what_is_left(opposite, mirage.player, mirage.lens)}
        </p>
        // An unproven lead's key player is already offered above.
        if ruling.verdict != :unproven(mirage.player) {
          <BenchButton player={mirage.player} scope={scope} on.narrow={on.narrow(value)}/>
        }
      </div>
    }
    if ruling.verdict != :mirror {
      <BreakdownChart
        history={history}
        scope={scope}
        us={matchup.us}
        them={matchup.them}
        on.narrow={
          // Where neither side leads, the evidence would otherwise turn round, and the bar with it.
          on.pick((matchup.us, matchup.them))
          on.narrow(value)
        }
      />
    }
  </section>
}

table stamp(verdict: Verdict) -> Str {
  :mirror          => "Mirror"
  :too_few_matches => "Too few matches"
  :no_edge         => "No clear edge"
  :just_skill      => "Just skill"
  :one_player(_)   => "One player"
  :too_few_players => "Too few players"
  :unproven(_)     => "Unproven"
  :counter         => "Real counter"
}

fn finding(ruling: Ruling) -> Text {
  (us, them, total) = (ruling.matchup.us.label, ruling.matchup.them.label, ruling.matchup.total)
  if total.played() == 0 { return "These two never met here. Try a wider filter." }
  match ruling.verdict {
    // A mirror match is counted from both seats, so there's one win for each match.
    :mirror =>
      "In {matches(total.wins)}, every win for {us} was a loss for {us}. A mirror favors nobody."
    :too_few_matches =>
      "Only {matches(total.played())}, which is too few to call. Try a wider filter."
    :no_edge => "Neither is far enough ahead of what the ratings predicted to call it a counter."
    :just_skill => "{us} wins more often, but had the better players. The ratings saw it coming."
    :one_player(player) =>
      "{us} beats the predictions, but that doesn't hold up without {handle(player)}."
    :too_few_players =>
      "{us} beats the predictions, but too few people have played this to trust it."
    :unproven(player) =>
      "{us} beats the predictions, but that isn't clear without {handle(player)}. It may be real."
    :counter => "{us} counters {them}. Skill doesn't explain it, and neither does any one player."
  }
}

view Homes(homes: List<Home>, benched: Player?) {
  if homes.is_empty() { return }

  <div class="homes">
    for home in homes key home.us {
      <p>
        <strong>"{home.us.label} counters {home.them.label} {only_at(home)}"</strong>
        ": {score_in_matches(home.inside, :adjusted)}, against {score_in_matches(home.outside, :adjusted)} outside it."
      </p>
    }
    <p class="note">{goes_by(benched)}</p>
  </div>
}

view Rates(total: Tally) {
  <dl class="rates">
    <Rate
      label="Won {total.wins.with_commas()}, lost {total.losses.with_commas()}"
      rate={total.win_rate()}
    />
    <Rate label="Ratings predicted" rate={total.predicted_rate()} class="predicted"/>
  </dl>
}

view Rate(label: Str, rate: Int, ...div) {
  <div ...>
    <dt>{label}</dt>
    <dd>
      <span class="track"><span class="bar" style.width="{F64(rate) / 10.0}%"></span></span>
      {percent(rate)}
    </dd>
  </div>
}

view Checklist(matchup: Matchup) {
  (total, lead) = (matchup.total, matchup.lead(:adjusted))
  has_edge = lead.is_apparent()
  fewest_players = min(matchup.our_players, matchup.their_players)

  <ul class="checklist" aria-label="What a counter needs">
    <Check
      is_met={total.played() >= min_bouts}
      need="At least {min_bouts} matches"
      found={total.played().with_commas()}
    />
    <Check
      is_met={fewest_players >= min_players}
      need="At least {min_players} players on each side"
      found="{matchup.our_players} and {matchup.their_players}"
    />
    if total.played() >= min_bouts {
      <Check
        is_met={has_edge}
        need="An edge of {signed(needed_edge(total.played()))} over the ratings"
        found={signed(total.edge(:adjusted))}
      />
    }
    if has_edge {
      linchpin = lead.linchpin()
      <CheckWithout need="Holds up without any one player" needed={linchpin}/>
      if linchpin is none {
        <CheckWithout need="Clear without each key player" needed={lead.doubted_player()}/>
      }
    }
  </ul>
}

view CheckWithout(need: Str, needed: Player?) {
  <Check
    is_met={needed is none}
    need={need}
    found={if needed is some(player) { "Needs {handle(player)}" } else { "Yes" }}
  />
}

view Check(is_met: Bool, need: Str, found: Str) {
  <li>
    <span
      class={if is_met { "ahead" } else { "behind" }}
      role="img"
      aria-label={if is_met { "Met" } else { "Not met" }}
    >
      <Icon name={if is_met { icons.check } else { icons.x }}/>
    </span>
    "{need} "
    <strong>{found}</strong>
  </li>
}
