// The dashboard. What's chosen on it is kept in the address, so a finding can be shared as a link.
import widgets/tooltips
import ./rules/arena { Character, Player, Stage, Update, player_count }
import ./rules/careers { snapshots }
import ./rules/grid { Grid }
import ./rules/homes { Home, find_homes }
import ./rules/popularity { Picks }
import ./rules/ratings { rate }
import ./rules/scope { Band, Run, Scope }
import ./rules/tally { Lens }
import ./season/answers { Answer }
import ./season/season { Season, next_season, play_season }
import ./views/answer_key { AnswerKey }
import ./views/booth { Booth }
import ./views/circle_chart { CircleChart }
import ./views/figures { matches }
import ./views/filters { Filters }
import ./views/home_list { HomeList }
import ./views/inspector { Inspector }
import ./views/matchup_grid { MatchupGrid }
import ./views/method { Method }
import ./views/mirage_list { MirageList }
import ./views/players { Players }
import ./views/popularity_chart { PopularityChart }

view Dashboard(
  edit season: Season = 1,
  edit update: Update? = none,
  edit through: Update? = none,
  edit stage: Stage? = none,
  edit band: Band? = none,
  edit benched: Player? = none,
  edit subject: Character = :sovereign,
  edit lens: Lens = :adjusted,
  edit us: Character = :brakka,
  edit them: Character = :vex,
) at "/" {
  live bouts = play_season(@season)
  live history = rate(@bouts)
  live trail = snapshots(@bouts)
  live scope = Scope {
    run: read_run(@update, @through),
    stage: @stage,
    band: @band,
    benched: @benched,
  }

  live chosen = @scope.select(@history)
  live picks = Picks(@chosen)
  live grid = Grid(@chosen)
  live homes = find_homes(@history, @benched)
  live marked_homes = @homes.filter(home => home.part.within(@scope) is not none)

  fn narrow(next: Scope) {
    @update = next.run?.first
    @through = if next.run?.last == @update { none } else { next.run?.last }
    (@stage, @band) = (next.stage, next.band)

    // Any write to the bench has the homes found again, which would double the time of a click.
    if @benched != next.benched { @benched = next.benched }
  }

  fn inspect(pair: (Character, Character)) {
    (@us, @them) = pair
    Window.scroll_to("inspector")
    Window.focus("inspector")
  }

  fn visit(home: Home) {
    narrow(home.scope(@benched))
    inspect((home.us, home.them))
  }

  fn show(answer: Answer) {
    narrow(answer.scope)
    @lens = if answer.verdict == :just_skill { :raw } else { :adjusted }
    inspect(answer.pairs[0])
  }

  <title>"Strong Character or Strong Player"</title>
  <main class="page dark">
    <header class="masthead">
      <p class="eyebrow">
        "Made-up season {@season} · {player_count} players · {matches(@history.size)}"
      </p>
      <h1>"Strong character " <span>"or"</span> " strong player?"</h1>
      <p>
        "Rate the players, predict every match, and see which wins are left for the character to explain."
      </p>
    </header>
    <Filters scope={@scope} count={@chosen.size} on.change={narrow(value)}/>
    <div class="pair">
      <Booth
        grid={@grid}
        marked_homes={@marked_homes}
        scope={@scope}
        subject={edit @subject}
        on.inspect={inspect(value)}
        on.narrow={narrow(value)}
      />
      <PopularityChart picks={@picks}/>
    </div>
    <div class="pair trio">
      <MatchupGrid
        grid={@grid}
        marked_homes={@marked_homes}
        lens={edit @lens}
        us={@us}
        them={@them}
        on.pick={(@us, @them) = value}
      />
      <Inspector
        history={@history}
        grid={@grid}
        homes={@homes}
        us={@us}
        them={@them}
        scope={@scope}
        on.narrow={narrow(value)}
        on.pick={(@us, @them) = value}
      />
      <HomeList homes={@homes} benched={@benched} on.choose={visit(value)}/>
    </div>
    <div class="pair level">
      <CircleChart grid={@grid} homes={@homes} on.inspect={inspect(value)}/>
      <MirageList
        grid={@grid}
        scope={@scope}
        on.inspect={inspect(value)}
        on.narrow={narrow(value)}
      />
    </div>
    <Players
      snapshots={@trail}
      chosen={@chosen}
      picks={@picks}
      scope={@scope}
      on.narrow={narrow(value)}
    />
    <AnswerKey
      season={@season}
      history={@history}
      on.show={show(value)}
      on.replay={@season = next_season(@season)}
    />
    <Method/>
    <tooltips.Tooltips/>
  </main>
}

// An address has a run's first update, and has its last only if that's a later one.
fn read_run(update: Update?, through: Update?) -> Run? {
  first = try update
  if through is some(last) and Int(first) < Int(last) { return Run { first, last } }
  Run.only(first)
}

view NotFound() at else {
  <title>"Not found"</title>
  <main class="page dark">
    <h1>"That link doesn't lead to a match"</h1>
    <p><a href="/">"Go to the dashboard"</a></p>
  </main>
}
