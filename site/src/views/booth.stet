// Checks what the commentators say about a character.
import icons { Icon }
import ../rules/arena { Character, Player, handle }
import ../rules/call { Call, Role, make_call }
import ../rules/counter_pick { counter_pick }
import ../rules/grid { Grid }
import ../rules/homes { Home, home_of }
import ../rules/lead { leads }
import ../rules/reputation { Reputation }
import ../rules/scope { Scope }
import ../rules/tally { Tally }
import ./bench_button { BenchButton }
import ./cast { Emblem, color }
import ./doubt { why_unproven }
import ./figures { is_enough_left, matches, percent, score_in, share, signed }
import ./home_words { only_at }

pub view Booth(
  grid: Grid,
  marked_homes: List<Home>,
  scope: Scope,
  edit subject: Character,
  on.inspect: (Character, Character),
  on.narrow: Scope,
) {
  live reputation = Reputation(grid, @subject)
  live total = @reputation.total
  live judgment = make_call(@reputation)
  live call = @judgment.call

  <section class="panel booth" tabindex="-1" style.--accent={color(@subject)}>
    <header>
      <span class="eyebrow on-air"><Icon name={icons.mic}/>"The commentators say"</span>
      <div class="subjects" role="group" aria-label="Character to check">
        for character in Character.all {
          <button
            class="plain"
            aria-label="Check {character.label}"
            data-tip={character.label}
            aria-pressed={character == @subject}
            on.click={@subject = character}
          >
            <Emblem character={character}/>
          </button>
        }
      </div>
    </header>
    <h2 class="take">"“" <span>{@subject.label}</span> " {hot_take(@total)}”"</h2>
    if @judgment.named is some(player) {
      <dl class="facts">
        <Fact label="It wins" rate={@total.win_rate()}>
          "of its {matches(@total.played())} against other characters."
        </Fact>
        <Fact label="Ratings predicted" rate={@total.predicted_rate()}>
          "from who was playing, which leaves an edge of {signed(@total.edge(:adjusted))}."
        </Fact>
        <Without reputation={@reputation} player={player} role={@judgment.role}/>
      </dl>
    }
    <footer>
      <p class="call">
        <span class="stamp {@call.name}">{stamp(@call)}</span>
        " {reason(@call)}"
        if @judgment.is_shared_skill { " No one player explains them." }
        if @call is :weak_opponent | :strong_opponent and @judgment.named is some(player) {
          " {handle(player)} faced {@subject.label} in {matches(@reputation.faced_by(player))}"
          " and played it in {@reputation.played_by[player].with_commas()}."
        }
      </p>
      if @judgment.offers_bench and @judgment.named is some(player) {
        <BenchButton player={player} scope={scope} on.narrow={on.narrow(value)}/>
      }
    </footer>
    <CounterLine
      grid={grid}
      marked_homes={marked_homes}
      scope={scope}
      subject={@subject}
      on.choose={on.inspect((value, @subject))}
    />
  </section>
}

view CounterLine(
  grid: Grid,
  marked_homes: List<Home>,
  scope: Scope,
  subject: Character,
  on.choose: Character,
) {
  if counter_pick(grid, subject) is some(pick) {
    <button class="counter-pick plain" on.click={on.choose(pick.character)}>
      <Emblem character={pick.character}/>
      <span>
        "Countered by " <strong>{pick.character.label}</strong>
        ": " <strong class="ahead">{signed(pick.edge)}</strong>
        " in {matches(pick.played)}"
        if home_of(marked_homes, pick.character, subject) is some(home) {
          {home_ending(home, scope)}
        }
      </span>
      <Icon name={icons.chevron_right}/>
    </button>
  } else if scope.has_filter() {
    <p class="counter-pick">"No proven counter in these matches. Try a wider filter."</p>
  } else {
    <p class="counter-pick">"No counter here"</p>
  }
}

// The figures before this are for the chosen matches, so a home that has others gets its own.
fn home_ending(home: Home, scope: Scope) -> Text {
  if home.is_chosen(scope) { return ", {only_at(home)}" }
  ". It holds {only_at(home)}, where it's {score_in(home.inside, :adjusted)}."
}

view Without(reputation: Reputation, player: Player, role: Role) {
  (rest, played) = (reputation.without[player], reputation.total.played())
  is_enough = is_enough_left(rest)

  <Fact label="Without {handle(player)}" rate={if is_enough { rest.win_rate() } else { none }}>
    if not is_enough {
      "Too few are left. "
    } else if role is :linchpin(:adjusted, _) {
      "The edge becomes {signed(rest.edge(:adjusted))}. "
    }
    match role {
      :linchpin(:adjusted, _)
        | :linchpin(
          :raw, true,
        ) => "{handle(player)} was on one side or the other in {share(played - rest.played(), played)} of those matches."
      :linchpin(:raw, false)
        | :keenest => "{handle(player)} played {share(reputation.played_by[player], played)} of those matches."
      :key_player => "{why_unproven(player, reputation.total, rest)}"
    }
  </Fact>
}

view Fact(label: Str, rate: Int?, children: view()) {
  <div>
    <dt class="eyebrow">{label}</dt>
    <dd class="rate">
      if rate is some(known) { {percent(known)} } else { "–" }
    </dd>
    <dd class="meter" aria-hidden="true"><span style.width="{F64(rate else 0) / 10.0}%"></span></dd>
    <dd class="note">children()</dd>
  </div>
}

// The commentators go by raw wins alone.
fn hot_take(total: Tally) -> Str {
  if leads(total, :raw) {
    return if total.win_rate() >= 700 { "is unbeatable!" } else { "is top tier!" }
  }

  if leads(total.flipped(), :raw) { "is hopeless!" } else { "is nothing special." }
}

table stamp(call: Call) -> Str {
  :too_few_matches  => "Too few matches"
  :strong_character => "Strong character"
  :strong_player    => "Strong player"
  :weak_character   => "Weak character"
  :weak_player      => "Weak player"
  :weak_opponent    => "Weak opponent"
  :strong_opponent  => "Strong opponent"
  :unproven         => "Unproven"
  :ordinary         => "Neither"
}

table reason(call: Call) -> Str {
  :too_few_matches  => "There's no telling yet. Try a wider filter."
  :strong_character => "It beats the ratings, whoever is left out."
  :strong_player    => "Those wins come from who was playing."
  :weak_character   => "It falls short of the ratings, whoever is left out."
  :weak_player      => "Those losses come from who was playing."
  :weak_opponent    => "Those wins come from one opponent losing to it."
  :strong_opponent  => "Those losses come from one opponent beating it."
  :unproven         => "It may be the character, but it isn't clear without one key player."
  :ordinary         => "Overall, it's too close to the prediction to call."
}
