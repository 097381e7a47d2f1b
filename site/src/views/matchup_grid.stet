// The grid of every character against every other.
import icons { Icon }
import ../rules/arena { Character, Player, cast_size, handle }
import ../rules/grid { Grid }
import ../rules/homes { Home, home_of }
import ../rules/lead { min_bouts }
import ../rules/mirages { mirage_in }
import ../rules/tally { Lens }
import ../rules/verdict { Ruling }
import ./cast { Emblem }
import ./figures { matches, score }
import ./home_words { only_at }

pub view MatchupGrid(
  grid: Grid,
  marked_homes: List<Home>,
  edit lens: Lens,
  us: Character,
  them: Character,
  on.pick: (Character, Character),
) {
  fn step(press: KeyEvent, down: Int, right: Int) {
    // With one of these held, an arrow is a shortcut of the browser's, such as Back.
    if press.alt or press.ctrl or press.meta { return }
    press.prevent_default()

    row = Character.all[(Int(us) + down).clamp(0, cast_size - 1)]
    column = Character.all[(Int(them) + right).clamp(0, cast_size - 1)]
    on.pick((row, column))
    Window.focus("cell-{row.name}-{column.name}")
  }

  <section class="panel" id="matchups">
    <header>
      <hgroup>
        <h2>"Matchup grid"</h2>
        <p>
          if @lens == :raw {
            "How often each row beat each column, whoever was playing."
          } else {
            "Each row's wins per 100 matches, above or below what ratings predicted."
          }
        </p>
      </hgroup>
      <div class="choices" role="group" aria-label="Figures in the grid">
        <button aria-pressed={@lens == :raw} on.click={@lens = :raw}>"Raw wins"</button>
        <button aria-pressed={@lens == :adjusted} on.click={@lens = :adjusted}>
          "Skill removed"
        </button>
      </div>
    </header>
    <div
      class="matrix"
      role="grid"
      aria-label="Matchups"
      on.keydown.up={step(event, -1, 0)}
      on.keydown.down={step(event, 1, 0)}
      on.keydown.left={step(event, 0, -1)}
      on.keydown.right={step(event, 0, 1)}
    >
      <div role="row">
        <div role="columnheader"><span class="sr-only">"Character"</span></div>
        for column in Character.all {
          <div role="columnheader"><Heading character={column}/></div>
        }
      </div>
      for row in Character.all {
        <div role="row">
          <div role="rowheader"><Heading character={row}/></div>
          for column in Character.all {
            <Cell
              ruling={grid.at(row, column)}
              home={home_of(marked_homes, row, column)}
              lens={@lens}
              is_picked={row == us and column == them}
              on.pick={on.pick((row, column))}
            />
          }
        </div>
      }
    </div>
    <ul class="key note">
      <li><span class="swatch counter"><Icon name={icons.swords}/></span>"Real counter"</li>
      <li>
        <span class="swatch unproven"><Icon name={icons.circle_question_mark}/></span>
        "Unproven without a key player"
      </li>
      <li><span class="swatch carried"><Icon name={icons.user}/></span>"Rests on one player"</li>
      <li>
        <span class="swatch"><HomeMark/></span>
        "Has a home: a counter only in some updates, or one stage or band"
      </li>
      <li><span class="swatch too_few_matches"></span>"Under {min_bouts} matches"</li>
      <li><span class="ramp"></span>"Behind to ahead"</li>
    </ul>
  </section>
}

view Heading(character: Character) {
  <Emblem character={character}/>
  <span class="label">{character.label}</span>
}

view HomeMark() {
  <span class="home-mark"><Icon name={icons.house}/></span>
}

// An edge of this many tenths gets the strongest color.
const full_color_edge = 250

view Cell(ruling: Ruling, home: Home?, lens: Lens, is_picked: Bool, on.pick) {
  live total = ruling.matchup.total
  live is_judged = ruling.verdict is not :mirror | :too_few_matches
  live edge = if @is_judged { @total.edge(lens) } else { 0 }
  live figure = score(@total, lens)
  live linchpin = marked_linchpin(ruling, lens)
  live remarks = remark(ruling, @linchpin)
    + if home is some(found) { "; counters {only_at(found)}" } else { "" }

  (us, them) = (ruling.matchup.us, ruling.matchup.them)

  <div role="gridcell" aria-selected={is_picked}>
    <button
      id="cell-{us.name}-{them.name}"
      class="cell {ruling.verdict.name}"
      class.carried={@linchpin is not none}
      class.negative={@edge < 0}
      style.--heat="{min(@edge.abs(), full_color_edge) * 55 / full_color_edge}%"
      tabindex={if is_picked { 0 } else { -1 }}
      aria-label="{us.label} against {them.label}: {@figure}, {@remarks}"
      data-tip="{us.label} against {them.label}: {@remarks}"
      on.click={on.pick()}
    >
      {@figure}
      if ruling.verdict == :counter { <Icon name={icons.swords}/> }
      if ruling.verdict is :unproven(_) { <Icon name={icons.circle_question_mark}/> }
      if @linchpin is not none { <Icon name={icons.user}/> }
      if home is not none { <HomeMark/> }
    </button>
  </div>
}

// With skill removed, a lead in raw wins has already gone, so it isn't marked there.
fn marked_linchpin(ruling: Ruling, lens: Lens) -> Player? {
  mirage = try mirage_in(ruling.matchup)
  if mirage.lens == :raw and lens == :adjusted { return none }
  mirage.player
}

fn remark(ruling: Ruling, linchpin: Player?) -> Text {
  if linchpin is some(player) { return "rests on {handle(player)}" }
  played = matches(ruling.matchup.total.played())
  match ruling.verdict {
    :mirror => "a mirror match"
    :too_few_matches => "only {played}"
    :unproven(player) => "unproven without {handle(player)}"
    :counter => "a real counter over {played}"
    else => played
  }
}
