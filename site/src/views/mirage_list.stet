// The advantages that vanish, under the player whom each of them rests on.
import ../rules/arena { Character, handle }
import ../rules/grid { Grid }
import ../rules/lead { min_bouts }
import ../rules/mirages { Culprit, Mirage, find_culprits }
import ../rules/scope { Scope }
import ../rules/tally { Lens }
import ./bench_button { BenchButton }
import ./cast { Emblem }
import ./figures { is_enough_left, score, tick_label }
import ./scale { Scale }

pub view MirageList(
  grid: Grid,
  scope: Scope,
  on.inspect: (Character, Character),
  on.narrow: Scope,
) {
  live culprits = find_culprits(grid)
  live edges = @culprits.flat_map(culprit => culprit.mirages.flat_map(it => [
    it.total.edge(it.lens),
    edge_left(it) else 0,
  ]))
  live scale = Scale.around(@edges, 10, 4.0, 96.0)

  <section class="panel" id="mirages" tabindex="-1">
    <header>
      <hgroup>
        <h2>"Gone without one player"</h2>
        <p>"Each lead shrinks from the hollow dot to the solid one. The upright line is even."</p>
      </hgroup>
    </header>
    if @culprits.is_empty() {
      <p class="nothing">"No advantage of {min_bouts} matches or more rests on a single player."</p>
    }
    for culprit in @culprits {
      <div class="culprit">
        <header>
          <hgroup>
            <h3>"Without " <span class="singled-out">{handle(culprit.player)}</span></h3>
            <p class="note">{own_record(culprit)}</p>
          </hgroup>
          <BenchButton player={culprit.player} scope={scope} on.narrow={on.narrow(value)}/>
        </header>
        for mirage in culprit.mirages key (mirage.us, mirage.them) {
          <Row mirage={mirage} scale={@scale} on.click={on.inspect((mirage.us, mirage.them))}/>
        }
        for lens in Lens.all if culprit.mirages.any(it => it.lens == lens) {
          <Axis lens={lens} scale={@scale}/>
        }
      </div>
    }
  </section>
}

fn ticks(scale: Scale) -> List<Int> { scale.ticks(50, 6) }

// The rows share one scale, which is read as a win rate or as an edge.
view Axis(lens: Lens, scale: Scale) {
  <div class="axis" aria-hidden="true">
    <span class="title">
      if lens == :raw { "Share of wins" } else { "Edge over the ratings" }
    </span>
    <span class="track">
      for tick in ticks(scale) {
        <span class="tick" style.left="{scale.at(tick)}%">{tick_label(tick, lens)}</span>
      }
    </span>
  </div>
}

fn own_record(culprit: Culprit) -> Text {
  record = culprit.record()
  "who won {record.wins.with_commas()} of these matches and lost {record.losses.with_commas()}"
}

fn edge_left(mirage: Mirage) -> Int? {
  if is_enough_left(mirage.rest) { mirage.rest.edge(mirage.lens) } else { none }
}

view Row(mirage: Mirage, scale: Scale, on.click) {
  before = scale.at(mirage.total.edge(mirage.lens))

  <button class="mirage plain" on.click={on.click()}>
    <span class="pairing">
      <Emblem character={mirage.us}/>"{mirage.us.label} over {mirage.them.label}"
    </span>
    <span class="track" aria-hidden="true">
      for tick in ticks(scale) {
        <span
          class={if tick == 0 { "even" } else { "gridline" }}
          style.left="{scale.at(tick)}%"
        ></span>
      }
      if edge_left(mirage) is some(edge) {
        after = scale.at(edge)
        <span class="fall" style.left="{after}%" style.right="{100.0 - before}%"></span>
        <span class="after" style.left="{after}%"></span>
      }
      <span class="before" style.left="{before}%"></span>
    </span>
    <span class="change">
      <span class="note">
        "{if mirage.lens == :raw { "wins" } else { "edge" }} {score(mirage.total, mirage.lens)} → "
      </span>
      if edge_left(mirage) is none { "too few left" } else { {score(mirage.rest, mirage.lens)} }
    </span>
  </button>
}
