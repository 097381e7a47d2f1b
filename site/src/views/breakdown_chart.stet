// A bar for a pairing's edge in each update, stage and band.
import icons { Icon }
import ../rules/arena { Character }
import ../rules/breakdown { Bar, break_down }
import ../rules/lead { min_bouts }
import ../rules/parts { Part }
import ../rules/ratings { Rated }
import ../rules/scope { Scope }
import ./figures { EdgeIn, score_in_matches }
import ./scale { Scale }

pub view BreakdownChart(
  history: List<Rated>,
  scope: Scope,
  us: Character,
  them: Character,
  on.narrow: Scope,
) {
  live bars = break_down(history, scope, us, them)
  live scale = Scale.around(@bars.map(bar => bar.total.edge(:adjusted)) + [-50, 50], 50, 0.0, 100.0)

  <figure class="breakdown">
    <figcaption>
      <span class="eyebrow">"By update, stage and skill"</span>
      <span class="note">"{us.label}'s edge and matches, with the other filters kept."</span>
    </figcaption>
    for title, group in @bars.group_by(bar => heading(bar.part)) {
      <div class="set" role="group" aria-label="By {title}">
        <span class="eyebrow" aria-hidden="true">{title}</span>
        for bar in group {
          <Row
            bar={bar}
            scale={@scale}
            is_chosen={bar.part.chosen_in(scope) == scope}
            on.click={on.narrow(bar.part.chosen_in(scope))}
          />
        }
      </div>
    }
    <ul class="key note">
      <li><Icon name={icons.swords}/>"Real counter, for the side that's ahead"</li>
      <li><span class="swatch"></span>"Under {min_bouts} matches"</li>
    </ul>
  </figure>
}

table heading(part: Part) -> Text {
  :run(_)   => "update"
  :stage(_) => "stage"
  :band(_)  => "skill"
}

view Row(bar: Bar, scale: Scale, is_chosen: Bool, on.click) {
  (edge, played) = (bar.total.edge(:adjusted), bar.total.played())

  <button
    class="part plain"
    class.counter={bar.countering is not none}
    class.thin={played < min_bouts}
    class.negative={edge < 0}
    aria-label="{bar.part.label()}: {score_in_matches(bar.total, :adjusted)}{remark(bar)}"
    aria-pressed={is_chosen}
    on.click={on.click()}
  >
    <span class="label">{bar.part.label()}</span>
    <span class="track">
      <span
        class="bar"
        style.left="{scale.at(min(edge, 0))}%"
        style.right="{(100.0 - scale.at(max(edge, 0))).round_to(1)}%"
      ></span>
      <span class="even" style.left="{scale.at(0)}%"></span>
    </span>
    <span class="figure">
      if bar.countering is not none { <Icon name={icons.swords}/> }
      <EdgeIn total={bar.total}/>
    </span>
  </button>
}

fn remark(bar: Bar) -> Text {
  if bar.countering is some(character) { return ", a real counter for {character.label}" }
  if bar.total.played() < min_bouts { ", too few to call" } else { "" }
}
