// Every counter as an arrow, with one circle of them picked out.
import icons { Icon }
import ../rules/arena { Character, cast_size }
import ../rules/circles { arrows, find_circles }
import ../rules/grid { Grid }
import ../rules/homes { Home }
import ../rules/overlaps { Overlap, overlap_of, possible_first }
import ./cast { Name, color, symbol }
import ./figures { signed }
import ./home_words { only_at, whereabouts }

const listed_at_first = 6

pub view CircleChart(grid: Grid, homes: List<Home>, on.inspect: (Character, Character)) {
  var wanted = List<Character>()
  var is_listing_all = false
  live counters = grid.counters()
  live circles = possible_first(find_circles(@counters), homes)

  // A filter can break the circle that was picked, and then the first takes its place.
  live shown = if @circles.has(@wanted) { @wanted } else { @circles.first() else [] }
  live listed = if @is_listing_all {
    @circles
  } else {
    @circles.first_items(listed_at_first).list()
  }

  <section class="panel" id="circles">
    <header>
      <hgroup>
        <h2>"Circles of counters"</h2>
        <p>{summary(@counters.size, @circles.size)}</p>
      </hgroup>
    </header>
    <svg
      class="web"
      viewBox="-200 -178 400 356"
      role="img"
      aria-label="An arrow from each character to those it counters"
    >
      // The lit arrows come last, so that they're drawn over the others.
      for pair in @counters.sorted_by(it => arrows(@shown).has(it)) key pair {
        <Arrow
          from={pair.0}
          to={pair.1}
          edge={grid.total(pair.0, pair.1).edge(:adjusted)}
          is_lit={arrows(@shown).has(pair)}
          on.click={on.inspect(pair)}
        />
      }
      for character in Character.all {
        <Node character={character} is_lit={@shown.is_empty() or @shown.has(character)}/>
      }
    </svg>
    <div class="circle-list">
      for place, circle in @listed key circle {
        overlap = overlap_of(circle, homes)
        <button
          aria-pressed={circle == @shown}
          aria-label={describe(circle)}
          aria-describedby={if overlap != :no_homes { "overlap-{place}" }}
          on.click={@wanted = circle}
        >
          <span class="members">
            for i, character in circle key character {
              <span class="member">
                <Name character={character}/>
                <Icon
                  name={if i + 1 < circle.size { icons.chevron_right } else { icons.rotate_ccw }}
                />
              </span>
            }
          </span>
          if where_it_holds(overlap) is some(words) {
            <span class="overlap" class.clash={overlap is :clash(_, _)} id="overlap-{place}">
              {words}
            </span>
          }
        </button>
      }
      if @circles.size > listed_at_first {
        <button class="more" on.click={@is_listing_all = not @is_listing_all}>
          if @is_listing_all { "Show fewer" } else { "Show all {@circles.size}" }
        </button>
      }
    </div>
    if not @shown.is_empty() { <p class="spelled-out">"{describe(@shown)}."</p> }
  </section>
}

fn summary(counters: Int, circles: Int) -> Text {
  if counters == 0 {
    return "Nothing here has the evidence to be a counter. Try a wider filter."
  }

  found = if circles == 0 { "no circle" } else { circles.with_noun("circle", "circles") }
  "{counters.with_noun("real counter", "real counters")}, making {found}. An arrow points at the one that loses."
}

fn describe(circle: [Character]) -> Text {
  arrows(circle).map(((us, them)) => "{us.label} beats {them.label}").join(", ")
}

fn where_it_holds(overlap: Overlap) -> Text? {
  match overlap {
    :no_homes => none
    :shared(scope) => "Only {whereabouts(scope)}"
    :clash(one, other) => "Never at once: {with_home(one)}, and {with_home(other)}"
  }
}

fn with_home(home: Home) -> Text { "{home.us.label} over {home.them.label} is {only_at(home)}" }

data Point { x: F64, y: F64 }

const ring_radius = 132.0
const node_radius = 21.0

// The order of the seats round the ring, which gives the usual circles room to look like shapes.
const seating: [Character] = [:cinder, :brakka, :marina, :vex, :gale, :mochi, :thorn, :sovereign]

fn seat(character: Character) -> Point {
  place = seating.find(character) else panic("every character has a seat")
  angle = (360.0 * F64(place) / F64(cast_size)).to_radians()
  Point { x: 1.15 * ring_radius * angle.sin(), y: -ring_radius * angle.cos() }
}

view Node(character: Character, is_lit: Bool) {
  at = seat(character)

  // A name at the side of the ring moves outward, clear of the arrows from below.
  outward = if at.y.abs() < 1.0 { at.x.sign() * 14.0 } else { 0.0 }

  <g class="node" class.lit={is_lit} transform="translate({at.x.round()} {at.y.round()})">
    <circle r={node_radius} fill={color(character)}/>
    <g transform="translate(-12 -12)"><Icon name={symbol(character)} width="24" height="24"/></g>
    <text y={if at.y < -1.0 { -28 } else { 37 }} x={outward}>
      {character.label}
    </text>
  </g>
}

// An arrow is drawn along the x axis, and then turned to face its target. Clicking it is only a
// shortcut, since the keyboard can reach the same matchup in the grid.
view Arrow(from: Character, to: Character, edge: Int, is_lit: Bool, on.click) {
  (start, end) = (seat(from), seat(to))
  (dx, dy) = (end.x - start.x, end.y - start.y)
  (length, angle) = (dx.hypot(dy).round(), dy.atan2(dx).to_degrees().round_to(1))
  tip = length - node_radius - 4.0

  <g
    class="arrow"
    class.lit={is_lit}
    data-tip="{from.label} counters {to.label} by {signed(edge)}"
    role="presentation"
    on.click={on.click()}
  >
    <g transform="translate({start.x.round()} {start.y.round()}) rotate({angle})">
      <line class="reach" x1={node_radius} x2={tip}/>
      <line class="shaft" x1={node_radius + 4.0} x2={tip - 10.0}/>
      <path d="M {tip} 0 l -13 -6 v 12 z"/>
    </g>
    if is_lit {
      <text x={(start.x + dx * 0.45).round()} y={(start.y + dy * 0.45).round() + 4.0}>
        {signed(edge)}
      </text>
    }
  </g>
}
