// A bar for each character's picks, which shows how much of it is one player.
import ../rules/arena { Character, cast_size, handle }
import ../rules/popularity { Picks }
import ./cast { Name, color }
import ./figures { share }

pub view PopularityChart(picks: Picks) {
  live ranking = picks.ranking()

  <section class="panel" id="popularity">
    <header>
      <hgroup>
        <h2>"Who gets picked"</h2>
        <p>"Share of all picks. The bright slice is the character's keenest player."</p>
      </hgroup>
    </header>
    <ol class="bars" style.--rows={cast_size}>
      for place, character in @ranking key character {
        <Bar
          picks={picks}
          character={character}
          most={picks.of(@ranking[0])}
          style.--place={place}
        />
      }
    </ol>
  </section>
}

view Bar(picks: Picks, character: Character, most: Int, ...li) {
  live count = picks.of(character)
  live keenest = picks.fans(character).first()

  <li ...>
    <Name character={character}/>
    <span class="track">
      <span class="bar" style.width="{length(@count, most)}%" style.color={color(character)}>
        if @keenest is some(player) {
          <span class="slice" style.width="{length(picks.by(player, character), @count)}%"></span>
        }
      </span>
    </span>
    <strong class="share">{share(@count, Character.all.sum(it => picks.of(it)))}</strong>
    if @keenest is some(player) {
      own = picks.by(player, character)
      <span class="keenest" class.singled-out={2 * own > @count}>
        "{handle(player)} {share(own, @count)}"
      </span>
    } else {
      <span class="keenest">"Nobody"</span>
    }
  </li>
}

fn length(part: Int, all: Int) -> F64 { (100.0 * F64(part) / F64(max(all, 1))).round_to(1) }
