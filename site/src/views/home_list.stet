// Every counter that holds in only a part of the season.
import ../rules/arena { Player, Update }
import ../rules/homes { Home }
import ../rules/parts { Part }
import ./cast { Emblem }
import ./figures { EdgeIn }
import ./home_words { goes_by }

pub view HomeList(homes: List<Home>, benched: Player?, on.choose: Home) {
  <section class="panel" id="homes">
    <header>
      <hgroup>
        <h2>"When and where"</h2>
        <p>
          "Counters that have a home, with their edge and matches inside and outside it. {goes_by(benched)}"
        </p>
      </hgroup>
    </header>
    if homes.is_empty() {
      <p class="nothing">"No counter has a home in one run of updates, stage or skill band."</p>
    }
    for title, group in homes.group_by(home => heading(home.part)) {
      <div role="group" aria-label={title}>
        <h3 class="eyebrow">{title}</h3>
        for home in group key (home.us, home.them) {
          <Row home={home} on.click={on.choose(home)}/>
        }
      </div>
    }
  </section>
}

table heading(part: Part) -> Text {
  :run(_)   => "Patch notes"
  :stage(_) => "Stages"
  :band(_)  => "Skill bands"
}

view Row(home: Home, on.click) {
  <button class="home plain" on.click={on.click()}>
    <span class="pairing">
      <Emblem character={home.us}/>"{home.us.label} over {home.them.label}"
    </span>
    <span class="part"><strong>{home.part.label()}</strong>{patch_note(home.part)}</span>
    <span class="inside"><EdgeIn total={home.inside}/>" inside"</span>
    <span class="outside"><EdgeIn total={home.outside}/>" outside"</span>
  </button>
}

// Names the updates that brought and ended a run, where they're within the season.
fn patch_note(part: Part) -> Text {
  :run(run) = part else return ""
  var events = List<Text>()
  if run.first != :launch { events.push("brought by {run.first.label}") }
  if Update.all.get(Int(run.last) + 1) is some(next) { events.push("ended by {next.label}") }
  ", {events.join(" and ")}"
}
