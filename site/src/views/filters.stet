// The bar that chooses which matches the whole page is about.
import browser
import icons { Icon }
import widgets/range_slider { Range }
import ../rules/arena { Stage, Update, handle }
import ../rules/scope { Band, Run, Scope }
import ./figures { matches }

pub view Filters(scope: Scope, count: Int, on.change: Scope) {
  <section class="filters" aria-label="Filters">
    <div class="groups" id="choices" tabindex="-1">
      <Choices
        class="updates"
        title="Update"
        all_label="All updates"
        items={Update.all}
        chosen={Update.all.filter(update => scope.run?.has(update) == true)}
        on.choose={on.change(Scope { ..scope, run: value.map(update => Run.only(update)) })}
      >
        view label(update) { {update.label} }
        view more() {
          <RunSlider run={scope.run} on.choose={on.change(Scope { ..scope, run: value })}/>
        }
      </Choices>
      <Choices
        title="Stage"
        all_label="All stages"
        items={Stage.all}
        chosen={Stage.all.filter(stage => scope.stage == stage)}
        on.choose={on.change(Scope { ..scope, stage: value })}
      >
        view label(stage) { {stage.label} }
      </Choices>
      <Choices
        title="Skill"
        all_label="All skill bands"
        items={Band.all}
        tips={Band.all.map(band => "The two players' ratings average {band.ratings}")}
        chosen={Band.all.filter(band => scope.band == band)}
        on.choose={on.change(Scope { ..scope, band: value })}
      >
        view label(band) { {band.label} }
      </Choices>
    </div>
    <div class="summary">
      <button
        class="chosen ghost small"
        aria-label="Go to the filters: {in_brief(scope)}"
        on.click={
          Window.scroll_to("choices")
          Window.focus("choices")
        }
      >
        <Icon name={icons.sliders_horizontal}/>{in_brief(scope)}
      </button>
      if scope.benched is some(player) {
        <button
          class="benched small"
          aria-label="Without {handle(player)}: bring them back"
          on.click={on.change(Scope { ..scope, benched: none })}
        >
          "Without {handle(player)}"<Icon name={icons.x}/>
        </button>
      }
      <span class="count" role="status">{matches(count)}</span>
      <button class="ghost small" disabled={scope == Scope {}} on.click={on.change(Scope {})}>
        "Reset"
      </button>
    </div>
  </section>
}

fn in_brief(scope: Scope) -> Text {
  var chosen = List<Text>()
  if scope.run is some(run) { chosen.push(run.label()) }
  if scope.stage is some(stage) { chosen.push(stage.label) }
  if scope.band is some(band) { chosen.push(band.label) }
  if chosen.is_empty() { "Whole season" } else { chosen.join(" · ") }
}

view Choices<T: Equal + Owned + Copy>(
  title: Str,
  all_label: Str,
  items: [T],
  tips: List<Text> = [],
  chosen: List<T>,
  on.choose: T?,
  label: view(T),
  more: view() = view() {},
  ...div,
) {
  <div class="group" role="group" aria-label={title} ...>
    <span class="eyebrow">{title}</span>
    <div class="choices">
      <button aria-label={all_label} aria-pressed={chosen.is_empty()} on.click={on.choose(none)}>
        "All"
      </button>
      for i, item in items key i {
        <button aria-pressed={chosen.has(item)} data-tip={tips.get(i)} on.click={on.choose(item)}>
          label(item)
        </button>
      }
    </div>
    more()
  </div>
}

const all_updates = Range { low: 0, high: Update.all.size - 1 }

// A handle for each end of the run. With both at the ends of the season, it's all the updates.
view RunSlider(run: Run?, on.choose: Run?) {
  var ends = ends_of(run)
  live held = Run { first: Update.all[@ends.low], last: Update.all[@ends.high] }

  // The buttons, the address and the other panels can choose a run too.
  task follow {
    restart on run

    @ends = ends_of(run)
  }

  <span class="run-hint" id="run-hint">"Drag to choose a run of updates"</span>
  <range_slider.Slider
    class="run"
    aria-label="Run of updates"
    aria-describedby="run-hint"
    low_label="From update {@held.first.label}"
    high_label="To update {@held.last.label}"
    max={all_updates.high}
    value={edit @ends}
    on.pointerdown={focus_handle(event.handle)}
    on.touchstart={measure_handle(event.handle)}
    on.input={on.choose(if @ends == all_updates { none } else { @held })}
  />
}

fn pressed_handle(press: EventHandle) -> HTMLInputElement? {
  browser.event_of(press)?.target?.as<HTMLInputElement>()
}

// The slider stretches the track of the handle that has the focus as far as the other handle. A
// mouse gives a handle the focus by pressing it, but a finger doesn't.
fn focus_handle(press: EventHandle) {
  if pressed_handle(press) is some(input) { input.focus(prevent_scroll: true) }
}

// Chromium then moves the handle to the finger by the track's old width, which makes it jump,
// unless the track is measured first.
fn measure_handle(press: EventHandle) { _ = pressed_handle(press)?.get_bounding_client_rect() }

fn ends_of(run: Run?) -> Range {
  run.map(it => Range { low: Int(it.first), high: Int(it.last) }) else all_updates
}
