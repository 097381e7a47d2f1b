import test_tabs { BrowserTab, css, open_tab }
import ../model {
  Seat, cells, doubted, edge, pairing, seats, seats_at, vanishes_without, verdict, win_rate,
}
import ../rules/arena { Stage }

with test_tabs

test "the grid shows every pairing, with skill removed or left in" {
  rows = seats()
  tab = open_tab("/")
  expect tab.texts(css(".count")) == ["32,000 matches"]
  expect tab.texts(css(".cell")) == cells(rows, edge)
  expect tab.count(css(".cell.carried")) == 2
  tab.click("Raw wins")
  expect tab.texts(css(".cell")) == cells(rows, win_rate)

  // The champion's seven leads join the two that beat the ratings.
  expect tab.count(css(".cell.carried")) == 9
  expect tab.attribute(css("#cell-sovereign-vex"), "data-tip")
    == "Sovereign against Vex: rests on Halcyon"
}

// What a cell's tooltip says in the grid of raw wins, where every vanishing lead is marked.
fn expected_remark(rows: [Seat]) -> Text {
  if vanishes_without(rows) is some(player) { return "rests on {handle(player)}" }
  match verdict(rows) {
    "Real counter" => "a real counter over {rows.size} matches"
    "Unproven" => "unproven without {handle(doubted(rows) else panic("it has a key player"))}"
    "Too few matches" => "only {rows.size} matches"
    else => "{rows.size} matches"
  }
}

test "just the real counters, the unproven leads and those that rest on one player are marked" {
  set_time_limit(120s)

  stage = each(Stage.harbor, Stage.dojo)
  address = "/?update=overhaul&stage={stage.name}&lens=raw"
  rows = seats_at(address)
  var homes = Map<Text, Text>()
  for cell in ["#cell-thorn-gale", "#cell-cinder-thorn"] { homes[cell] = "in 2.0 to 2.1" }
  homes["#cell-mochi-cinder"] = "in Rookie matches"
  if stage == :harbor { homes["#cell-marina-vex"] = "at the Harbor" }
  tab = open_tab(address)
  for us in Character.all {
    for them in Character.all.filter(it => it != us) {
      (found, cell) = (pairing(rows, us, them), "#cell-{us.name}-{them.name}")
      (is_counter, is_carried) =
        (verdict(found) == "Real counter", vanishes_without(found) is not none)
      is_unproven = verdict(found) == "Unproven"
      home = if homes.get(cell) is some(place) { "; counters only {place}" } else { "" }
      expect tab.attribute(css(cell), "data-tip")
        == "{us.label} against {them.label}: {expected_remark(found)}{home}"
      expect tab.count(css("{cell} .home-mark")) == Int(homes.has(cell))
      expect tab.count(css("{cell}.counter")) == Int(is_counter)
      expect tab.count(css("{cell}.carried")) == Int(is_carried)
      expect tab.count(css("{cell}.unproven")) == Int(is_unproven)
      expect tab.count(css("{cell} > svg")) == Int(is_counter or is_unproven or is_carried)

      // A lead is never more than one of real, unproven and gone.
      expect Int(is_counter) + Int(is_unproven) + Int(is_carried) <= 1
    }
  }

  expect tab.count(css(".cell.unproven")) == Int(stage == :dojo)

  // A figure from too few matches isn't colored as ahead or behind.
  expect tab.count(css(".cell.too_few_matches")) > 0
  expect tab.count(css(".cell.too_few_matches.negative")) == 0
}

test "an unproven lead's mark is spoken, and is in the grid's key" {
  tab = open_tab("/?update=launch&stage=dojo")
  expect tab.name_of(css(".cell.unproven"))
    == "Mochi against Marina: +22.0, unproven without Quasar"
  expect tab.count(css(".cell.unproven svg")) == 1
  expect tab.texts(css("#matchups .key li:has(.unproven)")) == ["Unproven without a key player"]
}

fn is_marked(tab: BrowserTab, cell: Str) -> Bool { tab.count(css("#cell-{cell} .home-mark")) == 1 }

test "a home's mark is on its own side's cell, is spoken, and is in the grid's key" {
  tab = open_tab("/")
  expect tab.count(css(".cell .home-mark")) == 6
  expect is_marked(tab, "cinder-brakka") and not is_marked(tab, "brakka-cinder")
  expect tab.name_of(css("#cell-cinder-brakka"))
    == "Cinder against Brakka: +7.1, a real counter over 1,094 matches; counters only in 1.0"
  expect tab.has_text(css("#matchups .key li:has(.home-mark)"), "Has a home")
}

test "a home is marked unless the filters shut out all of it" {
  tab = open_tab("/?update=finals&us=cinder&them=brakka")
  expect not is_marked(tab, "cinder-brakka") and is_marked(tab, "marina-vex")
  tab.click("Dojo")
  expect not is_marked(tab, "marina-vex") and is_marked(tab, "mochi-cinder")
  tab.click("Elite")
  expect not is_marked(tab, "mochi-cinder")

  tab.visit("/?update=hotfix&through=overhaul")
  expect is_marked(tab, "thorn-gale") and not is_marked(tab, "cinder-brakka")
  tab.visit("/?update=launch&through=hotfix")
  expect is_marked(tab, "cinder-brakka") and not is_marked(tab, "thorn-gale")
}

test "just the cells that are behind have the color for it" {
  tab = open_tab("/")
  expect tab.texts(css(".cell.negative")) == cells(seats(), edge).filter(it => it.starts_with("−"))
}

test "the arrow keys move through the grid, and stop at its edge" {
  tab = open_tab("/")
  tab.click(css("#cell-vex-gale"))
  for key in ["right", "right", "up"] { tab.press(key) }
  expect tab.is_focused(css("#cell-brakka-mochi"))
  expect tab.attribute(css("[aria-selected=true] .cell"), "id") == "cell-brakka-mochi"
}

test "Alt+Left in the grid moves no cell" {
  tab = open_tab("/")
  tab.press_in(css("#cell-brakka-vex"), "alt+left")
  expect tab.attribute(css("[aria-selected=true] .cell"), "id") == "cell-brakka-vex"
  tab.press("left")
  expect tab.attribute(css("[aria-selected=true] .cell"), "id") == "cell-brakka-brakka"
}

test "no arrow key with Alt, Ctrl or Meta moves a cell" {
  tab = open_tab("/")
  tab.focus(css("#cell-brakka-vex"))
  before = tab.address()
  for held in ["alt", "ctrl", "meta", "alt+ctrl", "alt+meta", "ctrl+meta", "ctrl+shift"] {
    for arrow in ["left", "right", "up", "down"] {
      tab.press("{held}+{arrow}")
      expect tab.is_focused(css("#cell-brakka-vex")) and tab.address() == before
    }
  }
}

test "the chosen cell stands out more while it has the keyboard's focus" {
  tab = open_tab("/")
  cell = css("#cell-brakka-vex")
  tab.focus("Skill removed")
  before = tab.bounding_box(cell)
  tab.press("tab")
  expect tab.is_focused(cell) and tab.bounding_box(cell).width > before.width
}
