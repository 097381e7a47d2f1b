import test_tabs { BrowserTab, css, open_tab, role, wait }
import ./model {
  Seat, cells, doubted, edge, pairing, seats, seats_at, vanishes_without, verdict, win_rate,
  without,
}
import ./rules/arena { handle }

with test_tabs

test "the grid shows every pairing, with skill removed or left in" {
  rows = seats()
  tab = open_tab("/")
  expect tab.texts(css(".count")) == ["32,000 matches"]
  expect tab.texts(css(".cell")) == cells(rows, edge)
  expect tab.count(css(".cell.carried")) == 2
  tab.click("Raw wins")
  expect tab.texts(css(".cell")) == cells(rows, win_rate)

  // The champion's seven leads join the two that beat the ratings.
  expect tab.count(css(".cell.carried")) == 9
  expect tab.attribute(css("#cell-sovereign-vex"), "data-tip")
    == "Sovereign against Vex: rests on Halcyon"
}

test "an update, a stage and a band each narrow the grid, and Reset widens it again" {
  all = seats()
  tab = open_tab("/")
  expect tab.is_disabled("Reset")

  tab.click("2.0")
  var rows = all.filter(it => it.update == :overhaul)
  expect tab.texts(css(".cell")) == cells(rows, edge)

  tab.click("Harbor")
  rows.retain(it => it.stage == :harbor)
  expect tab.texts(css(".cell")) == cells(rows, edge)

  tab.click("Rookie")
  rows.retain(it => it.band == :rookie)
  expect tab.texts(css(".cell")) == cells(rows, edge)
  expect tab.texts(css(".count")) == ["{rows.size / 2} matches"]
  expect tab.count(css(".cell.too_few_matches")) > 0

  tab.click("All updates")
  tab.click("Elite")
  rows = all.filter(it => it.stage == :harbor and it.band == :elite)
  expect tab.texts(css(".cell")) == cells(rows, edge)

  tab.click("Reset")
  expect tab.texts(css(".cell")) == cells(all, edge)
  expect tab.count(css(".cell.too_few_matches")) == 0
}

// What a cell's tooltip says in the grid of raw wins, where every vanishing lead is marked.
fn remark(rows: [Seat]) -> Text {
  if vanishes_without(rows) is some(player) { return "rests on {handle(player)}" }
  match verdict(rows) {
    "Real counter" => "a real counter over {rows.size} matches"
    "Unproven" => "unproven without {handle(doubted(rows) else panic("it has a key player"))}"
    "Too few matches" => "only {rows.size} matches"
    else => "{rows.size} matches"
  }
}

test "just the real counters, the unproven leads and those that rest on one player are marked" {
  set_time_limit(120s)

  stage = each(Stage.harbor, Stage.dojo)
  address = "/?update=overhaul&stage={stage.name}&lens=raw"
  rows = seats_at(address)
  var homes = Map<Text, Text>()
  for cell in ["#cell-thorn-gale", "#cell-cinder-thorn"] { homes[cell] = "in 2.0 to 2.1" }
  homes["#cell-mochi-cinder"] = "in Rookie matches"
  if stage == :harbor { homes["#cell-marina-vex"] = "at the Harbor" }
  tab = open_tab(address)
  for us in Character.all {
    for them in Character.all.filter(it => it != us) {
      (found, cell) = (pairing(rows, us, them), "#cell-{us.name}-{them.name}")
      (is_counter, is_carried) =
        (verdict(found) == "Real counter", vanishes_without(found) is not none)
      is_unproven = verdict(found) == "Unproven"
      home = if homes.get(cell) is some(place) { "; counters only {place}" } else { "" }
      expect tab.attribute(css(cell), "data-tip")
        == "{us.label} against {them.label}: {remark(found)}{home}"
      expect tab.count(css("{cell} .home-mark")) == Int(homes.has(cell))
      expect tab.count(css("{cell}.counter")) == Int(is_counter)
      expect tab.count(css("{cell}.carried")) == Int(is_carried)
      expect tab.count(css("{cell}.unproven")) == Int(is_unproven)
      expect tab.count(css("{cell} > svg")) == Int(is_counter or is_unproven or is_carried)

      // A lead is never more than one of real, unproven and gone.
      expect Int(is_counter) + Int(is_unproven) + Int(is_carried) <= 1
    }
  }

  expect tab.count(css(".cell.unproven")) == Int(stage == :dojo)

  // A figure from too few matches isn't colored as ahead or behind.
  expect tab.count(css(".cell.too_few_matches")) > 0
  expect tab.count(css(".cell.too_few_matches.negative")) == 0
}

test "an unproven lead's mark is spoken, and is in the grid's key" {
  tab = open_tab("/?update=launch&stage=dojo")
  expect tab.name_of(css(".cell.unproven"))
    == "Mochi against Marina: +22.0, unproven without Quasar"
  expect tab.count(css(".cell.unproven svg")) == 1
  expect tab.texts(css("#matchups .key li:has(.unproven)")) == ["Unproven without a key player"]
}

fn is_marked(tab: BrowserTab, cell: Str) -> Bool { tab.count(css("#cell-{cell} .home-mark")) == 1 }

test "a home's mark is on its own side's cell, is spoken, and is in the grid's key" {
  tab = open_tab("/")
  expect tab.count(css(".cell .home-mark")) == 6
  expect is_marked(tab, "cinder-brakka") and not is_marked(tab, "brakka-cinder")
  expect tab.name_of(css("#cell-cinder-brakka"))
    == "Cinder against Brakka: +7.1, a real counter over 1,094 matches; counters only in 1.0"
  expect tab.has_text(css("#matchups .key li:has(.home-mark)"), "Has a home")
}

test "a home is marked unless the filters shut out all of it" {
  tab = open_tab("/?update=finals&us=cinder&them=brakka")
  expect not is_marked(tab, "cinder-brakka") and is_marked(tab, "marina-vex")
  tab.click("Dojo")
  expect not is_marked(tab, "marina-vex") and is_marked(tab, "mochi-cinder")
  tab.click("Elite")
  expect not is_marked(tab, "mochi-cinder")

  tab.visit("/?update=hotfix&through=overhaul")
  expect is_marked(tab, "thorn-gale") and not is_marked(tab, "cinder-brakka")
  tab.visit("/?update=launch&through=hotfix")
  expect is_marked(tab, "cinder-brakka") and not is_marked(tab, "thorn-gale")
}

test "each filter, and each way to bench a player, leaves the other choices alone" {
  chosen = seats()
    .filter(it => it.won and it.update == :overhaul and it.stage == :spire and it.band == :elite)
  tab = open_tab("/?update=launch&stage=dojo&band=regular&benched=0")
  for choice in ["2.0", "Spire", "Elite"] { tab.click(choice) }
  (all, rest) = ("{chosen.size} matches", "{without(chosen, 0).size} matches")
  for bench in [css(".booth .bench"), "Halcyon on the bench"] {
    expect tab.texts(css(".count")) == [rest]
    tab.click("Without Halcyon: bring them back")
    expect tab.texts(css(".count")) == [all]
    tab.click(bench)
  }

  expect tab.texts(css(".count")) == [rest]
}

test "the page gives the bands and the bars as they are" {
  tab = open_tab("/")
  for (band, ratings) in [
    ("Rookie", "under 1400"), ("Regular", "1400 to 1599"), ("Elite", "1600 and up"),
  ] {
    expect tab.attribute(css(".filters [data-tip]", text: band), "data-tip")?.ends_with(ratings)
      == true
  }

  expect tab.has_text(
    css(".method"),
    "It takes 40 matches, 4 players on each side, and an edge of +5,",
  )
  expect tab.has_text(css(".method"), "its other matches, 40 or more, have an edge under +5.")
  expect tab.has_text(css(".method"), "half of the edge has to be left in 20 matches or more")
  expect tab.has_text(
    css(".method"),
    "clear by itself without each key player, who is anyone in a third or more of the matches",
  )
}

test "the choices are kept in the address" {
  tab = open_tab("/")
  tab.click("1.1")
  tab.click("Raw wins")
  tab.reload()
  expect tab.attribute("1.1", "aria-pressed") == "true"
  expect tab.texts(css(".cell")) == cells(seats().filter(it => it.update == :hotfix), win_rate)
}

test "the arrow keys move through the grid, and stop at its edge" {
  tab = open_tab("/")
  tab.click(css("#cell-vex-gale"))
  for key in ["right", "right", "up"] { tab.press(key) }
  expect tab.is_focused(css("#cell-brakka-mochi"))
  expect tab.attribute(css("[aria-selected=true] .cell"), "id") == "cell-brakka-mochi"
}

test "Alt+Left in the grid moves no cell" {
  tab = open_tab("/")
  tab.press_in(css("#cell-brakka-vex"), "alt+left")
  expect tab.attribute(css("[aria-selected=true] .cell"), "id") == "cell-brakka-vex"
  tab.press("left")
  expect tab.attribute(css("[aria-selected=true] .cell"), "id") == "cell-brakka-brakka"
}

test "no arrow key with Alt, Ctrl or Meta moves a cell" {
  tab = open_tab("/")
  tab.focus(css("#cell-brakka-vex"))
  before = tab.address()
  for held in ["alt", "ctrl", "meta", "alt+ctrl", "alt+meta", "ctrl+meta", "ctrl+shift"] {
    for arrow in ["left", "right", "up", "down"] {
      tab.press("{held}+{arrow}")
      expect tab.is_focused(css("#cell-brakka-vex")) and tab.address() == before
    }
  }
}

// A test's browser has no Back key, but it does scroll for these, unless the page stops them.
fn scrolls(tab: BrowserTab, control: Str, key: Str) -> Bool {
  tab.focus(css(control))
  wait(1s)
  before = tab.bounding_box(css(".masthead")).y
  tab.press(key)
  wait(1s)
  tab.bounding_box(css(".masthead")).y != before
}

test "the browser gets its shortcuts from every panel, and the grid keeps just the bare arrows" {
  set_time_limit(120s)

  tab = open_tab("/")
  for control in [
    ".filters [aria-label='All stages']",
    ".booth .bench",
    "#cell-brakka-vex",
    "#inspector summary",
    "#homes [aria-label='Skill bands'] .home",
    ".circle-list button:first-child",
    ".culprit:nth-of-type(1) .bench",
    "#players tbody tr:first-child td:last-child button",
    "#answers header button",
  ] {
    expect scrolls(tab, control, "alt+down")
  }

  expect not scrolls(tab, "#cell-brakka-vex", "down")
}

test "the chosen cell stands out more while it has the keyboard's focus" {
  tab = open_tab("/")
  cell = css("#cell-brakka-vex")
  tab.focus("Skill removed")
  before = tab.bounding_box(cell)
  tab.press("tab")
  expect tab.is_focused(cell) and tab.bounding_box(cell).width > before.width
}

test "the keyboard can find out which ratings a band covers" {
  tab = open_tab("/")
  tab.focus("All skill bands")
  tab.press("tab")
  wait(1s)
  expect tab.texts(role(:tooltip)) == ["The two players' ratings average under 1400"]
}

test "the keyboard can read a dot's figure, even while someone else is on the bench" {
  rest = without(without(pairing(seats(), :brakka, :vex), 0), 1)
  tab = open_tab("/?benched=0")
  tab.press_in("List the dots", "enter")
  expect tab.is_visible("Without Kestrel: {edge(rest)} in {rest.size} matches")
}

test "no tooltip tells the mouse something that the keyboard can't find out" {
  tab = open_tab(each("/", "/?benched=7&lens=raw&us=sovereign&them=gale"))

  // A button's tooltip comes up with the focus, and an arrow's figure is in the grid too.
  expect tab.count(css("[data-tip]:not(button, .arrow, .dot)")) == 0

  tab.press_in("List the dots", "enter")
  listed = tab.texts(css(".absences li"))
  expect listed.size > 0 and listed.size == tab.count(css(".dot"))
  for line in listed { expect tab.count(css(".dot[data-tip='{line}']")) == 1 }
}

test "a damaged link still leads somewhere" {
  tab = open_tab("/?update=nine&us=nobody")
  expect tab.texts(css(".count")) == ["32,000 matches"]
  tab.visit("/nowhere")
  tab.click("Go to the dashboard")
  expect tab.count(css(".cell")) == 64
}

test "a season or a player that's out of range is ignored" {
  tab = open_tab(each("/?season=0&benched=48", "/?season=10000"))
  expect tab.has_text(css(".masthead"), "Made-up season 1 ·")
  expect tab.texts(css(".count")) == ["32,000 matches"] and tab.count(css(".benched")) == 0
}

test "nothing spills sideways, from the narrowest phone to a laptop" {
  set_time_limit(120s)

  tab = open_tab("/?benched=7&us=sovereign&them=marina")

  // These take in both sides of each width at which the layout changes.
  for width in [320, 360, 480, 640, 641, 800, 1056, 1057, 1280] {
    tab.resize(width, 740)

    // On a phone, the filter bar is two boxes.
    choices = if width <= 640 { ".groups" } else { ".filters" }
    for part in [
      "html", choices, ".summary", ".booth", "#popularity", "#matchups", "#inspector",
      "#homes", "#circles", "#mirages", "#players", "#answers",
    ] {
      expect not tab.overflows_horizontally(css(part))
    }
  }
}

// Whether an element is in the window, and clear of the filters that stick to its top.
fn is_in_sight(tab: BrowserTab, selector: Str, window_height: Int) -> Bool {
  // On a phone, only their summary sticks.
  stuck = if tab.is_visible(css(".summary .chosen")) { css(".summary") } else { css(".filters") }
  (bar, box) = (tab.bounding_box(stuck), tab.bounding_box(css(selector)))
  bar.y + bar.height <= box.y and box.y + box.height <= F64(window_height)
}

test "Show me brings the verdict into sight on a small laptop" {
  tab = open_tab("/")
  tab.resize(1280, 600)
  tab.click("Show me: The specialist")
  expect is_in_sight(tab, "#inspector > header", 600)
}

test "however a matchup is opened, its verdict is in sight in a window of any shape" {
  set_time_limit(120s)

  // A benched player makes the filter bar its tallest, and it wraps differently at each width.
  tab = open_tab("/?benched=7&subject=thorn")
  openers = [
    css("button.counter-pick"),
    css(".mirage .pairing", text: "Mochi over Marina"),
    css(".arrow.lit[data-tip^='Vex'] text"),
  ]
  for (width, height) in [
    (320, 568), (360, 640), (641, 900), (768, 1024), (844, 390), (1024, 768), (1201, 600),
    (1265, 600), (1280, 600),
  ] {
    tab.resize(width, height)
    for opener in openers {
      tab.click(opener)
      expect is_in_sight(tab, "#inspector > header", height)
      expect is_in_sight(tab, "#inspector .finding", height)
    }
  }
}

test "no mix of filters breaks the page" {
  set_time_limit(120s)
  tab = open_tab("/?benched=0")
  for band in ["Rookie", "Regular", "Elite"] {
    tab.click(band)
    for update in ["1.0", "2.1"] {
      tab.click(update)
      for stage in ["Dojo", "Spire"] {
        tab.click(stage)
        expect tab.count(css(".panel")) == 9 and tab.count(css(".cell")) == 64
      }
    }
  }
}

test "clicking about at random breaks nothing" {
  set_time_limit(120s)
  open_tab("/").run_random_steps(50)
}

// The tests below read back the lengths, places and colors of what's drawn.
fn has_style(tab: BrowserTab, selector: Str, style: Str) -> Bool {
  tab.attribute(css(selector), "style")?.contains(style) == true
}

test "the bars are as long as the rates beside them" {
  tab = open_tab("/")
  expect tab.texts(css(".facts .rate")) == ["82.0%", "81.1%", "49.6%"]
  expect has_style(tab, ".facts > div:nth-child(1) .meter span", "width: 82%")
  expect has_style(tab, ".facts > div:nth-child(3) .meter span", "width: 49.6%")
  expect tab.texts(css(".rates dd")) == ["56.7%", "42.5%"]
  expect has_style(tab, ".rates > div:first-child .bar", "width: 56.7%")
  expect has_style(tab, ".rates .predicted .bar", "width: 42.5%")
}

test "just the cells that are behind have the color for it" {
  tab = open_tab("/")
  expect tab.texts(css(".cell.negative")) == cells(seats(), edge).filter(it => it.starts_with("−"))
}

test "a vanishing lead runs from its size with the player to its size without" {
  // The axis puts −12 at 4% and +36 at 96%, and this lead goes from +15.4 to +1.1.
  tab = open_tab("/")
  row = ".culprit:nth-of-type(2) .mirage"
  expect tab.texts(css("{row} .change")) == ["edge +15.4 → +1.1"]
  expect has_style(tab, "{row} .even", "left: 27%")
  expect has_style(tab, "{row} .before", "left: 56.5%")
  expect has_style(tab, "{row} .after", "left: 29.1%")
}
