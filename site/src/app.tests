// Tests of the page as a whole. Each panel's own tests are beside it, in views/.
import test_tabs { BrowserTab, css, open_tab, wait }
import ./model { cells, edge, seats, win_rate, without }

with test_tabs

test "README.md's example runs as shown" {
  tab = open_tab("/?subject=sovereign")
  expect tab.texts(css(".facts .rate")) == ["82.0%", "81.1%", "49.6%"]
  expect tab.has_text(css(".facts"), "of its 3,646 matches")
  expect tab.texts(css(".call .stamp")) == ["Strong player"]

  tab.click(css(".booth .bench", text: "Bench Halcyon"))
  expect tab.texts(css(".facts .rate"))[0] == "49.6%"
  expect tab.has_text(css(".facts"), "of its 617 matches")
  expect tab.texts(css(".call .stamp")) == ["Neither"]

  tab.click("Reset")
  tab.click("Check Thorn")
  tab.click("Countered by Vex: +18.4 in 1,021 matches")
  expect tab.texts(css(".inspector .name")) == ["Vex", "Thorn"]
  expect tab.texts(css(".inspector .stamp")) == ["Real counter"]
}

test "an update, a stage and a band each narrow the grid, and Reset widens it again" {
  all = seats()
  tab = open_tab("/")
  expect tab.is_disabled("Reset")

  tab.click("2.0")
  var rows = all.filter(it => it.update == :overhaul)
  expect tab.texts(css(".cell")) == cells(rows, edge)

  tab.click("Harbor")
  rows.retain(it => it.stage == :harbor)
  expect tab.texts(css(".cell")) == cells(rows, edge)

  tab.click("Rookie")
  rows.retain(it => it.band == :rookie)
  expect tab.texts(css(".cell")) == cells(rows, edge)
  expect tab.texts(css(".count")) == ["{rows.size / 2} matches"]
  expect tab.count(css(".cell.too_few_matches")) > 0

  tab.click("All updates")
  tab.click("Elite")
  rows = all.filter(it => it.stage == :harbor and it.band == :elite)
  expect tab.texts(css(".cell")) == cells(rows, edge)

  tab.click("Reset")
  expect tab.texts(css(".cell")) == cells(all, edge)
  expect tab.count(css(".cell.too_few_matches")) == 0
}

test "each filter, and each way to bench a player, leaves the other choices alone" {
  chosen = seats()
    .filter(it => it.won and it.update == :overhaul and it.stage == :spire and it.band == :elite)
  tab = open_tab("/?update=launch&stage=dojo&band=regular&benched=0")
  for choice in ["2.0", "Spire", "Elite"] { tab.click(choice) }
  (all, rest) = ("{chosen.size} matches", "{without(chosen, 0).size} matches")
  for bench in [css(".booth .bench"), "Halcyon on the bench"] {
    expect tab.texts(css(".count")) == [rest]
    tab.click("Without Halcyon: bring them back")
    expect tab.texts(css(".count")) == [all]
    tab.click(bench)
  }

  expect tab.texts(css(".count")) == [rest]
}

test "the choices are kept in the address" {
  tab = open_tab("/")
  tab.click("1.1")
  tab.click("Raw wins")
  tab.reload()
  expect tab.attribute("1.1", "aria-pressed") == "true"
  expect tab.texts(css(".cell")) == cells(seats().filter(it => it.update == :hotfix), win_rate)
}

// A test's browser has no Back key, but it does scroll for these, unless the page stops them.
fn scrolls(tab: BrowserTab, control: Str, key: Str) -> Bool {
  tab.focus(css(control))
  wait(1s)
  before = tab.bounding_box(css(".masthead")).y
  tab.press(key)
  wait(1s)
  tab.bounding_box(css(".masthead")).y != before
}

test "the browser gets its shortcuts from every panel, and the grid keeps just the bare arrows" {
  set_time_limit(120s)

  tab = open_tab("/")
  for control in [
    ".filters [aria-label='All stages']",
    ".booth .bench",
    "#cell-brakka-vex",
    "#inspector summary",
    "#homes [aria-label='Skill bands'] .home",
    ".circle-list button:first-child",
    ".culprit:nth-of-type(1) .bench",
    "#players tbody tr:first-child td:last-child button",
    "#answers header button",
  ] {
    expect scrolls(tab, control, "alt+down")
  }

  expect not scrolls(tab, "#cell-brakka-vex", "down")
}

test "no tooltip tells the mouse something that the keyboard can't find out" {
  tab = open_tab(each("/", "/?benched=7&lens=raw&us=sovereign&them=gale"))

  // A button's tooltip comes up with the focus, and an arrow's figure is in the grid too.
  expect tab.count(css("[data-tip]:not(button, .arrow, .dot)")) == 0

  tab.press_in("List the dots", "enter")
  listed = tab.texts(css(".absences li"))
  expect listed.size > 0 and listed.size == tab.count(css(".dot"))
  for line in listed { expect tab.count(css(".dot[data-tip='{line}']")) == 1 }
}

test "a damaged link still leads somewhere" {
  tab = open_tab("/?update=nine&us=nobody")
  expect tab.texts(css(".count")) == ["32,000 matches"]
  tab.visit("/nowhere")
  tab.click("Go to the dashboard")
  expect tab.count(css(".cell")) == 64
}

test "a season or a player that's out of range is ignored" {
  tab = open_tab(each("/?season=0&benched=48", "/?season=10000"))
  expect tab.has_text(css(".masthead"), "Made-up season 1 ·")
  expect tab.texts(css(".count")) == ["32,000 matches"] and tab.count(css(".benched")) == 0
}

test "nothing spills sideways, from the narrowest phone to a laptop" {
  set_time_limit(120s)

  tab = open_tab("/?benched=7&us=sovereign&them=marina")

  // These take in both sides of each width at which the layout changes.
  for width in [320, 360, 480, 640, 641, 800, 1056, 1057, 1280] {
    tab.resize(width, 740)

    // On a phone, the filter bar is two boxes.
    choices = if width <= 640 { ".groups" } else { ".filters" }
    for part in [
      "html", choices, ".summary", ".booth", "#popularity", "#matchups", "#inspector",
      "#homes", "#circles", "#mirages", "#players", "#answers",
    ] {
      expect not tab.overflows_horizontally(css(part))
    }
  }
}

// Whether an element is in the window, and clear of the filters that stick to its top.
fn is_in_sight(tab: BrowserTab, selector: Str, window_height: Int) -> Bool {
  // On a phone, only their summary sticks.
  stuck = if tab.is_visible(css(".summary .chosen")) { css(".summary") } else { css(".filters") }
  (bar, box) = (tab.bounding_box(stuck), tab.bounding_box(css(selector)))
  bar.y + bar.height <= box.y and box.y + box.height <= F64(window_height)
}

test "Show me brings the verdict into sight on a small laptop" {
  tab = open_tab("/")
  tab.resize(1280, 600)
  tab.click("Show me: The specialist")
  expect is_in_sight(tab, "#inspector > header", 600)
}

test "however a matchup is opened, its verdict is in sight in a window of any shape" {
  set_time_limit(120s)

  // A benched player makes the filter bar its tallest, and it wraps differently at each width.
  tab = open_tab("/?benched=7&subject=thorn")
  openers = [
    css("button.counter-pick"),
    css(".mirage .pairing", text: "Mochi over Marina"),
    css(".arrow.lit[data-tip^='Vex'] text"),
  ]
  for (width, height) in [
    (320, 568), (360, 640), (641, 900), (768, 1024), (844, 390), (1024, 768), (1201, 600),
    (1265, 600), (1280, 600),
  ] {
    tab.resize(width, height)
    for opener in openers {
      tab.click(opener)
      expect is_in_sight(tab, "#inspector > header", height)
      expect is_in_sight(tab, "#inspector .finding", height)
    }
  }
}

test "no mix of filters breaks the page" {
  set_time_limit(120s)
  tab = open_tab("/?benched=0")
  for band in ["Rookie", "Regular", "Elite"] {
    tab.click(band)
    for update in ["1.0", "2.1"] {
      tab.click(update)
      for stage in ["Dojo", "Spire"] {
        tab.click(stage)
        expect tab.count(css(".panel")) == 9 and tab.count(css(".cell")) == 64
      }
    }
  }
}

test "clicking about at random breaks nothing" {
  set_time_limit(120s)
  open_tab("/").run_random_steps(50)
}
