import test_tabs { BrowserTab, css, open_blank_tab, open_tab, role, wait }
import ../model { cells, edge, seats_at, without }

with test_tabs

fn pressed(tab: BrowserTab) -> List<Text> { tab.texts(css(".filters [aria-pressed=true]")) }

test "a run in the address works with the other filters and the bench" {
  address = "/?update=hotfix&through=finals"
  var rows = seats_at(address)
  tab = open_tab(address)
  expect pressed(tab) == ["1.1", "2.0", "2.1", "All", "All"]
  expect tab.texts(css(".cell")) == cells(rows, edge)

  for choice in ["Spire", "Regular", "Halcyon on the bench"] { tab.click(choice) }
  tab.reload()
  rows.retain(it => it.stage == :spire and it.band == :regular)
  expect pressed(tab) == ["1.1", "2.0", "2.1", "Spire", "Regular"]
  expect tab.texts(css(".cell")) == cells(without(rows, 0), edge)
}

test "one click chooses one update, even inside a run, and gives the link that it always has" {
  tab = open_tab("/?update=hotfix&through=finals")
  tab.click("2.0")
  expect pressed(tab) == ["2.0", "All", "All"]
  expect tab.address() == "/?update=overhaul"
}

test "a run of all four updates in the address counts as chosen" {
  tab = open_tab("/?update=launch&through=finals")
  expect tab.texts(css(".count")) == ["32,000 matches"]
  expect pressed(tab) == ["1.0", "1.1", "2.0", "2.1", "All", "All"]
  expect tab.texts(css(".counter-pick"))
    == ["No proven counter in these matches. Try a wider filter."]
  tab.click("Reset")
  expect tab.texts(css(".counter-pick")) == ["No counter here"]
}

test "an end that doesn't make a run is ignored" {
  (query, count) = each(
    ("update=overhaul&through=launch", "8,000 matches"),
    ("update=overhaul&through=nine", "8,000 matches"),
    ("through=hotfix", "32,000 matches"),
  )
  expect open_tab("/?{query}").texts(css(".count")) == [count]
}

test "the page gives the bands as they are" {
  tab = open_tab("/")
  for (band, ratings) in [
    ("Rookie", "under 1400"), ("Regular", "1400 to 1599"), ("Elite", "1600 and up"),
  ] {
    expect tab.attribute(css(".filters [data-tip]", text: band), "data-tip")?.ends_with(ratings)
      == true
  }
}

test "the keyboard can find out which ratings a band covers" {
  tab = open_tab("/")
  tab.focus("All skill bands")
  tab.press("tab")
  wait(1s)
  expect tab.texts(role(:tooltip)) == ["The two players' ratings average under 1400"]
}

test "the keyboard chooses a run, which the address keeps" {
  tab = open_tab("/?stage=spire")
  tab.press_in("From update 1.0", "right")
  tab.press("right")
  expect pressed(tab) == ["2.0", "2.1", "Spire", "All"]
  expect tab.address() == "/?stage=spire&update=overhaul&through=finals"
  expect tab.texts(css(".count")) == ["4,092 matches"]

  tab.press_in("To update 2.1", "left")
  expect tab.address() == "/?stage=spire&update=overhaul"
}

test "the handles follow the buttons, and mean all the updates at the season's ends" {
  tab = open_tab("/")
  tab.click("1.1")
  tab.press_in("To update 1.1", "end")
  expect pressed(tab) == ["1.1", "2.0", "2.1", "All", "All"]
  tab.press_in("From update 1.1", "left")
  expect pressed(tab) == ["All", "All", "All"] and tab.is_disabled("Reset")
}

test "a few words just above the handles say what they're for, at any width" {
  tab = open_tab("/")
  tab.resize(each(320, 390, 641, 1280), 800)
  expect tab.is_visible("Drag to choose a run of updates")
  expect not tab.overflows_horizontally(css(".run-hint"))

  (hint, handles) = (tab.bounding_box(css(".run-hint")), tab.bounding_box(css(".run")))
  expect hint.x == handles.x and (handles.y - hint.y - hint.height).abs() < 1.0
}

test "on a phone, every update, stage and band can be chosen with no sideways scrolling" {
  width = each(320, 390)
  tab = open_tab("/")
  tab.resize(width, 800)
  boxes = tab.bounding_boxes(css(".groups button"))
  expect boxes.size == 14
  expect boxes.all(box => box.x >= 0.0 and box.x + box.width <= F64(width) and box.width >= 24.0)
  expect not tab.overflows_horizontally(css("html, .groups, .groups .choices, .groups button"))

  for choice in ["2.1", "Spire", "Elite"] { tab.tap(choice) }
  expect pressed(tab) == ["2.1", "Spire", "Elite"]
}

test "on a phone, only a line that says what's chosen stays on screen, and it leads back" {
  tab = open_tab("/?update=overhaul&through=finals&stage=spire")
  tab.resize(390, 800)
  tab.focus("Replay with new luck")
  (groups, summary) = (tab.bounding_box(css(".groups")), tab.bounding_box(css(".summary")))
  expect groups.y + groups.height < 0.0 and summary.y == 0.0 and summary.height < 48.0
  expect tab.texts(css(".summary .chosen")) == ["2.0 to 2.1 · Spire"]

  tab.click(css(".summary .chosen"))
  expect 0.0 <= tab.bounding_box(css(".groups")).y < 400.0 and tab.is_focused(css(".groups"))
}

fn open_on_touch_screen(address: Str) -> BrowserTab {
  tab = open_blank_tab(browser: "touch")
  tab.add_touch_screen()
  tab.visit(address)
  tab
}

// Scrolls to the grid, and expects just the line that says what's chosen to stay, and to lead back.
fn expect_filters_to_scroll_away(tab: BrowserTab, window_height: Int) {
  tab.focus(css("#cell-mochi-mochi"))
  boxes = tab.bounding_boxes(css(".groups button"))
  expect boxes.size == 14 and boxes.all(box => box.y + box.height < 0.0)
  summary = tab.bounding_box(css(".summary"))
  expect summary.y == 0.0 and summary.height.round() <= 82.0

  tab.tap(css(".summary .chosen"))
  expect tab.is_focused(css(".groups"))
  expect tab.bounding_boxes(css(".groups button"))
    .all(box => 0.0 <= box.y and box.y + box.height <= F64(window_height))
}

test "on a phone held sideways, the filters scroll away too" {
  set_time_limit(120s)

  tab = open_on_touch_screen(each("/", "/?benched=0"))
  for (width, height) in [(667, 375), (844, 390), (932, 430)] {
    tab.resize(width, height)
    expect_filters_to_scroll_away(tab, height)
  }
}

test "on a phone held sideways, an opened matchup leaves no room for filters that have gone" {
  tab = open_on_touch_screen("/?benched=0&subject=thorn")
  tab.resize(667, 375)
  tab.tap(css("button.counter-pick"))
  (summary, panel) = (tab.bounding_box(css(".summary")), tab.bounding_box(css("#inspector")))
  expect summary.y + summary.height <= panel.y < 375.0 / 3.0
}

test "the filters scroll away on any phone, whichever way up, and nothing spills sideways" {
  set_time_limit(120s)

  tab = open_on_touch_screen("/?update=hotfix&through=finals&stage=foundry&band=regular&benched=7")
  for (short, long) in [(360, 640), (360, 800), (375, 667), (411, 1096), (440, 956), (480, 1040)] {
    for (width, height) in [(short, long), (long, short)] {
      tab.resize(width, height)
      expect_filters_to_scroll_away(tab, height)
      expect not tab.overflows_horizontally(css("html, .groups, .summary"))
    }
  }
}

test "the filters stay on screen on any tablet, and in a desktop's window however short" {
  set_time_limit(120s)

  (tablet, desktop) = (open_on_touch_screen("/?benched=0"), open_tab("/?benched=0"))
  for (tab, sizes) in [
    (tablet, [(1080, 810), (810, 1080), (960, 520)]),
    (desktop, [(1280, 800), (1280, 400), (844, 390)]),
  ] {
    for (width, height) in sizes {
      tab.resize(width, height)
      tab.focus("Replay with new luck")
      expect tab.bounding_box(css(".filters")).y == 0.0
      expect tab.is_visible("Spire") and not tab.is_visible(css(".summary .chosen"))
    }
  }
}

type End = first | last

// Drags one end of the run along a path of updates, counted from 1.0. It aims by their buttons,
// which the handles have to line up with. Returns the buttons that were pressed at each stop.
fn drag_end(tab: BrowserTab, end: End, path: [Int], is_finger: Bool = true) -> List<List<Text>> {
  track = css(".run")
  boxes = tab.bounding_boxes(css(".updates button:not(:first-child), .run"))
  (buttons, box) = (boxes[..4], boxes[4])

  // The two handles stand over the two halves of an update's button.
  part = if end == :first { 0.25 } else { 0.75 }
  places = path.map(update => buttons[update].x + part * buttons[update].width - box.x)
  y = box.height / 2.0
  if is_finger {
    tab.finger_down(track, places[0], y)
  } else {
    tab.point_at(track, places[0], y)
    tab.pointer_down()
  }

  var seen = List<List<Text>>()
  for x in places[1..] {
    if is_finger { tab.finger_move(track, x, y) } else { tab.point_at(track, x, y) }
    seen.push(tab.texts(css(".updates [aria-pressed=true]")))
  }

  if is_finger { tab.finger_up() } else { tab.pointer_up() }
  seen
}

test "a mouse or a finger drags a handle to the update that it's lined up with" {
  (is_finger, width) = each((false, 1280), (true, 390))
  tab = open_tab("/")
  tab.resize(width, 800)
  _ = drag_end(tab, :first, [0, 2], is_finger: is_finger)
  expect tab.address() == "/?update=overhaul&through=finals"
  expect tab.texts(css(".count")) == ["16,000 matches"]
}

test "one update is stretched into a run by dragging its second handle" {
  tab = open_tab("/?update=launch")
  expect drag_end(tab, :last, [0, 1, 2], is_finger: false)
    == [["1.0", "1.1"], ["1.0", "1.1", "2.0"]]
  expect tab.address() == "/?update=launch&through=overhaul"
}

test "a finger drags the left handle onto the right handle's update" {
  set_time_limit(120s)

  tab = open_on_touch_screen("/")
  tab.resize(each(390, 1080), 810)
  for (address, from, to, chosen) in [
    ("/?update=overhaul&through=finals", 2, 3, "/?update=finals"),
    ("/", 0, 3, "/?update=finals"),
    ("/?update=launch&through=hotfix", 0, 1, "/?update=hotfix"),
  ] {
    tab.visit(address)
    _ = drag_end(tab, :first, [from, to])
    expect tab.address() == chosen
    expect tab.texts(css(".count")) == ["8,000 matches"]
  }
}

fn address_of(first: Int, last: Int) -> Text {
  if (first, last) == (0, 3) { return "/" }
  through = if first == last { "" } else { "&through={Update.all[last].name}" }
  "/?update={Update.all[first].name}{through}"
}

test "a finger and a mouse take either handle from any run to any update, but not past the other" {
  set_time_limit(480s)

  (is_finger, end) = (each(true, false), each(End.first, End.last))
  tab = if is_finger { open_on_touch_screen("/") } else { open_tab("/") }
  for first in 0..4 {
    for last in first..4 {
      tab.visit(address_of(first, last))
      from = if end == :first { first } else { last }
      for to in 0..4 {
        // It mustn't matter that the other handle was the last to be used.
        tab.focus(
          css(if end == :first { ".run input:last-child" } else { ".run input:first-child" })
        )
        _ = drag_end(tab, end, [from, to], is_finger: is_finger)
        reached = if end == :first { min(to, last) } else { max(to, first) }
        expect tab.address()
          == if end == :first { address_of(reached, last) } else { address_of(first, reached) }
        if reached != from {
          _ = drag_end(tab, end, [reached, from], is_finger: is_finger)
        }

        expect tab.address() == address_of(first, last)
      }
    }
  }
}

test "a finger that only touches the left handle doesn't move it" {
  tab = open_on_touch_screen("/?update=overhaul&through=finals")
  _ = drag_end(tab, :first, [2, 2])
  expect tab.address() == "/?update=overhaul&through=finals"
}

test "a finger on a handle doesn't scroll the page under the filters" {
  tab = open_on_touch_screen("/")
  tab.resize(1080, 810)
  tab.focus(css("#cell-mochi-mochi"))
  before = tab.bounding_box(css(".masthead")).y

  // finger_down would itself scroll the page, to clear the space that's kept for the filters.
  tab.fire_event("From update 1.0", "pointerdown")
  wait(1s)
  expect tab.is_focused("From update 1.0") and tab.bounding_box(css(".masthead")).y == before
}
