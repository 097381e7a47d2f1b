import test_tabs { BrowserTab, css, open_tab }
import ../model { cells, edge, seats, without }

with test_tabs

fn pressed(tab: BrowserTab) -> List<Text> { tab.texts(css(".filters [aria-pressed=true]")) }

test "a run in the address works with the other filters and the bench" {
  var rows = seats().filter(it => it.update != :launch)
  tab = open_tab("/?update=hotfix&through=finals")
  expect pressed(tab) == ["1.1", "2.0", "2.1", "All", "All"]
  expect tab.texts(css(".cell")) == cells(rows, edge)

  for choice in ["Spire", "Regular", "Halcyon on the bench"] { tab.click(choice) }
  tab.reload()
  rows.retain(it => it.stage == :spire and 1400 <= it.average_rating < 1600)
  expect pressed(tab) == ["1.1", "2.0", "2.1", "Spire", "Regular"]
  expect tab.texts(css(".cell")) == cells(without(rows, 0), edge)
}

test "one click chooses one update, even inside a run, and gives the link that it always has" {
  tab = open_tab("/?update=hotfix&through=finals")
  tab.click("2.0")
  expect pressed(tab) == ["2.0", "All", "All"]
  expect tab.address() == "/?update=overhaul"
}

test "an end that doesn't make a run is ignored" {
  (query, count) = each(
    ("update=overhaul&through=launch", "8,000 matches"),
    ("update=overhaul&through=nine", "8,000 matches"),
    ("through=hotfix", "32,000 matches"),
  )
  expect open_tab("/?{query}").texts(css(".count")) == [count]
}
