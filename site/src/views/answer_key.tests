import test_tabs { css, open_tab }
import ../model { cells, edge, seats }

with test_tabs

test "everything planted in the first season is found" {
  tab = open_tab("/")
  expect tab.has_text(css("#answers header"), "found 9 of the 9 things")
  expect tab.texts(css(".answer .mark")).all(it => it == "Found")
}

test "Show me replaces whatever filters were on, and opens the matchup" {
  tab = open_tab("/?update=finals&benched=3&lens=raw")
  tab.click("Show me: The long drop")
  expect tab.texts(css(".cell")) == cells(seats().filter(it => it.stage == :spire), edge)
  expect tab.texts(css(".inspector .name")) == ["Gale", "Brakka"]
  expect tab.texts(css(".inspector .stamp")) == ["Real counter"]
  tab.click("Dojo")
  expect tab.texts(css(".inspector .stamp")) == ["No clear edge"]
}

test "a replay is a new season, which a reload keeps" {
  tab = open_tab("/")
  tab.click("Replay with new luck")
  expect tab.has_text(css("#answers header"), "Season 2 is made up")
  expected = cells(seats(season: 2), edge)
  expect tab.texts(css(".cell")) == expected
  tab.reload()
  expect tab.texts(css(".cell")) == expected
}

test "a miss is owned up to, and no filter changes the marks" {
  tab = open_tab("/?season=30&update=finals&stage=dojo&benched=0")
  expect tab.has_text(css("#answers header"), "found 8 of the 9 things")
  expect tab.texts(css(".answer .mark")) == List.filled(8, Text("Found")) + ["Missed"]
}

test "a replay of the last season gives the first, and keeps the filters" {
  tab = open_tab("/?season=9999&stage=spire")
  expect tab.has_text(css("#answers header"), "Season 9999 is made up")
  tab.click("Replay with new luck")
  expect tab.has_text(css("#answers header"), "Season 1 is made up")
  expect tab.texts(css(".filters [aria-pressed=true]")) == ["All", "Spire", "All"]
  expect tab.texts(css(".cell")) == cells(seats().filter(it => it.stage == :spire), edge)
}
