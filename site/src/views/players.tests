import test_tabs { BrowserTab, css, open_tab, wait }
import ../model { Seat, seats, seats_at, win_rate }
import ../season/secrets { champion, specialist }
import ../rules/arena { handle }

with test_tabs

fn last_rating(rows: [Seat]) -> Int { rows.last()?.rating_after else 1500 }

test "the champion tops the ladder, with the rating and record of the chosen update" {
  var rows = seats().filter(it => it.player == champion)
  tab = open_tab("/")
  first_row = css("#players tbody tr:first-child td")
  expect tab.texts(first_row)[..6]
    == ["1", "Halcyon", "{last_rating(rows)}", "Sovereign", rows.size.with_commas(), win_rate(rows)]

  tab.click("1.1")
  rows.retain(it => it.update == :hotfix)
  expect tab.texts(first_row)[..6]
    == ["1", "Halcyon", "{last_rating(rows)}", "Sovereign", "{rows.size}", win_rate(rows)]
  expect tab.texts(css(".era.chosen")) == ["Update 1.1"]
}

test "a run's ladder has the ratings from its end, and the records from all of it" {
  address = "/?update=hotfix&through=overhaul"
  rows = seats_at(address).filter(it => it.player == champion)
  tab = open_tab(address)
  expect tab.texts(css("#players tbody tr:first-child td"))[..6]
    == ["1", "Halcyon", "{last_rating(rows)}", "Sovereign", rows.size.with_commas(), win_rate(rows)]
  expect tab.has_text(css("#players header"), "from the end of update 2.0.")
  expect tab.texts(css(".era.chosen")) == ["Update 1.1", "Update 2.0"]
}

test "a player can be found, followed, benched and brought back" {
  rating = last_rating(seats().filter(it => it.player == specialist))
  tab = open_tab("/")
  tab.type("Find a player", "quas")
  wait(1s)
  tab.click("Quasar")
  expect tab.texts(css("#players header strong")) == ["Quasar"]

  // The axis runs from 2100 at the top to 1100 at the bottom.
  expect tab.texts(css(".gridline span")) == ["1100", "1300", "1500", "1700", "1900", "2100"]
  line = tab.attribute(css("polyline.followed"), "points") else ""
  expect line.starts_with("0,60 ")
    and line.ends_with(" 100,{(F64(2100 - rating) / 10.0).round_to(1)}")

  tab.click("Quasar on the bench")
  expect tab.texts(css("#players tbody td"))[2..6] == ["{rating}", "–", "0", "–"]
  tab.click("Quasar on the bench")
  expect tab.texts(css(".count")) == ["32,000 matches"]
}

test "the ladder is in order of rating" {
  rows = seats()
  order = List
    .filled_by(48, player => (-last_rating(rows.filter(it => it.player == player)), player))
    .sorted()
  expect open_tab("/").texts(css("#players tbody .link"))
    == order[..8].map(it => Text(handle(it.1)))
}

// A row's rank, name and share of wins.
fn standing(tab: BrowserTab, row: Int) -> List<Text> {
  cells = tab.texts(css("#players tbody tr:nth-child({row}) td"))
  [cells[0], cells[1], cells[5]]
}

test "sorting the ladder by wins leaves each player's rank as it was" {
  tab = open_tab("/")
  tab.click("Won")
  expect standing(tab, 1) == ["46", "Socks", "28.6%"]
  expect tab.texts(css("#players tbody td"))[4] == "969"
  tab.click("Won")
  expect standing(tab, 1) == ["1", "Halcyon", "88.5%"]
  expect standing(tab, 2) == ["3", "Oddsock", "63.7%"]
}
