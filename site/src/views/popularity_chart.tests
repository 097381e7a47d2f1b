import test_tabs { BrowserTab, css, open_tab }
import ../model { Seat, seats, seats_at }
import ../rules/arena { Character, handle }
import ./reading { has_style }

with test_tabs

fn percent(part: Int, all: Int) -> F64 { (1000.0 * F64(part) / F64(all)).round() / 10.0 }

fn expect_chart(tab: BrowserTab, rows: [Seat]) {
  ranking = Character.all.sorted_by(character => -rows.count(it => it.us == character))
  most = rows.count(it => it.us == ranking[0])
  expect tab.texts(css(".bars .name")) == ranking.map(it => Text(it.label))
  for place, character in ranking {
    picked = rows.filter(it => it.us == character)
    counts = List.filled_by(48, player => picked.count(it => it.player == player))
    own = counts.max() else 0
    keenest = counts.find(own) else 0
    row = ".bars li:nth-child({place + 1})"
    expect tab.texts(css("{row} .share")) == ["{percent(picked.size, rows.size).to_fixed(1)}%"]
    expect tab.texts(css("{row} .keenest"))
      == ["{handle(keenest)} {percent(own, picked.size).to_fixed(1)}%"]
    expect has_style(tab, "{row} .bar", "width: {percent(picked.size, most)}%")
    expect has_style(tab, "{row} .slice", "width: {percent(own, picked.size)}%")
  }
}

test "the popularity chart is redrawn by an update, a stage and a band" {
  var rows = seats()
  tab = open_tab("/")
  expect_chart(tab, rows)

  tab.click("1.0")
  rows.retain(it => it.update == :launch)
  expect_chart(tab, rows)

  tab.click("Spire")
  rows.retain(it => it.stage == :spire)
  expect_chart(tab, rows)

  tab.click("Regular")
  rows.retain(it => it.band == :regular)
  expect_chart(tab, rows)
}

test "the chart leaves out a benched player's matches" {
  address = "/?benched=10"
  expect_chart(open_tab(address), seats_at(address))
}
