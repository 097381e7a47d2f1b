import test_tabs { css, open_tab }
import ../model { edge, pairing, seats, win_rate, without }
import ../rules/arena { Character }
import ../season/secrets { champion, specialist, victim }

with test_tabs

test "each vanishing advantage is listed under its player, with and without them" {
  rows = seats()
  var expected = List<Text>()
  for them in Character.all[1..] {
    found = pairing(rows, :sovereign, them)
    expected.push("wins {win_rate(found)} → {win_rate(without(found, champion))}")
  }

  for (found, player) in [
    (pairing(rows, :vex, :gale), victim),
    (pairing(rows, :mochi, :marina), specialist),
  ] {
    expected.push("edge {edge(found)} → {edge(without(found, player))}")
  }

  tab = open_tab("/")
  expect tab.texts(css(".culprit h3")) == ["Without Halcyon", "Without Zugzwang", "Without Quasar"]
  expect tab.texts(css(".mirage .change")) == expected

  own = rows.filter(it => it.player == victim and (it.us, it.them) is (:gale, :vex) | (:vex, :gale))
  wins = own.count(it => it.won)
  expect tab.is_visible("who won {wins} of these matches and lost {own.size - wins}")
}

test "a row opens its matchup" {
  tab = open_tab("/")
  tab.click(css(".mirage .pairing", text: "Vex over Gale"))
  expect tab.texts(css(".inspector .name")) == ["Vex", "Gale"]
  expect tab.is_focused(css("#inspector"))
}

test "benching a second player brings the first one back" {
  tab = open_tab("/")
  tab.click(css("#mirages .bench", text: "Bench Halcyon"))
  expect not tab.has_text(css("#mirages"), "Without Halcyon")
  tab.click("Bench Quasar instead")
  expect tab.texts(css(".benched")) == ["Without Quasar"]
  expect tab.has_text(css("#mirages"), "Without Halcyon")
}

test "a few leftover matches aren't turned into a rate" {
  left = without(pairing(seats(), :sovereign, :thorn), champion)
    .count(it => it.update == :launch and it.average_rating >= 1600)
  tab = open_tab("/?update=launch&band=elite")
  expect left < 20
  expect tab.texts(css(".mirage"))
    .any(it => it.starts_with("Sovereign over Thorn") and it.ends_with("→ too few left"))
  tab.visit("/?update=launch&band=rookie&stage=dojo")
  expect tab.is_visible("No advantage of 40 matches or more rests on a single player.")
}
