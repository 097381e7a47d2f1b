import test_tabs { css, open_tab }
import ../model { call, edge, predicted_rate, seats, win_rate, without }
import ../season/secrets { champion }

with test_tabs

test "the unbeatable character turns out to be the champion" {
  rows = seats().filter(it => it.us == :sovereign and it.them != :sovereign)
  part = 100.0 * F64(rows.count(it => it.player == champion)) / F64(rows.size)
  tab = open_tab("/")
  expect tab.texts(css(".take")) == ["“Sovereign is unbeatable!”"]
  expect tab.texts(css(".facts .rate"))
    == [win_rate(rows), predicted_rate(rows), win_rate(without(rows, champion))]
  expect tab.texts(css(".facts .note")) == [
    "of its {rows.size.with_commas()} matches against other characters.",
    "from who was playing, which leaves an edge of {edge(rows)}.",
    "Halcyon played {part.to_fixed(1)}% of those matches.",
  ]
  expect tab.texts(css(".call .stamp")) == ["Strong player"]

  tab.click(css(".booth .bench"))
  expect tab.texts(css(".take")) == ["“Sovereign is nothing special.”"]
  expect tab.texts(css(".call .stamp")) == ["Neither"]
  expect tab.count(css(".booth .bench")) == 0
}

test "any character can be checked, under any filter" {
  rows = seats().filter(it => it.us == :brakka and it.them != :brakka and it.update == :launch)
  tab = open_tab("/")
  tab.click("Check Brakka")
  tab.click("1.0")
  expect tab.texts(css(".take")) == ["“Brakka is hopeless!”"]
  expect tab.texts(css(".facts .rate"))[..2] == [win_rate(rows), predicted_rate(rows)]
}

test "every character gets the right call" {
  all = seats()
  var seen = Set<Text>()
  for (address, rows) in [
    ("/", all),
    ("/?benched=0", without(all, champion)),
    (
      "/?stage=spire&band=regular",
      all.filter(it => it.stage == :spire and 1400 <= it.average_rating < 1600),
    ),
    (
      "/?update=launch&stage=dojo&band=rookie",
      all.filter(it => it.update == :launch and it.stage == :dojo and it.average_rating < 1400),
    ),
  ] {
    tab = open_tab(address)
    for character in Character.all {
      tab.click("Check {character.label}")
      expect tab.texts(css(".call .stamp")) == [call(rows, character)]
      seen.add(call(rows, character))
    }
  }

  expect seen.size == Call.all.size
}
