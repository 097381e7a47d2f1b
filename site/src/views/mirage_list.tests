import test_tabs { BrowserTab, css, open_tab, wait }
import ../model {
  Seat, blamed, edge, is_clear, pairing, seats, seats_at, vanishes_without, win_rate, without,
}
import ../rules/arena { Character, Update }
import ../season/secrets { champion, specialist, victim }
import ./reading { has_style }

with test_tabs

test "each vanishing advantage is listed under its player, with and without them" {
  rows = seats()
  var expected = List<Text>()
  for them in Character.all[1..] {
    found = pairing(rows, :sovereign, them)
    expected.push("wins {win_rate(found)} → {win_rate(without(found, champion))}")
  }

  for (found, player) in [
    (pairing(rows, :vex, :gale), victim),
    (pairing(rows, :mochi, :marina), specialist),
  ] {
    expected.push("edge {edge(found)} → {edge(without(found, player))}")
  }

  tab = open_tab("/")
  expect tab.texts(css(".culprit h3")) == ["Without Halcyon", "Without Zugzwang", "Without Quasar"]
  expect tab.texts(css(".mirage .change")) == expected

  own = rows.filter(it => it.player == victim and (it.us, it.them) is (:gale, :vex) | (:vex, :gale))
  wins = own.count(it => it.won)
  expect tab.is_visible("who won {wins} of these matches and lost {own.size - wins}")
}

test "a row opens its matchup" {
  tab = open_tab("/")
  tab.click(css(".mirage .pairing", text: "Vex over Gale"))
  expect tab.texts(css(".inspector .name")) == ["Vex", "Gale"]
  expect tab.is_focused(css("#inspector"))
}

test "benching a second player brings the first one back" {
  tab = open_tab("/")
  tab.click(css("#mirages .bench", text: "Bench Halcyon"))
  expect not tab.has_text(css("#mirages"), "Without Halcyon")
  tab.click("Bench Quasar instead")
  expect tab.texts(css(".benched")) == ["Without Quasar"]
  expect tab.has_text(css("#mirages"), "Without Halcyon")
}

test "a few leftover matches aren't turned into a rate" {
  address = "/?update=launch&band=elite"
  expect without(pairing(seats_at(address), :sovereign, :thorn), champion).size < 20
  tab = open_tab(address)
  expect tab.texts(css(".mirage"))
    .any(it => it.starts_with("Sovereign over Thorn") and it.ends_with("→ too few left"))
  tab.visit("/?update=launch&band=rookie&stage=dojo")
  expect tab.is_visible("No advantage of 40 matches or more rests on a single player.")
}

test "a real counter isn't listed, though most of its raw lead is one player's" {
  rows = pairing(seats(), :gale, :brakka)
  expect (win_rate(rows), win_rate(without(rows, victim))) == ("58.6%", "53.1%")
  expect blamed(rows, true) == victim
  tab = open_tab("/?us=gale&them=brakka")
  expect tab.texts(css(".inspector .stamp")) == ["Real counter"]
  expect tab.has_text(css("#mirages"), "Vex over Gale")
  expect not tab.has_text(css("#mirages"), "Gale over Brakka")
}

// Reads back the whole list: who is blamed, in what order, for what, and what's left of each lead.
// It also opens every row.
fn expect_list(tab: BrowserTab, rows: [Seat]) {
  vanishing = Character.all
    .flat_map(us => Character.all.map(them => pairing(rows, us, them)))
    .filter_map(found => vanishes_without(found).map(player => (player, found)))
  players = Set.of(vanishing.map(it => it.0))
    .keys()
    .sorted_by(player => (-vanishing.count(it => it.0 == player), player))
  expect tab.texts(css(".culprit h3")) == players.map(it => "Without {handle(it)}")
  for place, player in players {
    blamed_for = vanishing.filter(it => it.0 == player).map(it => it.1)
    culprit = ".culprit:nth-of-type({place + 1})"
    expect tab.texts(css("{culprit} .pairing"))
      == blamed_for.map(it => "{it[0].us.label} over {it[0].them.label}")
    expect tab.texts(css("{culprit} .change")) == blamed_for.map(it => change(it, player))

    pairs = blamed_for.map(it => (it[0].us, it[0].them))
    own = rows
      .filter(it => it.player == player)
      .filter(it => pairs.has((it.us, it.them)) or pairs.has((it.them, it.us)))

    (wins, losses) = (own.count(it => it.won), own.count(it => not it.won))
    expect tab.texts(css("{culprit} header .note"))
      == ["who won {wins.with_commas()} of these matches and lost {losses.with_commas()}"]
    for found in blamed_for { expect_evidence(tab, found, player) }
  }
}

// Whichever side a row opens from, the evidence says what's left of that row's lead.
fn expect_evidence(tab: BrowserTab, rows: [Seat], player: Int) {
  rest = without(rows, player)
  left = if is_clear(rows, false) { edge(rest) } else { win_rate(rest) }
  tab.click(css(".mirage .pairing", text: "{rows[0].us.label} over {rows[0].them.label}"))
  words = if rest.size < 20 {
    "the {rest.size} matches left are too few to tell."
  } else {
    "it's {left} in {rest.size} match"
  }

  expect tab.has_text(css("#inspector"), "Without {handle(player)}, {words}")
}

fn change(rows: [Seat], player: Int) -> Text {
  rest = without(rows, player)
  (before, after) = if is_clear(rows, false) {
    ("edge {edge(rows)}", edge(rest))
  } else {
    ("wins {win_rate(rows)}", win_rate(rest))
  }

  "{before} → {if rest.size < 20 { "too few left" } else { after }}"
}

test "the list has just the advantages that vanish, in each update" {
  set_time_limit(120s)

  // Without the champion, Sovereign has 19 matches left against Mochi in 1.0, and 20 in 1.1.
  for address in Update.all.map(update => "/?update={update.name}") + ["/?benched=0"] {
    expect_list(open_tab(address), seats_at(address))
  }
}

test "a player's matches are counted once, if both sides of a pairing rest on them" {
  address = "/?season=524&update=finals"
  tab = open_tab(address)
  expect_list(tab, seats_at(address))
  listed = tab.texts(css(".culprit:nth-of-type(1) .pairing"))
  expect listed.has("Sovereign over Vex") and listed.has("Vex over Sovereign")
}

test "a row shows its lead, though the evidence opens from the other side" {
  address = "/?season=2&update=overhaul"
  rows = pairing(seats_at(address), :sovereign, :gale)
  rest = without(rows, champion)
  tab = open_tab(address)
  tab.click(css(".mirage .pairing", text: "Sovereign over Gale"))
  expect tab.texts(css(".inspector .name")) == ["Gale", "Sovereign"]
  expect tab.has_text(
    css("#inspector"),
    "Sovereign wins {win_rate(rows)} of these. Without Halcyon, it's {win_rate(rest)} in {rest.size} matches.",
  )
  tab.click(css(".inspector .bench"))
  expect tab.texts(css(".benched")) == ["Without Halcyon"]
}

test "the other side's lead has its own bench button, unless that's an unproven lead's player" {
  tab = open_tab("/?season=524&update=finals&us=vex&them=sovereign")
  expect tab.texts(css(".other-side .bench")) == ["Bench Halcyon"]
  tab.visit("/?season=2&update=overhaul&us=gale&them=sovereign")
  expect tab.count(css(".other-side")) == 1 and tab.count(css(".other-side .bench")) == 0
}

test "each player's rows have their scale under them, in wins or in edges" {
  tab = open_tab("/")
  expect tab.texts(css(".culprit:nth-of-type(1) .axis :is(.title, .tick)"))
    == ["Share of wins", "40%", "50%", "60%", "70%", "80%"]
  expect tab.texts(css(".culprit:nth-of-type(2) .axis :is(.title, .tick)"))
    == ["Edge over the ratings", "−10", "0", "+10", "+20", "+30"]
  tab.visit("/?season=524&update=finals")
  expect tab.texts(css(".culprit:nth-of-type(1) .title"))
    == ["Share of wins", "Edge over the ratings"]
}

test "the scale's labels are under the rows' lines, and clear of each other" {
  set_time_limit(120s)

  tab = open_tab("/")
  for width in [320, 641, 1057, 1265] {
    tab.resize(width, 800)
    wait(1s)
    lines =
      tab.bounding_boxes(css(".culprit:nth-of-type(1) .mirage:first-of-type :is(.even, .gridline)"))
    labels = tab.bounding_boxes(css(".culprit:nth-of-type(1) .tick"))
    for i, label in labels {
      expect (label.x + label.width / 2.0 - lines[i].x).abs() < 1.0
      expect i == 0 or not label.overlaps(labels[i - 1])
    }
  }
}

test "a vanishing lead runs from its size with the player to its size without" {
  // The axis puts −12 at 4% and +36 at 96%, and this lead goes from +15.4 to +1.1.
  tab = open_tab("/")
  row = ".culprit:nth-of-type(2) .mirage"
  expect tab.texts(css("{row} .change")) == ["edge +15.4 → +1.1"]
  expect has_style(tab, "{row} .even", "left: 27%")
  expect has_style(tab, "{row} .before", "left: 56.5%")
  expect has_style(tab, "{row} .after", "left: 29.1%")
}
