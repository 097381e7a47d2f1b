import test_tabs { BrowserTab, css, open_tab }
import ../model { edge, pairing, seats, verdict }

with test_tabs

const second_circle = "Thorn beats Gale, Gale beats Marina, Marina beats Cinder, Cinder beats Thorn"

test "the shortest circle is picked out, with the edge on each of its arrows" {
  rows = seats()
  tab = open_tab("/")
  expect tab.has_text(css("#circles header"), "10 real counters, making 5 circles.")
  expect tab.count(css(".arrow")) == tab.count(css(".cell.counter"))
  expect tab.texts(css(".spelled-out"))
    == ["Brakka beats Vex, Vex beats Thorn, Thorn beats Brakka."]
  expect tab.texts(css(".node.lit")) == ["Brakka", "Vex", "Thorn"]
  expect tab.texts(css(".arrow.lit text")) == [
    edge(pairing(rows, :brakka, :vex)),
    edge(pairing(rows, :vex, :thorn)),
    edge(pairing(rows, :thorn, :brakka)),
  ]

  // Brakka sits at the upper right and Vex below, so this arrow starts at Brakka and goes
  // down.
  arrow = css(".arrow[data-tip^='Brakka counters Vex'] g")
  expect tab.attribute(arrow, "transform") == "translate(107 -93) rotate(90)"
}

test "a picked circle gives way while a filter breaks it" {
  tab = open_tab("/")
  tab.click(second_circle)
  expect tab.texts(css(".node.lit")) == ["Thorn", "Cinder", "Marina", "Gale"]
  tab.click("1.0")
  expect tab.has_text(css("#circles header"), "6 real counters, making 1 circle.")
  expect tab.texts(css(".node.lit")) == ["Brakka", "Vex", "Thorn"]
  tab.click("2.1")
  expect tab.texts(css(".spelled-out")) == ["{second_circle}."]
}

test "with too little evidence there are no arrows, and the chart says why" {
  tab = open_tab("/?update=launch&stage=dojo&band=rookie")
  expect tab.count(css(".arrow")) == 0
  expect tab.has_text(css("#circles header"), "Nothing here has the evidence to be a counter.")
}

test "an arrow opens its matchup" {
  tab = open_tab("/")
  tab.click(css(".arrow[data-tip^='Thorn counters Brakka'] text"))
  expect tab.texts(css(".inspector .name")) == ["Thorn", "Brakka"]
}

test "there's an arrow for each counter, from the winner to the loser, and for nothing else" {
  rows = seats()
  tab = open_tab("/")
  var counters = 0
  for us in Character.all {
    for them in Character.all.filter(it => it != us) {
      found = pairing(rows, us, them)
      if verdict(found) != "Real counter" { continue }
      counters += 1
      expect tab.count(css(".arrow[data-tip='{us.label} counters {them.label} by {edge(found)}']"))
        == 1
    }
  }

  expect tab.count(css(".arrow")) == counters
}

test "an unproven lead has no arrow, and is in no circle" {
  tab = open_tab("/?band=elite&us=gale&them=brakka")
  expect tab.texts(css(".inspector .stamp")) == ["Unproven"]
  expect tab.count(css(".arrow[data-tip^='Gale counters Brakka']")) == 0
  expect tab.count(css(".arrow[data-tip^='Gale counters Marina']")) == 1
  expect tab.count(css(".circle-list button")) == 2
  expect tab.is_visible("Brakka beats Vex, Vex beats Thorn, Thorn beats Brakka")
  expect tab.is_visible(second_circle)
}

test "a long list of circles can be shown in full" {
  // A season seldom has more than 7 circles, and no other has more than this one's 10.
  (season, circles) = each((120, 7), (1912, 10))
  tab = open_tab("/?season={season}")
  listed = css(".circle-list [aria-pressed]")
  expect tab.count(listed) == 6
  tab.click("Show all {circles}")
  expect tab.count(listed) == circles
  tab.click("Show fewer")
  expect tab.count(listed) == 6
}

// Each circle's characters, and then what it says of their homes.
fn listed(tab: BrowserTab) -> List<Text> {
  List.filled_by(tab.count(css(".circle-list [aria-pressed]")), i => {
    button = ".circle-list button:nth-child({i + 1})"
    tab.texts(css("{button} .name, {button} .overlap")).join(", ")
  })
}

test "each circle names its characters, and says where their homes overlap" {
  tab = open_tab("/")
  expect listed(tab) == [
    "Brakka, Vex, Thorn",
    "Brakka, Vex, Thorn, Gale, Only in 2.0 to 2.1 on the Spire",
    "Vex, Thorn, Gale, Marina, Only in 2.0 to 2.1 at the Harbor",
    "Thorn, Gale, Marina, Cinder, Only in 2.0 to 2.1",
    "Brakka, Vex, Thorn, Gale, Marina, Cinder, Never at once: Cinder over Brakka is only in 1.0, and Thorn over Gale is only in 2.0 to 2.1",
  ]

  described_by = tab.attribute(second_circle, "aria-describedby") else "none"
  expect tab.texts(css("#{described_by}")) == ["Only in 2.0 to 2.1"]
}

test "a circle that never holds at once is listed after the others" {
  // By length and then by its characters, this one would come sixth.
  tab = open_tab("/?season=120")
  expect tab.count(css(".clash")) == 0
  tab.click("Show all 7")
  expect listed(tab)[6].starts_with("Brakka, Vex, Thorn, Gale, Marina, Cinder, Never at once:")
}
