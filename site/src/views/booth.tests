import test_tabs { BrowserTab, css, open_blank_tab, open_tab }
import ../model {
  Seat, best_counter, both_sides, call, doubt_about, edge, edge_in, home, is_clear, naming, pairing,
  predicted_rate, season_at, seats, seats_at, win_rate, without,
}
import ../season/secrets { champion, victim }
import ./reading { evidence, has_style }

with test_tabs

test "the unbeatable character turns out to be the champion" {
  rows = seats().filter(it => it.us == :sovereign and it.them != :sovereign)
  part = 100.0 * F64(rows.count(it => it.player == champion)) / F64(rows.size)
  tab = open_tab("/")
  expect tab.texts(css(".take")) == ["“Sovereign is unbeatable!”"]
  expect tab.texts(css(".facts .rate"))
    == [win_rate(rows), predicted_rate(rows), win_rate(without(rows, champion))]
  expect tab.texts(css(".facts .note")) == [
    "of its {rows.size.with_commas()} matches against other characters.",
    "from who was playing, which leaves an edge of {edge(rows)}.",
    "Halcyon played {part.to_fixed(1)}% of those matches.",
  ]
  expect tab.texts(css(".call .stamp")) == ["Strong player"]

  tab.click(css(".booth .bench"))
  expect tab.texts(css(".take")) == ["“Sovereign is nothing special.”"]
  expect tab.texts(css(".call .stamp")) == ["Neither"]
  expect tab.count(css(".booth .bench")) == 0
}

test "the booth's bars are as long as the rates above them" {
  tab = open_tab("/")
  expect tab.texts(css(".facts .rate")) == ["82.0%", "81.1%", "49.6%"]
  expect has_style(tab, ".facts > div:nth-child(1) .meter span", "width: 82%")
  expect has_style(tab, ".facts > div:nth-child(3) .meter span", "width: 49.6%")
}

test "any character can be checked, under any filter" {
  rows = seats().filter(it => it.us == :brakka and it.them != :brakka and it.update == :launch)
  tab = open_tab("/")
  tab.click("Check Brakka")
  tab.click("1.0")
  expect tab.texts(css(".take")) == ["“Brakka is hopeless!”"]
  expect tab.texts(css(".facts .rate"))[..2] == [win_rate(rows), predicted_rate(rows)]
}

table reason_for(stamped: Str) -> Str {
  "Strong character" => "It beats the ratings"
  "Strong player"    => "Those wins come from who"
  "Weak character"   => "It falls short of the ratings"
  "Weak player"      => "Those losses come from who"
  "Weak opponent"    => "one opponent losing to it"
  "Strong opponent"  => "one opponent beating it"
  "Unproven"         => "isn't clear without one key player"
  "Neither"          => "too close to the prediction"
  else               => "no telling yet"
}

fn take_on(ours: [Seat], theirs: [Seat]) -> Str {
  if is_clear(theirs, true) { return "is hopeless!" }
  if not is_clear(ours, true) { return "is nothing special." }
  if 10 * ours.count(it => it.won) >= 7 * ours.size { "is unbeatable!" } else { "is top tier!" }
}

fn expect_booth(tab: BrowserTab, rows: [Seat], character: Character) {
  (ours, theirs) = both_sides(rows, character)
  (stamped, named) = (call(rows, character), naming(rows, character))
  expect tab.texts(css(".take")) == ["“{character.label} {take_on(ours, theirs)}”"]
  expect tab.texts(css(".call .stamp")) == [stamped]
  expect tab.has_text(css(".call"), reason_for(stamped))
  expect tab.has_text(css(".call"), "No one player explains them.") == named.is_nobodys

  (name, rest) = (handle(named.player), without(ours, named.player))
  expect tab.texts(css(".facts dt"))[2] == "Without {name}"
  expect tab.texts(css(".facts .rate"))
    == [win_rate(ours), predicted_rate(ours), if rest.size >= 20 { win_rate(rest) } else { "–" }]

  offer = if tab.count(css(".benched")) == 0 { "Bench {name}" } else { "Bench {name} instead" }
  expect tab.texts(css(".booth .bench")) == List.filled(Int(named.is_offered), offer)

  if named.why == :key_player {
    expect tab.texts(css(".facts .note"))[2] == doubt_about(ours, named.player)
    return
  }

  (did, had) = if named.why == :blamed_for_edge or stamped.ends_with("opponent") {
    ("was on one side or the other in", ours.size - rest.size)
  } else {
    ("played", ours.count(it => it.player == named.player))
  }

  part = (1000.0 * F64(had) / F64(ours.size)).round() / 10.0
  expect tab.has_text(css(".facts"), "{name} {did} {part.to_fixed(1)}% of those matches.")
  expect tab.has_text(css(".facts"), "The edge becomes {edge(rest)}.")
    == (named.why == :blamed_for_edge and rest.size >= 20)
}

test "every character gets the right call, and the right facts behind it" {
  set_time_limit(120s)

  // In the fourth view, Vex's lead and Marina's deficit each rest on an opponent.
  // In the fifth, Gale's deficit is unproven.
  // In the last two views, a character's keenest player leaves just 20 matches, and just 18.
  var seen = Set<Text>()
  for address in [
    "/",
    "/?benched=0",
    "/?stage=spire&band=regular",
    "/?stage=spire&band=elite",
    "/?season=9&update=finals&stage=dojo",
    "/?update=launch&stage=dojo&band=rookie",
    "/?update=launch&stage=harbor&band=elite",
    "/?update=launch&stage=foundry&band=regular",
  ] {
    (tab, rows) = (open_tab(address), seats_at(address))
    for character in Character.all {
      tab.click("Check {character.label}")
      expect_booth(tab, rows, character)
      seen.add(call(rows, character))
    }
  }

  expect seen.size == Call.all.size
}

test "a call that rests on an opponent names them, and shows what's left without them" {
  address = "/?band=elite&subject=vex"
  rows = seats_at(address).filter(it => it.us == :vex and it.them != :vex)
  tab = open_tab(address)
  expect tab.texts(css(".call .stamp")) == ["Weak opponent"]
  expect tab.texts(css(".facts dt"))[2] == "Without Zugzwang"
  expect tab.texts(css(".facts .rate"))[2] == win_rate(without(rows, victim))
  tab.click(css(".booth .bench"))
  expect tab.texts(css(".call .stamp")) == ["Neither"]
}

test "a character that's only clearly strong with its key player is unproven" {
  tab = open_tab("/?season=10&update=launch")
  expect tab.texts(css(".call .stamp")) == ["Unproven"]
  expect tab.texts(css(".facts .note"))[2]
    == "Halcyon was in 711 of the 881 matches. Without Halcyon, the edge is +7.3 in 170 matches, where +9.6 would be clear."
  tab.click(css(".booth .bench"))
  expect tab.texts(css(".benched")) == ["Without Halcyon"]
}

test "an unproven call with under 40 matches left says that they're too few to tell" {
  tab = open_tab("/?season=23&update=launch&stage=spire&band=elite&subject=mochi")
  expect tab.texts(css(".call .stamp")) == ["Unproven"]
  expect tab.texts(css(".facts .note"))[2]
    == "Quasar was in 113 of the 137 matches, and the 24 left are too few to tell."
}

test "a call that rests on an opponent says so" {
  tab = open_tab("/?band=elite&subject=vex")
  expect tab.texts(css(".call")) == [
    "Weak opponent Those wins come from one opponent losing to it. Zugzwang faced Vex in 360 matches and played it in 36.",
  ]
  tab.visit("/?stage=spire&band=elite&subject=marina")
  expect tab.texts(css(".call")) == [
    "Strong opponent Those losses come from one opponent beating it. Quasar faced Marina in 51 matches and played it in 11.",
  ]
}

test "a call that rests on someone who mostly played the character is that player's" {
  tab = open_tab("/?season=8&update=hotfix&stage=harbor&band=elite&subject=gale")
  expect tab.texts(css(".call")) == ["Weak player Those losses come from who was playing."]
  expect tab.texts(css(".facts dt"))[2] == "Without Zugzwang"
}

// The third figure's heading and rate, and then the offer of the bench, if there is one.
fn named_in(tab: BrowserTab) -> List<Text> {
  [tab.texts(css(".facts dt"))[2], tab.texts(css(".facts .rate"))[2]]
    + tab.texts(css(".booth .bench"))
}

test "losses that are just skill are put down to the opponent behind them, and not to a helper" {
  tab = open_tab("/?update=launch&band=elite&subject=mochi")
  expect tab.texts(css(".call")) == [
    "Strong opponent Those losses come from one opponent beating it. Halcyon faced Mochi in 89 matches and played it in 0.",
  ]
  expect named_in(tab) == ["Without Halcyon", "49.3%", "Bench Halcyon"]
  expect tab.texts(css(".facts .note"))[2]
    == "Halcyon was on one side or the other in 16.3% of those matches."

  tab.click(css(".booth .bench"))
  expect tab.texts(css(".call .stamp")) == ["Neither"]
  expect tab.texts(css(".facts .rate"))[0] == "49.3%"
  expect tab.texts(css(".facts .note"))[0] == "of its 458 matches against other characters."

  tab.visit("/?band=elite&subject=thorn")
  expect tab.texts(css(".call .stamp")) == ["Strong opponent"]
  expect tab.has_text(css(".call"), "Halcyon faced Thorn in 498 matches")
  expect tab.texts(css(".facts .rate"))[0] == "40.0%"
  expect named_in(tab) == ["Without Halcyon", "46.7%", "Bench Halcyon"]
}

test "wins that are just one player's skill are that player's" {
  (address, name, rate) =
    each(("/", "Halcyon", "49.6%"), ("/?band=regular&subject=gale", "Zugzwang", "47.5%"))
  tab = open_tab(address)
  expect tab.texts(css(".call")) == ["Strong player Those wins come from who was playing."]
  expect named_in(tab) == ["Without {name}", rate, "Bench {name}"]
}

test "losses that hold up without every player are blamed on nobody, and nobody is benched" {
  (query, rate, name, rate_without) = each(
    ("subject=brakka", "41.6%", "Fennec", "41.4%"),
    ("update=finals&stage=foundry&subject=gale", "44.3%", "Zugzwang", "41.1%"),
  )
  tab = open_tab("/?{query}")
  expect tab.texts(css(".call"))
    == ["Weak player Those losses come from who was playing. No one player explains them."]
  expect tab.texts(css(".facts .rate"))[0] == rate
  expect named_in(tab) == ["Without {name}", rate_without]
}

test "wins that hold up without every player are put down to nobody, and nobody is benched" {
  tab = open_tab("/?band=regular&subject=vex")
  expect tab.texts(css(".call"))
    == ["Strong player Those wins come from who was playing. No one player explains them."]
  expect tab.texts(css(".facts .rate"))[0] == "57.0%"
  expect tab.texts(css(".facts .note"))[0] == "of its 2,563 matches against other characters."
  expect named_in(tab) == ["Without Wombat", "56.1%"]
}

test "of two who played a character equally often, the first in the list of players is named" {
  address = "/?update=hotfix&subject=thorn"
  rows = seats_at(address).filter(it => it.us == :thorn and it.them != :thorn)
  expect ["Glitch", "Noodle"].all(name => rows.count(it => handle(it.player) == name) == 148)
  tab = open_tab(address)
  expect named_in(tab) == ["Without Glitch", "47.6%"]
  expect tab.texts(css(".facts .note"))[2] == "Glitch played 8.0% of those matches."
}

fn counter_line(tab: BrowserTab) -> Text { tab.texts(css(".counter-pick")).join(" | ") }

const none_proven = "No proven counter in these matches. Try a wider filter."

const gale_line =
  "Countered by Thorn: +6.5 in 1,506 matches. It holds only in 2.0 to 2.1, where it's +13.3 in 866."

test "the counter-pick follows the character being checked, and always has skill removed" {
  tab = open_tab("/?subject=thorn")
  expect counter_line(tab) == "Countered by Vex: +18.4 in 1,021 matches"
  expect tab.attribute(css(".counter-pick .emblem"), "style")
    == tab.attribute(css("[aria-label='Check Vex'] .emblem"), "style")

  tab.click("Raw wins")
  expect counter_line(tab) == "Countered by Vex: +18.4 in 1,021 matches"
  tab.click("Check Cinder")
  expect counter_line(tab) == "Countered by Marina: +14.7 in 1,198 matches"
}

test "the counter-pick follows the filters, and ends with its home" {
  tab = open_tab("/?subject=brakka")
  expect counter_line(tab) == "Countered by Thorn: +14.5 in 1,269 matches"
  tab.click("1.0")
  expect counter_line(tab) == "Countered by Cinder: +18.6 in 381 matches, only in 1.0"
  expect tab.texts(css("#cell-thorn-brakka")) == ["+17.7"]
}

test "a home has its own figures in the line, unless it's all that the filters choose" {
  (query, line) = each(
    ("subject=gale", gale_line),
    (
      "subject=gale&benched=10",
      "Countered by Thorn: +6.4 in 1,479 matches. It holds only in 2.0 to 2.1, where it's +13.1 in 852.",
    ),
    (
      "subject=gale&benched=10&update=overhaul&through=finals",
      "Countered by Thorn: +13.1 in 852 matches, only in 2.0 to 2.1",
    ),
    ("subject=vex&stage=harbor", "Countered by Marina: +15.2 in 296 matches, only at the Harbor"),
  )
  expect counter_line(open_tab("/?{query}")) == line
}

test "the counter-pick leaves out a home that the filters shut out, as the grid does" {
  tab = open_tab("/?season=3&subject=gale&update=launch&stage=spire&us=thorn&them=gale")
  expect tab.has_text(css(".inspector .homes"), "Thorn counters Gale only in 2.0 to 2.1")
  expect tab.count(css("#cell-thorn-gale .home-mark")) == 0
  expect counter_line(tab) == "Countered by Thorn: +15.7 in 83 matches"
}

test "a tenth of a point decides the counter-pick, ahead of more matches" {
  tab = open_tab("/?subject=thorn&update=overhaul&through=finals")
  expect counter_line(tab) == "Countered by Vex: +17.4 in 582 matches"
  expect tab.name_of(css("#cell-cinder-thorn")).contains("+17.3, a real counter over 705 matches")
  tab.click("2.1")
  expect counter_line(tab)
    == "Countered by Cinder: +17.9 in 355 matches. It holds only in 2.0 to 2.1, where it's +17.3 in 705."
}

test "a tie for the counter-pick goes to the pairing with more matches" {
  tab = open_tab("/?season=6&subject=thorn&update=finals")
  expect counter_line(tab)
    == "Countered by Cinder: +12.8 in 345 matches. It holds only in 2.0 to 2.1, where it's +15.1 in 695."
  expect tab.name_of(css("#cell-vex-thorn")).contains("+12.8, a real counter over 323 matches")
}

test "a mouse, a finger or the keyboard opens the counter-pick's evidence, and keeps the filters" {
  tab = open_tab("/?subject=vex&stage=harbor")
  line = "Countered by Marina: +15.2 in 296 matches, only at the Harbor"
  match each("click", "tap", "enter", "space") {
    "click" => tab.click(line)
    "tap" => tab.tap(line)
    key => tab.press_in(line, key)
  }

  expect tab.is_focused(css("#inspector"))
  expect tab.texts(css(".inspector .name")) == ["Marina", "Vex"]
  expect evidence(tab) == "Real counter, +15.2 in 296"
  expect tab.address() == "/?subject=vex&stage=harbor&us=marina"
}

test "choosing a counter-pick doesn't narrow the filters to its home, or switch the grid" {
  tab = open_tab("/?subject=vex&lens=raw")
  tab.click("Countered by Brakka: +14.2 in 841 matches")
  tab.click("Check Gale")
  tab.click(gale_line)
  expect tab.address() == "/?subject=gale&lens=raw&us=thorn&them=gale"
}

test "a line with a home's figures still opens the evidence for the chosen matches" {
  tab = open_tab("/?subject=vex&stage=harbor&update=launch&through=overhaul")
  tab.click(css("button.counter-pick"))
  expect tab.texts(css(".inspector .name")) == ["Marina", "Vex"]
  expect evidence(tab) == "Real counter, +13.7 in 226"
}

test "the counter-pick follows the bench, and choosing it leaves the bench alone" {
  tab = open_tab("/?subject=marina&benched=10")
  tab.click("Countered by Gale: +15.7 in 1,361 matches")
  expect tab.texts(css(".inspector .name")) == ["Gale", "Marina"]
  expect tab.texts(css(".benched")) == ["Without Quasar"]
}

test "with no real counter, there's nothing to choose, and a filter may be what hides one" {
  (query, line) = each(
    ("subject=sovereign", "No counter here"),
    ("subject=sovereign&benched=0", "No counter here"),
    ("subject=sovereign&update=overhaul&stage=dojo", none_proven),
    ("subject=vex&update=overhaul&stage=foundry", none_proven),
  )
  tab = open_tab("/?{query}")
  expect counter_line(tab) == line
  expect tab.count(css("button.counter-pick, .counter-pick *")) == 0
}

test "only the whole season, less the bench, is ever said to have no counter" {
  set_time_limit(120s)

  tab = open_blank_tab()
  for updates in ["", "&update=hotfix", "&update=hotfix&through=overhaul"] {
    for others in ["", "&stage=dojo", "&band=elite", "&stage=dojo&band=elite"] {
      for bench in ["", "&benched=0"] {
        tab.visit("/?subject=sovereign{updates}{others}{bench}")
        is_whole_season = updates == "" and others == ""
        expect counter_line(tab) == if is_whole_season { "No counter here" } else { none_proven }
      }
    }
  }
}

test "a lead that isn't a real counter is never the counter-pick, however large" {
  (query, cell, lead, line) = each(
    ("subject=gale", "vex-gale", "+15.4, rests on Zugzwang", gale_line),
    ("update=launch&band=rookie", "mochi-sovereign", "+64.2, only 1 match", none_proven),
    ("subject=marina&update=launch&stage=dojo", "mochi-marina", "+22.0, unproven", none_proven),
    ("subject=sovereign", "gale-sovereign", "+1.1, 666 matches", "No counter here"),
  )
  tab = open_tab("/?{query}")
  expect tab.name_of(css("#cell-{cell}")).contains(lead)
  expect counter_line(tab) == line
}

// `rows` are the chosen matches, and `season` has all but the benched player's.
fn expect_counter_line(tab: BrowserTab, season: [Seat], rows: [Seat], subject: Character) {
  best = best_counter(rows, subject) else {
    expect counter_line(tab) == if rows == season { "No counter here" } else { none_proven }
    return
  }

  pick = best[0].us
  start = "Countered by {pick.label}: {edge_in(best)} matches"
  (_, some(place)) = tab.name_of(css("#cell-{pick.name}-{subject.name}"))
      .cut_text("; counters ") else {
    expect counter_line(tab) == start
    return
  }

  // Figures may run on into a home's name only if they're from just that home's matches.
  found = home(pairing(season, pick, subject)) else panic("the grid marks a home")
  expect place.contains(found.name)
  expect counter_line(tab)
    == if best == found.inside {
      "{start}, {place}"
    } else {
      "{start}. It holds {place}, where it's {edge_in(found.inside)}."
    }
}

test "every character's counter-pick is the model's, with a home just where the grid marks one" {
  set_time_limit(120s)

  // The filters are wider than a home, just a home, inside one, and across one.
  for address in [
    "/",
    "/?benched=7",
    "/?band=elite",
    "/?benched=7&stage=harbor",
    "/?update=finals",
    "/?update=launch&band=rookie",
    "/?update=hotfix&through=overhaul&stage=harbor",
  ] {
    (tab, season, rows) = (open_tab(address), season_at(address), seats_at(address))
    for subject in Character.all {
      tab.click("Check {subject.label}")
      expect_counter_line(tab, season, rows, subject)
    }
  }
}

test "on a phone, all of a long counter-pick shows under the call" {
  set_time_limit(120s)

  width = each(320, 390)
  (query, whole_line) = each(
    (
      "subject=cinder&band=rookie",
      "Countered by Mochi: +18.2 in 172 matches, only in Rookie matches",
    ),
    (
      "subject=vex&stage=harbor&update=launch&through=overhaul",
      "Countered by Marina: +13.7 in 226 matches. It holds only at the Harbor, where it's +15.2 in 296.",
    ),
  )
  tab = open_tab("/?{query}")
  tab.resize(width, 800)
  expect counter_line(tab) == whole_line
  expect not tab.overflows_horizontally(css("html, .booth, .counter-pick, .counter-pick > span"))

  (above, line) = (tab.bounding_box(css(".call")), tab.bounding_box(css(".counter-pick")))
  words = tab.bounding_box(css(".counter-pick > span:not(.emblem)"))
  expect above.y + above.height <= line.y and line.x + line.width <= F64(width)
  expect line.y <= words.y and words.y + words.height <= line.y + line.height
}
