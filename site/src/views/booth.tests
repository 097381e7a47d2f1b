import test_tabs { BrowserTab, css, open_tab }
import ../model {
  Seat, blamed, call, doubt_about, doubted, edge, is_clear, predicted_rate, seats, win_rate,
  without,
}
import ../season/secrets { champion, victim }

with test_tabs

test "the unbeatable character turns out to be the champion" {
  rows = seats().filter(it => it.us == :sovereign and it.them != :sovereign)
  part = 100.0 * F64(rows.count(it => it.player == champion)) / F64(rows.size)
  tab = open_tab("/")
  expect tab.texts(css(".take")) == ["“Sovereign is unbeatable!”"]
  expect tab.texts(css(".facts .rate"))
    == [win_rate(rows), predicted_rate(rows), win_rate(without(rows, champion))]
  expect tab.texts(css(".facts .note")) == [
    "of its {rows.size.with_commas()} matches against other characters.",
    "from who was playing, which leaves an edge of {edge(rows)}.",
    "Halcyon played {part.to_fixed(1)}% of those matches.",
  ]
  expect tab.texts(css(".call .stamp")) == ["Strong player"]

  tab.click(css(".booth .bench"))
  expect tab.texts(css(".take")) == ["“Sovereign is nothing special.”"]
  expect tab.texts(css(".call .stamp")) == ["Neither"]
  expect tab.count(css(".booth .bench")) == 0
}

test "any character can be checked, under any filter" {
  rows = seats().filter(it => it.us == :brakka and it.them != :brakka and it.update == :launch)
  tab = open_tab("/")
  tab.click("Check Brakka")
  tab.click("1.0")
  expect tab.texts(css(".take")) == ["“Brakka is hopeless!”"]
  expect tab.texts(css(".facts .rate"))[..2] == [win_rate(rows), predicted_rate(rows)]
}

table reason_for(stamped: Str) -> Str {
  "Strong character" => "It beats the ratings"
  "Strong player"    => "Those wins come from who"
  "Weak character"   => "It falls short of the ratings"
  "Weak player"      => "Those losses come from who"
  "Weak opponent"    => "one opponent losing to it"
  "Strong opponent"  => "one opponent beating it"
  "Unproven"         => "isn't clear without one key player"
  "Neither"          => "too close to the prediction"
  else               => "no telling yet"
}

fn take_on(ours: [Seat], theirs: [Seat]) -> Str {
  if is_clear(theirs, true) { return "is hopeless!" }
  if not is_clear(ours, true) { return "is nothing special." }
  if 10 * ours.count(it => it.won) >= 7 * ours.size { "is unbeatable!" } else { "is top tier!" }
}

fn expect_booth(tab: BrowserTab, rows: [Seat], character: Character) {
  ours = rows.filter(it => it.us == character and it.them != character)
  theirs = rows.filter(it => it.us != character and it.them == character)
  expect tab.texts(css(".take")) == ["“{character.label} {take_on(ours, theirs)}”"]
  expect tab.texts(css(".call .stamp")) == [call(rows, character)]
  expect tab.has_text(css(".call"), reason_for(call(rows, character)))

  counts = List.filled_by(48, player => ours.count(it => it.player == player))
  most = counts.max() else 0
  leading = if is_clear(ours, false) { ours } else { theirs }
  lone = blamed(leading, false)
  key_player = if call(rows, character) == "Unproven" { doubted(leading) } else { none }
  named = lone else key_player else counts.find(most) else 0
  rest = without(ours, named)
  expect tab.texts(css(".facts dt"))[2] == "Without {handle(named)}"
  expect tab.texts(css(".facts .rate"))
    == [win_rate(ours), predicted_rate(ours), if rest.size >= 20 { win_rate(rest) } else { "–" }]

  if key_player is not none {
    expect tab.texts(css(".facts .note"))[2] == doubt_about(ours, named)
    expect tab.texts(css(".booth .bench")) == ["Bench {handle(named)}"]
    return
  }

  had = if lone is none { most } else { ours.size - rest.size }
  part = (1000.0 * F64(had) / F64(ours.size)).round() / 10.0
  did = if lone is none { "played" } else { "was on one side or the other in" }
  expect tab.has_text(css(".facts"), "{handle(named)} {did} {part.to_fixed(1)}% of those matches.")
  expect tab.has_text(css(".facts"), "The edge becomes {edge(rest)}.")
    == (lone is not none and rest.size >= 20)
  expect tab.texts(css(".booth .bench")).map(it => it.contains(handle(named)))
    == List.filled(Int(lone is not none or part > 25.0), true)
}

test "every character gets the right call, and the right facts behind it" {
  set_time_limit(120s)

  // In the fourth view, Vex's lead and Marina's deficit each rest on an opponent.
  // In the fifth, Gale's deficit is unproven.
  // In the last two views, a character's keenest player leaves just 20 matches, and just 18.
  all = seats()
  var seen = Set<Text>()
  for (address, rows) in [
    ("/", all),
    ("/?benched=0", without(all, champion)),
    (
      "/?stage=spire&band=regular",
      all.filter(it => it.stage == :spire and 1400 <= it.average_rating < 1600),
    ),
    (
      "/?stage=spire&band=elite",
      all.filter(it => it.stage == :spire and it.average_rating >= 1600),
    ),
    (
      "/?season=9&update=finals&stage=dojo",
      seats(season: 9).filter(it => it.update == :finals and it.stage == :dojo),
    ),
    (
      "/?update=launch&stage=dojo&band=rookie",
      all.filter(it => it.update == :launch and it.stage == :dojo and it.average_rating < 1400),
    ),
    (
      "/?update=launch&stage=harbor&band=elite",
      all.filter(it => it.update == :launch and it.stage == :harbor and it.average_rating >= 1600),
    ),
    (
      "/?update=launch&stage=foundry&band=regular",
      all.filter(
        it => it.update == :launch and it.stage == :foundry and 1400 <= it.average_rating < 1600
      ),
    ),
  ] {
    tab = open_tab(address)
    for character in Character.all {
      tab.click("Check {character.label}")
      expect_booth(tab, rows, character)
      seen.add(call(rows, character))
    }
  }

  expect seen.size == Call.all.size
}

test "a call that rests on an opponent names them, and shows what's left without them" {
  rows = seats().filter(it => it.us == :vex and it.them != :vex and it.average_rating >= 1600)
  tab = open_tab("/?band=elite&subject=vex")
  expect tab.texts(css(".call .stamp")) == ["Weak opponent"]
  expect tab.texts(css(".facts dt"))[2] == "Without Zugzwang"
  expect tab.texts(css(".facts .rate"))[2] == win_rate(without(rows, victim))
  tab.click(css(".booth .bench"))
  expect tab.texts(css(".call .stamp")) == ["Neither"]
}

test "a character that's only clearly strong with its key player is unproven" {
  tab = open_tab("/?season=10&update=launch")
  expect tab.texts(css(".call .stamp")) == ["Unproven"]
  expect tab.texts(css(".facts .note"))[2]
    == "Halcyon was in 711 of the 881 matches. Without Halcyon, the edge is +7.3 in 170 matches, where +9.6 would be clear."
  tab.click(css(".booth .bench"))
  expect tab.texts(css(".benched")) == ["Without Halcyon"]
}

test "an unproven call with under 40 matches left says that they're too few to tell" {
  tab = open_tab("/?season=23&update=launch&stage=spire&band=elite&subject=mochi")
  expect tab.texts(css(".call .stamp")) == ["Unproven"]
  expect tab.texts(css(".facts .note"))[2]
    == "Quasar was in 113 of the 137 matches, and the 24 left are too few to tell."
}

test "a call that rests on an opponent says so" {
  tab = open_tab("/?band=elite&subject=vex")
  expect tab.texts(css(".call")) == [
    "Weak opponent Those wins come from one opponent losing to it. Zugzwang faced Vex in 360 matches and played it in 36.",
  ]
  tab.visit("/?stage=spire&band=elite&subject=marina")
  expect tab.texts(css(".call")) == [
    "Strong opponent Those losses come from one opponent beating it. Quasar faced Marina in 51 matches and played it in 11.",
  ]
}

test "a call that rests on someone who mostly played the character is that player's" {
  tab = open_tab("/?season=8&update=hotfix&stage=harbor&band=elite&subject=gale")
  expect tab.texts(css(".call")) == ["Weak player Those losses come from who was playing."]
  expect tab.texts(css(".facts dt"))[2] == "Without Zugzwang"
}
