import test_tabs { BrowserTab, css, open_tab }
import ../model {
  Seat, blamed, cells, doubt_about, doubted, edge, head_counts, is_clear, matches_of, pairing,
  predicted_rate, seats, seats_at, verdict, vanishes_without, win_rate, without,
}
import ../rules/arena { Update }
import ../rules/helpers { crowd }
import ../season/secrets { champion, specialist, victim }
import ./reading { evidence, has_style }

with test_tabs

test "a counter shows its evidence, from the winner's side" {
  rows = pairing(seats(), :vex, :thorn)
  wins = rows.count(it => it.won)
  (ours, theirs) = (Set.of(rows.map(it => it.player)), Set.of(rows.map(it => it.rival)))
  tab = open_tab("/")
  tab.click(css("#cell-thorn-vex"))
  expect tab.texts(css(".inspector .name")) == ["Vex", "Thorn"]
  expect tab.texts(css(".inspector .stamp")) == ["Real counter"]
  expect tab.texts(css(".rates dt")) == ["Won {wins}, lost {rows.size - wins}", "Ratings predicted"]
  expect tab.texts(css(".rates dd")) == [win_rate(rows), predicted_rate(rows)]
  expect tab.texts(css(".checklist strong"))
    == [rows.size.with_commas(), "{ours.size} and {theirs.size}", edge(rows), "Yes", "Yes"]
  expect tab.count(css(".checklist .ahead")) == 5

  players = Set.of(rows.flat_map(it => [it.player, it.rival]))
  var edges = List<Text>()
  for player in players {
    rest = without(rows, player)
    edges.push(edge(rest))
    tip = "Without {handle(player)}: {edge(rest)} in {rest.size.with_commas()} matches"
    expect tab.count(css(".absences .dot[data-tip='{tip}']")) == 1
  }

  edges.sort()
  expect tab.count(css(".absences .dot")) == players.size
  expect tab.texts(css(".range"))
    == ["Whoever is left out, it stays between {edges[0]} and {edges[edges.size - 1]}."]
}

test "the evidence's bars are as long as the rates beside them" {
  tab = open_tab("/")
  expect tab.texts(css(".rates dd")) == ["56.7%", "42.5%"]
  expect has_style(tab, ".rates > div:first-child .bar", "width: 56.7%")
  expect has_style(tab, ".rates .predicted .bar", "width: 42.5%")
}

test "an advantage that rests on one player goes when they're benched, and comes back" {
  all = seats()
  rest = without(pairing(all, :mochi, :marina), specialist)
  tab = open_tab("/")
  tab.click(css("#cell-mochi-marina"))
  expect tab.texts(css(".inspector .stamp")) == ["One player"]
  expect tab.texts(css(".outlier p"))
    == ["Without Quasar, it's {edge(rest)} in {rest.size} matches."]

  // The edge without Quasar is −0.3, on an axis that puts −5 at 5% and +15 at 95%.
  expect has_style(tab, ".dot.linchpin", "left: 26.2%")

  tab.click(css(".inspector .bench"))
  expect tab.texts(css(".cell")) == cells(without(all, specialist), edge)
  expect tab.texts(css(".inspector .stamp")) == ["No clear edge"]
  tab.click("Without Quasar: bring them back")
  expect tab.texts(css(".cell")) == cells(all, edge)
}

test "the champion's wins are put down to skill, and shown as raw wins" {
  rest = without(pairing(seats(), :sovereign, :gale), champion)
  tab = open_tab("/?us=sovereign&them=gale")
  expect tab.texts(css(".inspector .stamp")) == ["Just skill"]

  // Luck can reach 125 / √666 in this pairing's matches, which is under the usual bar.
  expect tab.texts(css(".checklist li"))[0] == "At least 40 matches 666"
  expect tab.texts(css(".checklist li"))[2] == "An edge of +5.0 over the ratings −1.1"
  expect tab.texts(css(".outlier p"))
    == ["Without Halcyon, it's {win_rate(rest)} in {rest.size} matches."]

  // Here there are 426 matches, in which luck can reach 6.1.
  tab.click(css("#cell-sovereign-brakka"))
  expect tab.texts(css(".checklist li"))[2] == "An edge of +6.1 over the ratings +2.5"
}

test "a mirror counts each match once, and a pairing with no matches says so" {
  mirrors = pairing(seats(), :vex, :vex).size / 2
  tab = open_tab("/?us=vex&them=vex")
  expect tab.has_text(css(".finding"), "In {mirrors} matches, every win for Vex was a loss")
  tab.visit("/?us=sovereign&them=mochi&update=launch&stage=dojo&band=elite&benched=0")
  expect tab.has_text(css(".finding"), "Only 1 match, which is too few to call.")
  tab.click(css("#cell-sovereign-sovereign"))
  expect tab.texts(css("#cell-sovereign-sovereign")) == ["–"]
  expect tab.texts(css(".finding")) == ["These two never met here. Try a wider filter."]
}

test "a matchup with too few matches offers the whole season" {
  tab = open_tab("/?update=finals&stage=spire&band=rookie")
  expect tab.texts(css(".inspector .stamp")) == ["Too few matches"]
  tab.click("See this matchup in the whole season")
  expect tab.texts(css(".inspector .stamp")) == ["Real counter"]
}

test "the whole season has nobody on the bench" {
  tab = open_tab("/?benched=0&update=launch&stage=dojo&band=rookie&us=sovereign&them=vex")
  tab.click("See this matchup in the whole season")
  expect tab.texts(css(".filters [aria-pressed=true]")) == ["All", "All", "All"]
  expect tab.count(css(".benched")) == 0 and tab.texts(css(".count")) == ["32,000 matches"]
  expect evidence(tab) == "Just skill, +1.6 in 495"
}

test "a figure without a player leaves out the benched one too, until they're benched instead" {
  tab = open_tab("/?benched=7&us=mochi&them=marina")
  expect tab.texts(css(".outlier p")) == ["Without Quasar, it's −0.2 in 679 matches."]
  tab.click(css(".inspector .bench", text: "Bench Quasar instead"))
  expect tab.texts(css(".benched")) == ["Without Quasar"]
  expect evidence(tab) == "No clear edge, −0.3 in 686"
}

// Each line of the checklist, as whether it's ticked and what it found.
fn checklist(tab: BrowserTab) -> List<(Bool, Text)> {
  found = tab.texts(css(".checklist strong"))
  List.filled_by(found.size, i => {
    mark = ".checklist li:nth-child({i + 1}) > span"
    is_ticked = tab.attribute(css(mark), "aria-label") == "Met"
    expect tab.count(css("{mark}.ahead")) == Int(is_ticked)
    (is_ticked, found[i])
  })
}

fn expected_checklist(rows: [Seat]) -> List<(Bool, Text)> {
  (ours, theirs) = head_counts(rows)
  var lines: List<(Bool, Text)> = [
    (rows.size >= 40, rows.size.with_commas()),
    (ours >= 4 and theirs >= 4, "{ours} and {theirs}"),
  ]
  if rows.size >= 40 { lines.push((is_clear(rows, false), edge(rows))) }
  if blamed(rows, false) is some(player) {
    lines.push((false, "Needs {handle(player)}"))
  } else if is_clear(rows, false) {
    lines.push((true, "Yes"))
    lines.push(
      if doubted(rows) is some(player) { (false, "Needs {handle(player)}") } else { (true, "Yes") }
    )
  }

  lines
}

fn opening_words(rows: [Seat]) -> Text {
  (us, them) = (rows[0].us.label, rows[0].them.label)
  if blamed(rows, false) is some(player) {
    return "{us} beats the predictions, but that doesn't hold up without {handle(player)}."
  }

  match verdict(rows) {
    "Real counter" => "{us} counters {them}."
    "Unproven" => {
      player = doubted(rows) else panic("an unproven lead has a key player")
      "{us} beats the predictions, but that isn't clear without {handle(player)}."
    }
    "Just skill" => "{us} wins more often"
    "Too few matches" => "Only {rows.size} match"
    else => "Neither is far enough ahead"
  }
}

test "every pairing opens from its leading side, with the right stamp and ticks" {
  set_time_limit(5m)
  var seen = Set<(Bool, Text)>(), seen_unproven = 0
  for update in [Update.launch, :hotfix, :overhaul] {
    address = "/?update={update.name}&stage=harbor"
    (tab, rows) = (open_tab(address), seats_at(address))
    for row in Character.all {
      for column in Character.all.filter(it => it != row) {
        (asked, opposite) = (pairing(rows, row, column), pairing(rows, column, row))
        is_reversed = is_clear(opposite, false)
          or (verdict(opposite) == "Just skill" and not is_clear(asked, false))
        shown = if is_reversed { opposite } else { asked }
        tab.click(css("#cell-{row.name}-{column.name}"))
        expect tab.texts(css(".inspector .name")) == [shown[0].us.label, shown[0].them.label]
        expect tab.texts(css(".inspector .stamp")) == [verdict(shown)]
        expect tab.texts(css(".finding"))[0].starts_with(opening_words(shown))
        other_side = if is_reversed { asked } else { opposite }
        expect tab.count(css(".other-side")) == Int(vanishes_without(other_side) is not none)
        if verdict(shown) == "Unproven" and doubted(shown) is some(player) {
          expect tab.texts(css(".outlier p")) == [doubt_about(shown, player)]
          seen_unproven += 1
        }

        lines = checklist(tab)
        expect lines == expected_checklist(shown)
        for line in lines { seen.add(line) }
      }
    }
  }

  // These views were chosen because they fall on both sides of each bar.
  expect seen.has((false, "39")) and seen.has((true, "40"))
  expect seen.any(it => it.1.starts_with("3 and ")) and seen.any(it => it.1.ends_with(" and 3"))
  expect seen.any(it => it.0 and it.1.starts_with("4 and "))
  expect seen.has((true, "Yes")) and seen.any(it => it.1.starts_with("Needs "))
  expect seen_unproven > 0
}

test "a real counter isn't opened from the side of a victim that wins more often" {
  address = "/?season=173&band=regular&us=vex&them=marina"
  expect verdict(pairing(seats_at(address), :vex, :marina)) == "Just skill"
  tab = open_tab(address)
  expect tab.texts(css(".inspector .name")) == ["Marina", "Vex"]
  expect tab.texts(css(".inspector .stamp")) == ["Real counter"]
}

test "an unproven lead isn't opened from the side that trails it but wins more often" {
  address = "/?season=2&update=overhaul&us=sovereign&them=gale"
  expect verdict(pairing(seats_at(address), :sovereign, :gale)) == "Just skill"
  tab = open_tab(address)
  expect tab.texts(css(".inspector .name")) == ["Gale", "Sovereign"]
  expect tab.texts(css(".inspector .stamp")) == ["Unproven"]
}

// A made-up season has too many players to show this verdict.
test "an edge among too few players isn't called a counter" {
  ruling = Ruling(crowd(3, :vex, :gale, 18, 2), :vex, :gale)
  expect stamp(ruling.verdict) == "Too few players"
  expect finding(ruling).starts_with("Vex beats the predictions, but too few people")
}

test "a lead that's only clear with its key player is unproven" {
  tab = open_tab("/?update=launch&stage=dojo&us=mochi&them=marina")
  expect tab.texts(css(".inspector .stamp")) == ["Unproven"]
  expect tab.texts(css("#cell-mochi-marina")) == ["+22.0"]
  expect not tab.has_text(css("#mirages"), "Mochi over Marina")
  expect tab.texts(css(".outlier p"))
    == ["Quasar was in 23 of the 48 matches, and the 25 left are too few to tell."]
  expect tab.texts(css(".checklist li:has(.behind)"))
    == ["Clear without each key player Needs Quasar"]

  tab.click(css(".inspector .bench"))
  expect tab.texts(css(".benched")) == ["Without Quasar"]
}

test "an unproven lead opens from its own side, with what's left and what would be clear" {
  tab = open_tab("/?band=elite&us=brakka&them=gale")
  expect tab.texts(css(".inspector .name")) == ["Gale", "Brakka"]
  expect tab.texts(css(".inspector .stamp")) == ["Unproven"]
  expect tab.texts(css(".outlier p")) == [
    "Zugzwang was in 179 of the 276 matches. Without Zugzwang, the edge is +6.5 in 97 matches, where +12.7 would be clear.",
  ]
  expect tab.attribute(css(".dot.linchpin"), "data-tip") == "Without Zugzwang: +6.5 in 97 matches"
}

test "exactly a third makes a key player, and exactly 40 matches are enough to tell" {
  tab = open_tab("/?season=2&update=finals&stage=spire&us=mochi&them=marina")
  expect tab.texts(css(".inspector .stamp")) == ["Unproven"]
  expect tab.texts(css(".outlier p")) == [
    "Quasar was in 20 of the 60 matches. Without Quasar, the edge is +11.0 in 40 matches, where +19.8 would be clear.",
  ]
}

test "a counter needn't be clear without a player who was in under a third of its matches" {
  rows = pairing(seats(), :gale, :brakka)
  expect (matches_of(rows, victim), rows.size, edge(without(rows, victim))) == (365, 1323, "+4.1")
  expect open_tab("/?us=gale&them=brakka").texts(css(".inspector .stamp")) == ["Real counter"]
}

test "a lead that's clear without its key player is a counter" {
  address = "/?band=elite&us=gale&them=marina"
  rows = pairing(seats_at(address), :gale, :marina)
  expect (matches_of(rows, victim), rows.size, edge(without(rows, victim))) == (186, 291, "+12.4")
  tab = open_tab(address)
  expect tab.texts(css(".inspector .stamp")) == ["Real counter"]
}

test "the evidence gives a home from either side, even where the filters shut it out" {
  tab = open_tab(
    each("/?update=finals&us=cinder&them=brakka", "/?update=finals&us=brakka&them=cinder")
  )
  expect tab.texts(css(".inspector .stamp")) == ["No clear edge"]
  expect tab.texts(css(".inspector .homes p")) == [
    "Cinder counters Brakka only in 1.0: +18.6 in 381 matches, against +1.0 in 713 matches outside it.",
    "This goes by the whole season, whatever the filters.",
  ]
}

test "each side can have a home" {
  tab = open_tab("/?season=9&us=cinder&them=brakka")
  [ours, theirs, _] = tab.texts(css(".inspector .homes p")) else panic("there are two, and a note")
  expect ours.starts_with("Cinder counters Brakka only in 1.0: +17.9 in 388 matches,")
  expect theirs.starts_with("Brakka counters Cinder only in 1.1 to 2.1: +5.4 in 733 matches,")
}

test "a home is named as a stage or a band, and a counter without one says nothing of where" {
  tab = open_tab("/?benched=7&us=gale&them=brakka")
  expect tab.texts(css(".inspector .homes p")) == [
    "Gale counters Brakka only on the Spire: +15.2 in 310 matches, against −1.2 in 648 matches outside it.",
    "This goes by the whole season without Zugzwang, whatever the filters.",
  ]
  tab.visit("/?us=mochi&them=cinder")
  expect tab.texts(css(".homes strong")) == ["Mochi counters Cinder only in Rookie matches"]
  tab.click(css("#cell-brakka-vex"))
  expect tab.texts(css(".inspector .stamp")) == ["Real counter"] and tab.count(css(".homes")) == 0
}

test "a few leftover matches get no rate, in the words, the dots or their list" {
  tab = open_tab("/?update=finals&stage=spire&band=elite&us=sovereign&them=gale")
  expect tab.texts(css(".outlier p"))
    == ["Without Halcyon, the 4 matches left are too few to tell."]
  expect tab.has_text(css(".absences figcaption"), "Anyone who leaves under 20 matches has none.")
  tab.press_in("List the dots", "enter")
  listed = tab.texts(css(".absences li"))
  expect listed.size == tab.count(css(".dot")) and listed.size > 0
  expect not listed.any(it => it.contains("Halcyon"))
  expect tab.count(css(".dot[data-tip*='Halcyon']")) == 0
}
