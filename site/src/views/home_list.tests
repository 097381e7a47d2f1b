import test_tabs { BrowserTab, css, open_tab }
import ../model { edge_in, homes, season_at }
import ./reading { evidence }

with test_tabs

// Each row, as its counter, its home, and its figures inside and outside.
fn listed(tab: BrowserTab) -> List<Text> {
  cells = tab.texts(css("#homes .home > span"))
  List.filled_by(cells.size / 4, row => cells[4 * row..4 * row + 4].join(" | "))
}

fn choose(tab: BrowserTab, counter: Str) { tab.click(css("#homes .pairing", text: counter)) }

const first_season: List<Text> = [
  "Cinder over Brakka | 1.0, ended by 1.1 | +18.6 in 381 inside | +1.0 in 713 outside",
  "Thorn over Gale | 2.0 to 2.1, brought by 2.0 | +13.3 in 866 inside | −2.7 in 640 outside",
  "Cinder over Thorn | 2.0 to 2.1, brought by 2.0 | +17.3 in 705 inside | −0.2 in 593 outside",
  "Marina over Vex | Harbor | +15.2 in 296 inside | +0.3 in 617 outside",
  "Gale over Brakka | Spire | +16.7 in 404 inside | +0.7 in 919 outside",
  "Mochi over Cinder | Rookie | +18.2 in 172 inside | +0.4 in 843 outside",
]

test "the first season has six homes, and one of them isn't a counter overall" {
  tab = open_tab("/?us=mochi&them=cinder")
  expect listed(tab) == first_season
  expect tab.texts(css("#homes h3")) == ["Patch notes", "Stages", "Skill bands"]
  expect tab.texts(css(".inspector .stamp")) == ["No clear edge"]
}

test "no filter changes a home" {
  tab = open_tab("/?stage=dojo&band=elite")
  for choice in ["1.1", "Spire", "Rookie", "Raw wins", "All stages", "Reset"] {
    expect listed(tab) == first_season
    tab.click(choice)
  }
}

test "choosing a home sets the filters to just that, and opens its evidence" {
  tab = open_tab("/?stage=dojo&band=elite")
  choose(tab, "Cinder over Thorn")
  expect tab.is_focused(css("#inspector"))
  for shown in [tab, open_tab(tab.address())] {
    expect shown.texts(css(".filters [aria-pressed=true]")) == ["2.0", "2.1", "All", "All"]
    expect shown.texts(css(".count")) == ["16,000 matches"]
    expect shown.has_text(css("#circles header"), "8 real counters, making 3 circles.")
    expect evidence(shown) == "Real counter, +17.3 in 705"
  }

  tab.click("Spire")
  expect tab.texts(css(".count")) == ["4,092 matches"]
  expect evidence(tab).ends_with(", +15.3 in 173")
}

test "the bench changes the homes, and choosing one keeps it" {
  tab = open_tab("/?benched=7&us=gale&them=brakka")
  expect tab.texts(css(".inspector .stamp")) == ["No clear edge"]
  expect listed(tab).has("Gale over Brakka | Spire | +15.2 in 310 inside | −1.2 in 648 outside")
  expect tab.has_text(css("#homes header"), "the whole season without Zugzwang")
  choose(tab, "Gale over Brakka")
  expect tab.texts(css(".benched")) == ["Without Zugzwang"]
  expect evidence(tab) == "Real counter, +15.2 in 310"

  tab.visit("/?benched=20")
  expect listed(tab).size == 7
  expect listed(tab)[1].starts_with("Marina over Thorn | 2.0, brought by 2.0 and ended by 2.1 |")
}

test "the homes are the model's, and choosing each shows a real counter with its figures" {
  set_time_limit(120s)

  (season, benched) = each((1, 20), (9, 0), (19, 10), (27, 7), (32, 47))
  address = "/?season={season}&benched={benched}&update=hotfix&stage=dojo&band=regular"
  (tab, expected) = (open_tab(address), homes(season_at(address)))
  counters = expected.map(it => "{it.inside[0].us.label} over {it.inside[0].them.label}")
  expect tab.texts(css("#homes .pairing")) == counters
  expect tab.texts(css("#homes .part strong")) == expected.map(it => it.name)
  expect tab.texts(css("#homes .inside")) == expected.map(it => "{edge_in(it.inside)} inside")
  expect tab.texts(css("#homes .outside")) == expected.map(it => "{edge_in(it.outside)} outside")
  for i, home in expected {
    choose(tab, counters[i])
    expect tab.texts(css(".inspector h3 .name")).join(" over ") == counters[i]
    expect evidence(tab) == "Real counter, {edge_in(home.inside)}"
  }
}
