import test_tabs { BrowserTab, css, open_tab }
import ../model { SkillBand, edge_in, pairing, seats_at, verdict }
import ../rules/arena { Stage, Update }
import ./reading { evidence, has_style }

with test_tabs

fn figures(tab: BrowserTab, title: Str) -> List<Text> {
  tab.texts(css("[aria-label='By {title}'] .figure"))
}

fn bar(label: Str) -> Text { css(".breakdown [aria-label^='{label}:']") }

test "each bar replaces its own filter, and keeps the others" {
  tab = open_tab("/?update=finals&us=cinder&them=brakka")
  expect figures(tab, "update") == ["+18.6 in 381", "+5.6 in 235", "−0.5 in 225", "−1.8 in 253"]
  expect figures(tab, "stage") == ["+6.1 in 66", "−6.7 in 64", "−8.8 in 64", "+2.1 in 59"]
  expect tab.name_of(css(".breakdown .counter"))
    == "1.0: +18.6 in 381 matches, a real counter for Cinder"
  expect tab.texts(css(".breakdown [aria-pressed=true] .label")) == ["2.1"]

  // The axis runs from −10 to +20, so even is a third of the way along.
  for (label, style) in [
    ("1.0", "left: 33.3%; right: 4.7%"),
    ("Harbor", "left: 4%; right: 66.7%"),
  ] {
    expect has_style(tab, ".breakdown [aria-label^='{label}:'] .bar", style)
  }
}

test "a click chooses a bar, and the evidence stays on the side that the bar was from" {
  tab = open_tab("/?us=brakka&them=cinder")
  expect tab.texts(css(".inspector .name")) == ["Cinder", "Brakka"]
  tab.click(bar("2.1"))
  expect tab.texts(css(".inspector .name")) == ["Cinder", "Brakka"]
  expect evidence(tab) == "No clear edge, −1.8 in 253"
  tab.press_in(bar("Harbor"), "enter")
  expect tab.texts(css(".filters [aria-pressed=true]")) == ["2.1", "Harbor", "All"]
  expect evidence(tab) == "No clear edge, −8.8 in 64" and tab.is_focused(bar("Harbor"))
}

test "the bars are the model's, with a run, a stage, a band and the bench all chosen" {
  (run, stage, band) = ("update=hotfix&through=finals", "stage=dojo", "band=regular")
  chosen_by_bars = Update.all.map(it => "update={it.name}&{stage}&{band}")
    + Stage.all.map(it => "{run}&stage={it.name}&{band}")
    + SkillBand.all.map(it => "{run}&{stage}&band={it.name}")
  expected = chosen_by_bars.map(query => pairing(seats_at("/?benched=7&{query}"), :brakka, :vex))
  tab = open_tab("/?benched=7&{run}&{stage}&{band}")
  expect tab.texts(css(".breakdown .figure")) == expected.map(it => edge_in(it))

  (thin, real) =
    (expected.filter(it => it.size < 40), expected.filter(it => verdict(it) == "Real counter"))
  expect not thin.is_empty() and not real.is_empty()
  expect tab.texts(css(".breakdown .thin .figure")) == thin.map(it => edge_in(it))
  expect tab.count(css(".breakdown [aria-label$='too few to call']")) == thin.size
  expect tab.texts(css(".breakdown .counter .figure")) == real.map(it => edge_in(it))
}

test "a real counter for the other side is marked as theirs" {
  tab = open_tab("/?update=finals&us=brakka&them=cinder")
  expect tab.name_of(css(".breakdown .counter.negative"))
    == "1.0: −18.6 in 381 matches, a real counter for Cinder"
}

test "a part with no matches has no edge, and a mirror has no chart" {
  tab = open_tab("/?us=sovereign&them=mochi&update=launch&stage=dojo&band=elite&benched=0")
  expect tab.texts(css(".breakdown .thin .figure")).has("– in 0")
  tab.click(css("#cell-vex-vex"))
  expect tab.count(css(".breakdown")) == 0
}
