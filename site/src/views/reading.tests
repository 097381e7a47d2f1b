// Ways to read the page that several panels' tests share.
import test_tabs { BrowserTab, css }

// What the evidence's checklist found for the need that begins with these words.
fn found_for(tab: BrowserTab, need: Str) -> Text {
  line = tab.texts(css(".checklist li")).find_where(it => it.starts_with(need))
    else panic("the checklist has no line for {need}")
  tab.texts(css(".checklist strong"))[line]
}

// The evidence's stamp, edge and matches, as in "Real counter, +17.3 in 705".
pub fn evidence(tab: BrowserTab) -> Text {
  stamp = tab.texts(css(".inspector .stamp")).join(" | ")
  "{stamp}, {found_for(tab, "An edge of")} in {found_for(tab, "At least 40 matches")}"
}

// For the lengths and places of what's drawn.
pub fn has_style(tab: BrowserTab, selector: Str, style: Str) -> Bool {
  tab.attribute(css(selector), "style")?.contains(style) == true
}
