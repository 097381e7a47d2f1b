import test_tabs { css, open_tab }

with test_tabs

test "the page gives the bars as they are" {
  tab = open_tab("/")
  expect tab.has_text(
    css(".method"),
    "It takes 40 matches, 4 players on each side, and an edge of +5,",
  )
  expect tab.has_text(css(".method"), "its other matches, 40 or more, have an edge under +5.")
  expect tab.has_text(css(".method"), "half of the edge has to be left in 20 matches or more")
  expect tab.has_text(
    css(".method"),
    "clear by itself without each key player, who is anyone in a third or more of the matches",
  )
}
