import test_tabs { css, open_tab }

with test_tabs

test "the page says what its figures can miss" {
  tab = open_tab("/")
  expect tab.has_text(
    css(".method section", showing: "How shade is counted"),
    "A figure for an hour near sunrise or sunset can be ten points or more out. So can one between tall buildings,",
  )
  expect tab.has_text(css(".method"), "Headroom for trucks and buses isn't checked separately.")
  expect tab.has_text(css(".method"), "A tree is credited with just the shade that it adds")
  expect tab.has_text(css(".method"), "one unbroken wall of even height")
}

test "the page gives the sizes that its rules go by" {
  tab = open_tab("/")
  for words in [
    "or 0.5\u{a0}m from either",
    "10 cm squares",
    "shows 0.0% wins",
    "be 7\u{a0}m wide",
  ] {
    expect tab.has_text(css(".method"), words)
  }
}
