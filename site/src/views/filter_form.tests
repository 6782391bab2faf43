import test_tabs { css, open_tab }
import ../helpers { listed, text_of }

with test_tabs

test "the three filters narrow the list together" {
  tab = open_tab("/")
  tab.type("Water use", "50")
  expect listed(tab)
    == ["Sabkha Feather", "Oryx Thorn", "Jebel Silverleaf", "Shamal Spire", "Corniche Fan"]
  tab.type("Salt tolerance", "2")
  expect listed(tab) == ["Sabkha Feather", "Oryx Thorn", "Shamal Spire", "Corniche Fan"]
  tab.type("Root space", "12")
  expect listed(tab) == ["Sabkha Feather", "Shamal Spire", "Corniche Fan"]
  expect text_of(tab, ".filters small") == "Up to 50 L a day | High or more | Up to 12 m³"
  expect text_of(tab, ".needs")
    == "25 L · extreme salt · 12 m³ | 45 L · high salt · 10 m³ | 50 L · extreme salt · 4 m³"

  // The excluded trees aren't counted again as filtered out.
  expect text_of(tab, "#filtered") == "9 more are filtered out."
}

test "filters that leave nothing can be cleared" {
  tab = open_tab("/")
  tab.type("Water use", "15")
  expect tab.is_visible("No tree that fits this street passes your filters.")
  tab.click("Clear filters")
  expect listed(tab).size == 12 and tab.count(css("#filtered")) == 0
  expect text_of(tab, ".filters small") == "Any | Any | Any"
}
