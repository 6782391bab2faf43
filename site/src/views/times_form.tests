import test_tabs { BrowserTab, css, open_tab }
import ../helpers { bar_part, figure, is_about, text_of }

with test_tabs

fn bar_at(tab: BrowserTab, hour: Int) -> Text { tab.texts(css(".day .share"))[hour - 6] }

test "the shade is averaged over just the hours that are chosen" {
  tab = open_tab("/")
  expect text_of(tab, "#hours") == "14:00–17:00, on the 21st"
  tab.click("11:00–12:00")
  tab.click("16:00–17:00")
  expect text_of(tab, "#hours") == "11:00–12:00, 14:00–16:00, on the 21st"
  expect tab.texts(css(".day .chosen .hour")) == ["11", "14", "15"]
  expect is_about(figure(tab, "Wadi Parasol", ".shade-figure"), 72.81)
}

test "the month and the city move the sun" {
  tab = open_tab("/")
  tab.type("Month", "December")
  expect is_about(figure(tab, "Wadi Parasol", ".shade-figure"), 38.36)
  tab.type("City", "Fujairah")
  expect is_about(figure(tab, "Wadi Parasol", ".shade-figure"), 33.75)
}

test "each hour's bar has that hour's shade" {
  tab = open_tab("/")
  expected = [0.0, 0.0, 0.0, 0.66, 17.31, 46.44, 72.71, 84.98, 89.03, 82.96, 46.88, 1.08, 0.0]
  for i, percent in expected {
    height = bar_part(tab, 6 + i, "trees")
    expect is_about("{height}%", percent) and bar_at(tab, 6 + i) == height.to_fixed(0)
  }

  tab.type("Month", "December")
  expect text_of(tab, ".day li:has(.night) .hour") == "6 | 18"
}

test "the page points out when the other side of the road would do better" {
  tab = open_tab("/")
  expect tab.count(css(".better-side")) == 0
  tab.click("West side")
  expect is_about(text_of(tab, ".better-side strong"), 68.61)
  tab.click("Cross the road")
  expect text_of(tab, ".stage h2") == "Copper Flame"
  expect tab.attribute("East side", "aria-pressed") == "true"
    and tab.count(css(".better-side")) == 0
}

test "the hour bars follow the age, the month and the city" {
  tab = open_tab("/")
  tab.click("Wadi Parasol")
  tab.type("Years since planting", "4")
  expect [12, 14, 16].map(hour => bar_at(tab, hour)) == ["9", "32", "20"]
  tab.type("Month", "December")
  tab.type("City", "Fujairah")
  expect [12, 14, 16].map(hour => bar_at(tab, hour)) == ["15", "38", "0"]
  expect is_about("{bar_part(tab, 12, "trees")}%", 15.45)
  expect is_about("{bar_part(tab, 14, "trees")}%", 38.41)
}

test "both sides of the road are compared at the chosen age" {
  tab = open_tab("/")
  tab.click("Wadi Parasol")
  tab.click("West side")
  tab.type("Years since planting", "4")
  expect is_about(text_of(tab, ".better-side strong"), 29.37)
  expect text_of(tab, ".better-side span").starts_with("In your hours, it shades 0.0% of this")
  expect text_of(tab, ".better-side span").ends_with("of one on the east side.")
}
