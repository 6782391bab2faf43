import test_tabs { css, open_tab }
import ../helpers { figure, is_about, text_of }

with test_tabs

test "the shade is averaged over just the hours that are chosen" {
  tab = open_tab("/")
  expect text_of(tab, "#hours") == "14:00–17:00, on the 21st"
  tab.click("11:00–12:00")
  tab.click("16:00–17:00")
  expect text_of(tab, "#hours") == "11:00–12:00, 14:00–16:00, on the 21st"
  expect tab.texts(css(".day .chosen .hour")) == ["11", "14", "15"]
  expect is_about(figure(tab, "Wadi Parasol", ".shade-figure"), 72.81)
}

test "the month and the city move the sun" {
  tab = open_tab("/")
  tab.type("Month", "December")
  expect is_about(figure(tab, "Wadi Parasol", ".shade-figure"), 38.36)
  tab.type("City", "Fujairah")
  expect is_about(figure(tab, "Wadi Parasol", ".shade-figure"), 33.75)
}
