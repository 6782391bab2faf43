import test_tabs { BrowserTab, css, open_tab }
import ../helpers { bar_part, box, is_about, set_heights, text_of }

with test_tabs

fn bar_at(tab: BrowserTab, hour: Int) -> Text { tab.texts(css(".day .share"))[hour - 6] }

test "each hour's bar has that hour's shade" {
  tab = open_tab("/")
  expected = [0.0, 0.0, 0.0, 0.66, 17.31, 46.44, 72.71, 84.98, 89.03, 82.96, 46.88, 1.08, 0.0]
  for i, percent in expected {
    height = bar_part(tab, 6 + i, "trees")
    expect is_about("{height}%", percent) and bar_at(tab, 6 + i) == height.to_fixed(0)
  }

  tab.type("Month", "December")
  expect text_of(tab, ".day li:has(.night) .hour") == "6 | 18"
}

test "the hour bars follow the age, the month and the city" {
  tab = open_tab("/")
  tab.click("Wadi Parasol")
  tab.type("Years since planting", "4")
  expect [12, 14, 16].map(hour => bar_at(tab, hour)) == ["9", "32", "20"]
  tab.type("Month", "December")
  tab.type("City", "Fujairah")
  expect [12, 14, 16].map(hour => bar_at(tab, hour)) == ["15", "38", "0"]
  expect is_about("{bar_part(tab, 12, "trees")}%", 15.45)
  expect is_about("{bar_part(tab, 14, "trees")}%", 38.41)
}

test "the stage gives both areas, and each hour's bar stacks both shares" {
  tab = open_tab("/")
  expect tab.count(css(".day-key, .from-buildings, .by-buildings")) == 0
  set_heights(tab, "0", "20")
  expect text_of(tab, ".stage h2") == "Sabkha Feather" and text_of(tab, "#time") == "15:30"
  expect text_of(tab, ".readout > span")
    == "Buildings shade 228 m² of the sidewalk | Trees add 127 m² (35.2%) | 0 m² on the road"
  expect text_of(tab, ".day .chosen .share") == "95 | 96 | 100"
  expect text_of(tab, ".day .chosen .well + .sr-only").starts_with(", of which trees add 95 |")
  expect text_of(tab, ".day-key .key") == "Buildings | Added by trees"
  expect bar_part(tab, 14, "buildings") == 0.0 and bar_part(tab, 14, "trees").round() == 95.0
  expect bar_part(tab, 16, "buildings") == 100.0 and bar_part(tab, 16, "trees") == 0.0

  // At 15:00, the trees' part stands on the buildings', which stands on the foot of the bar.
  bar = ".day li:nth-of-type(10) .well"
  (well, upper, lower) =
    (box(tab, bar), box(tab, "{bar} .from-trees"), box(tab, "{bar} .from-buildings"))
  expect (upper.y + upper.height - lower.y).abs() < 0.1
  expect (lower.y + lower.height - well.y - well.height).abs() < 0.1
  expect (100.0 * (upper.height + lower.height) / well.height).round() == 96.0
}

test "at any width, the bars' numbers stay apart when many of them are 100" {
  set_time_limit(120s)
  tab = open_tab("/")
  set_heights(tab, "200", "200")
  for width in [360, 576, 900, 1200, 1250, 1280, 1920] {
    tab.resize(width, 800)
    expect not tab.overflows_horizontally(css(".day li"))
    numbers = tab.bounding_boxes(css(".day .share"))
    for i in 1..numbers.size {
      expect numbers[i].x - numbers[i - 1].x - numbers[i - 1].width >= 3.0
    }
  }
}
