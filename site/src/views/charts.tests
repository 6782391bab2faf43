import test_tabs { css, open_tab }
import ../helpers { enter, is_about, text_of }

with test_tabs

// The plot is 400 wide from x = 50, and 200 high from y = 212.
fn share_at(y: Str) -> Text { "{(212.0 - (y.to_float() else 0.0)) / 2.0}%" }

test "a finalist's dot is at its water and its shade, among those of the other trees" {
  tab = open_tab("/")
  tab.click("Compare Copper Flame")
  dot = css(".trade-off .series-0")
  expect text_of(tab, ".trade-off .tick") == "0 | 500 | 1,000 | 1,500 | 2,000 | 2,500"
  expect tab.attribute(dot, "cx") == "322"
  expect is_about(share_at(tab.attribute(dot, "cy") else ""), 68.61)
  expect tab.count(css(".trade-off .other")) == 11
}

test "a finalist's line follows its shade through the years" {
  tab = open_tab("/")
  tab.click("Compare Oryx Thorn")
  tab.click("Compare Copper Flame")
  line = tab.attribute(css(".growth polyline.series-1"), "points") else ""
  heights =
    Map.of(line.words().list(), point => (Text(point.cut(',').0), Text(point.cut(',').1 else "")))
  for (x, percent) in [("50", 3.68), ("90", 41.47), ("450", 68.61)] {
    expect is_about(share_at(heights.get(x) else ""), percent)
  }

  expect tab.attribute(css(".growth circle.series-1"), "cx") == "200"
}

test "an excluded finalist is in neither chart, and the others keep their colors" {
  tab = open_tab("/")
  tab.click("Compare Copper Flame")
  tab.click("Compare Oryx Thorn")
  expect tab.count(css(".charts .series-0")) == 3
  enter(tab, "Planting strip", "1.5")
  expect tab.count(css(".charts .series-0")) == 0 and tab.count(css(".charts .series-1")) == 3
}
