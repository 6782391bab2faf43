// What the page does with buildings. The figures are those that the owner gave.
import test_tabs { BrowserTab, css, open_tab }
import ./helpers { building_lengths, enter, figure, listed, set_heights }

with test_tabs

fn drag_half_a_turn(tab: BrowserTab) {
  tab.point_at(css(".compass"), 40.0, 0.0)
  tab.pointer_down()
  tab.point_at(css(".compass"), 0.0, 40.0)
  tab.point_at(css(".compass"), -40.0, 0.0)
  tab.pointer_up()
}

test "choosing the other side swaps the heights, and turning the street doesn't" {
  tab = open_tab("/")
  set_heights(tab, "15", "30")
  enter(tab, "Far curb to wall", "9")
  for _ in 0..2 {
    tab.click("West side")
    expect building_lengths(tab) == ["30", "15", "9"] and tab.value("Sidewalk to wall") == "2"
  }

  tab.click("East side")
  expect building_lengths(tab) == ["15", "30", "9"]
  drag_half_a_turn(tab)
  expect tab.attribute("West side", "aria-pressed") == "true"
  expect building_lengths(tab) == ["15", "30", "9"]
  tab.type("Street direction", "179")
  expect building_lengths(tab) == ["15", "30", "9"]
}

fn leader(tab: BrowserTab) -> Text {
  tree = listed(tab)[0]
  "{tree} {figure(tab, tree, ".shade-figure")}"
}

test "the far wall's height and distance, and the strip, all move its shadow" {
  tab = open_tab("/")
  set_heights(tab, "0", "30")
  expect leader(tab) == "Sabkha Feather 21.0%"
  enter(tab, "Far curb to wall", "30")
  expect leader(tab) == "Wadi Parasol 64.9%"
  enter(tab, "Far curb to wall", "7")
  set_heights(tab, "0", "20")
  enter(tab, "Planting strip", "4")
  expect leader(tab) == "Sabkha Feather 52.0%"
}
