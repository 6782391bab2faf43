// What the page does with buildings. The figures are those that the owner gave.
import test_tabs { BrowserTab, css, open_tab }
import ./helpers { building_lengths, enter, set_heights }

with test_tabs

fn drag_half_a_turn(tab: BrowserTab) {
  tab.point_at(css(".compass"), 40.0, 0.0)
  tab.pointer_down()
  tab.point_at(css(".compass"), 0.0, 40.0)
  tab.point_at(css(".compass"), -40.0, 0.0)
  tab.pointer_up()
}

test "choosing the other side swaps the heights, and turning the street doesn't" {
  tab = open_tab("/")
  set_heights(tab, "15", "30")
  enter(tab, "Far curb to wall", "9")
  for _ in 0..2 {
    tab.click("West side")
    expect building_lengths(tab) == ["30", "15", "9"] and tab.value("Sidewalk to wall") == "2"
  }

  tab.click("East side")
  expect building_lengths(tab) == ["15", "30", "9"]
  drag_half_a_turn(tab)
  expect tab.attribute("West side", "aria-pressed") == "true"
  expect building_lengths(tab) == ["15", "30", "9"]
  tab.type("Street direction", "179")
  expect building_lengths(tab) == ["15", "30", "9"]
}
