// What crossing the road does with the buildings. The figures are those that the owner gave.
import test_tabs { BrowserTab, css, open_tab }
import ./helpers {
  building_lengths, enter, expect_alone, figure, leader, listed, notices, set_heights, text_of,
  wall_lengths,
}

with test_tabs

fn open_west_side(height: Str, far_curb_to_wall: Str) -> BrowserTab {
  tab = open_tab("/")
  tab.click("West side")
  set_heights(tab, height, "0")
  enter(tab, "Far curb to wall", far_curb_to_wall)
  tab.click("Wadi Parasol")
  tab
}

fn moved(near: Str, far: Str) -> Text {
  "The buildings stay put, so “Sidewalk to wall” is now {near} m, and “Far curb to wall” is {far} m."
}

const needs_checking = "Only the heights were swapped, since the wall on this side would be "
  + "outside 0.0 to 10.0 m from the sidewalk. Both distances need checking: "
  + "“Sidewalk to wall” and “Far curb to wall”."

test "crossing leaves each wall as far from its own curb, and the hint allows for that" {
  tab = open_west_side("20", "15")
  expect text_of(tab, ".better-side strong") == "43.0%"
  tab.click("Cross the road")
  expect wall_lengths(tab) == ["10", "7"] and notices(tab) == [moved("10.0", "7.0")]
  expect_alone(tab, "51.5%")
  expect leader(tab) == "Sabkha Feather 45.7%"
  expect figure(tab, "Wadi Parasol", ".shade-figure") == "43.0%"
  tab.click("West side")
  expect wall_lengths(tab) == ["2", "15"] and notices(tab) == [moved("2.0", "15.0")]
}

test "with no buildings, crossing keeps both lengths" {
  tab = open_west_side("0", each("15", "40"))
  before = wall_lengths(tab)
  expect text_of(tab, ".better-side strong") == "72.9%"
  tab.click("Cross the road")
  expect wall_lengths(tab) == before and notices(tab).is_empty()
}

test "across the road, trees are judged by the wall that's there" {
  tab = open_west_side("20", "5")
  expect tab.count(css(".better-side")) == 0
  tab.click("East side")
  expect wall_lengths(tab) == ["0", "7"] and listed(tab).size == 9
  expect text_of(tab, ".excluded li:first-child :is(button, small)")
    == "Wadi Parasol | Spreads 10.0 m, and the wall leaves room for 8.0 m."
  tab.click("West side")
  expect wall_lengths(tab) == ["2", "5"]
}

test "if the far wall can't be entered as this side's, there's no hint, and crossing says so" {
  length = each("4.9", "15.1", "40")
  tab = open_west_side("20", length)
  for tree in listed(tab) {
    tab.click(css(".tree-name", text: tree))
    expect tab.count(css(".better-side")) == 0
  }

  tab.click("East side")
  expect building_lengths(tab) == ["0", "20", length] and wall_lengths(tab) == ["2", length]
  expect notices(tab) == [Text(needs_checking)]
}
