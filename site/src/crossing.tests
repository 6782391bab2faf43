// The hint to cross the road, and what crossing does. The exact figures are the owner's.
import json
import random
import test_tabs { BrowserTab, css, open_tab }
import ./helpers {
  box, building_lengths, choose_other_side, drag_compass, enter, enter_all, expect_alone,
  expect_in_sight, figure, is_about, leader, listed, notices, open_sheet, refusal, set_heights,
  text_of, wall_lengths,
}
import ./rules/meters { Meters }
import ./rules/street { Street, Trunks }
import ./rules/study { Study }

with test_tabs

fn open_west_side(height: Str, far_curb_to_wall: Str) -> BrowserTab {
  tab = open_tab("/")
  tab.click("West side")
  set_heights(tab, height, "0")
  enter(tab, "Far curb to wall", far_curb_to_wall)
  tab.click("Wadi Parasol")
  tab
}

fn moved(near: Str, far: Str) -> Text {
  "The buildings stay put, so “Sidewalk to wall” is now {near} m, and “Far curb to wall” is {far} m."
}

const needs_checking = "Only the heights were swapped, since the wall on this side would be "
  + "outside 0.0 to 10.0 m from the sidewalk. Both distances need checking: "
  + "“Sidewalk to wall” and “Far curb to wall”."

test "the page points out when the other side of the road would do better" {
  tab = open_tab("/")
  expect tab.count(css(".better-side")) == 0
  tab.click("West side")
  expect is_about(text_of(tab, ".better-side strong"), 68.61)
  tab.click("Cross the road")
  expect text_of(tab, ".stage h2") == "Copper Flame"
  expect tab.attribute("East side", "aria-pressed") == "true"
    and tab.count(css(".better-side")) == 0
}

test "both sides of the road are compared at the chosen age" {
  tab = open_tab("/")
  tab.click("Wadi Parasol")
  tab.click("West side")
  tab.type("Years since planting", "4")
  expect is_about(text_of(tab, ".better-side strong"), 29.37)
  expect text_of(tab, ".better-side span").starts_with("In your hours, it shades 0.0% of this")
  expect text_of(tab, ".better-side span").ends_with("of one on the east side.")
}

test "choosing the other side swaps the heights, and turning the street doesn't" {
  tab = open_tab("/")
  set_heights(tab, "15", "30")
  enter(tab, "Far curb to wall", "9")
  for _ in 0..2 {
    tab.click("West side")
    expect building_lengths(tab) == ["30", "15", "7"] and tab.value("Sidewalk to wall") == "4"
  }

  tab.click("East side")
  expect building_lengths(tab) == ["15", "30", "9"]
  drag_compass(tab, 2)
  expect tab.attribute("West side", "aria-pressed") == "true"
  expect building_lengths(tab) == ["15", "30", "9"]
  tab.type("Street direction", "179")
  expect building_lengths(tab) == ["15", "30", "9"]
}

test "crossing leaves each wall as far from its own curb, and the hint allows for that" {
  tab = open_west_side("20", "15")
  expect text_of(tab, ".better-side strong") == "43.0%"
  tab.click("Cross the road")
  expect wall_lengths(tab) == ["10", "7"] and notices(tab) == [moved("10.0", "7.0")]
  expect_alone(tab, "51.5%")
  expect leader(tab) == "Sabkha Feather 45.7%"
  expect figure(tab, "Wadi Parasol", ".shade-figure") == "43.0%"
  tab.click("West side")
  expect wall_lengths(tab) == ["2", "15"] and notices(tab) == [moved("2.0", "15.0")]
}

test "with no buildings, crossing keeps both lengths" {
  tab = open_west_side("0", each("15", "40"))
  before = wall_lengths(tab)
  expect text_of(tab, ".better-side strong") == "72.9%"
  tab.click("Cross the road")
  expect wall_lengths(tab) == before and notices(tab).is_empty()
}

test "across the road, trees are judged by the wall that's there" {
  tab = open_west_side("20", "5")
  expect tab.count(css(".better-side")) == 0
  tab.click("East side")
  expect wall_lengths(tab) == ["0", "7"] and listed(tab).size == 9
  expect text_of(tab, ".excluded li:first-child :is(button, small)")
    == "Wadi Parasol | Spreads 10.0 m, and the wall leaves room for 8.0 m."
  tab.click("West side")
  expect wall_lengths(tab) == ["2", "5"]
}

test "if the far wall can't be entered as this side's, there's no hint, and crossing says so" {
  length = each("4.9", "15.1", "40")
  tab = open_west_side("20", length)
  for tree in listed(tab) {
    tab.click(css(".tree-name", text: tree))
    expect tab.count(css(".better-side")) == 0
  }

  tab.click("East side")
  expect building_lengths(tab) == ["0", "20", length] and wall_lengths(tab) == ["2", length]
  expect notices(tab) == [Text(needs_checking)]
}

test "the notice goes once the street is changed, and there's none if the lengths stay" {
  tab = open_west_side("20", "40")
  tab.click("East side")
  tab.click("East side")
  tab.type("Years since planting", "3")
  expect notices(tab) == [Text(needs_checking)]
  enter(tab, "Far curb to wall", "7")
  expect notices(tab).is_empty()
  tab.click("West side")
  expect wall_lengths(tab) == ["2", "7"] and notices(tab).is_empty()
}

test "on a phone, the notice is in sight above the sheet" {
  tab = open_west_side("20", "15")
  tab.resize(390, 800)
  open_sheet(tab)
  tab.click("East side")
  expect_in_sight(tab, moved("10.0", "7.0"), 390, 800)
  expect not box(tab, ".toast").overlaps(box(tab, ".settings-sheet"))
}

test "the hint's figure is the one that the list then shows, and crossing back restores the street" {
  set_time_limit(2m)
  var dice = random.new(1), hints = 0
  tab = open_tab("/")
  for _ in 0..30 {
    site = Street {
      heading: 150 + dice.below(60),
      strip: Meters.units(15 + dice.below(20)),
      trunks: Trunks.all[dice.below(3)],
      setback: Meters.units(dice.below(101)),
      near_height: Meters.units(dice.below(200)),
      far_height: Meters.units(dice.below(200)),
      far_setback: Meters.units(dice.below(200)),
    }

    saved = json.encode(Study { street: site })
    tab.store(:local, "study", saved)
    (tree, promised) = (text_of(tab, ".stage h2"), text_of(tab, ".better-side strong"))
    if promised.is_empty() {
      choose_other_side(tab)
    } else {
      hints += 1
      tab.click("Cross the road")
      expect figure(tab, tree, ".shade-figure") == promised
    }

    choose_other_side(tab)
    expect tab.stored(:local, "study") == saved
  }

  expect hints >= 10
}

fn open_between_buildings() -> BrowserTab {
  tab = open_tab("/")
  tab.click("West side")
  enter(tab, "Planting strip", "2.5")
  tab.click("By the sidewalk")
  set_heights(tab, "8", "12")
  enter(tab, "Far curb to wall", "6.5")
  tab
}

test "there's only a hint for a tree that would fit across the road, and it stays on show" {
  tab = open_between_buildings()
  expect_alone(tab, "91.9%")
  expect leader(tab) == "Copper Flame 5.4%" and tab.count(css(".better-side")) == 0
  tab.click("Majlis Dome")
  expect figure(tab, "Majlis Dome", ".shade-figure") == "3.7%"
  expect text_of(tab, ".better-side strong") == "58.8%"

  tab.click("Cross the road")
  expect notices(tab) == [moved("1.0", "7.5")]
  expect listed(tab).size == 10 and not listed(tab).has("Copper Flame")
  expect leader(tab) == "Sabkha Feather 59.3%" and text_of(tab, ".stage h2") == "Majlis Dome"
}

test "starting over ends the notice, and Undo brings back the street without it" {
  tab = open_between_buildings()
  tab.click("Majlis Dome")
  tab.click("Cross the road")
  tab.click("Start over")
  expect notices(tab) == ["Started over. What you had is under Earlier studies."]
  tab.click("Undo")
  expect wall_lengths(tab) == ["1", "7.5"] and building_lengths(tab) == ["12", "8", "7.5"]
  expect notices(tab).is_empty()
}

test "a refusal shows beside the crossing's notice, with the length that holds across the road" {
  tab = open_tab("/")
  enter_all(tab, [("Height on this side", "10"), ("Far curb to wall", "9")])
  enter(tab, "Sidewalk to wall", "11")
  expect notices(tab) == [refusal("Sidewalk to wall", "0.0 to 10.0", "2.0")]
  tab.click("West side")
  expect notices(tab) == [moved("4.0", "7.0"), refusal("Sidewalk to wall", "0.0 to 10.0", "4.0")]
}
