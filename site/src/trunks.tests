// What the page does with the trunks' place. The figures of shade are those that the owner gave.
import test_tabs { BrowserTab, css, open_tab }
import ./helpers {
  choose_hours, chosen_trunks, enter, expect_alone, figure, leader, listed, set_heights, star,
  text_of,
}

with test_tabs

const places: List<Text> = ["By the curb", "Middle", "By the sidewalk"]

fn open_wide_strip_at_midday() -> BrowserTab {
  tab = open_tab("/")
  choose_hours(tab, 11, 14)
  enter(tab, "Planting strip", "4")
  tab
}

test "moving the trunks changes the shade and the ranking, and not the trees or the water" {
  tab = open_tab("/")
  expect tab.texts(css(".trunks button")) == places and chosen_trunks(tab) == "Middle"
  for (place, best, second) in [
    ("Middle", "72.9%", "Copper Flame 68.6%"),
    ("By the curb", "77.3%", "Sabkha Feather 74.8%"),
    ("By the sidewalk", "67.5%", "Copper Flame 63.1%"),
  ] {
    tab.click(place)
    expect chosen_trunks(tab) == place and leader(tab) == "Wadi Parasol {best}"
    expect "{listed(tab)[1]} {tab.texts(css(".shade-figure"))[1]}" == second
    expect figure(tab, "Wadi Parasol", ".tree-count") == "12 trees"
    expect figure(tab, "Wadi Parasol", ".water-figure") == "780 L"
  }
}

fn best_per_liter(tab: BrowserTab) -> List<Text> {
  cards = [".series-0", ".series-1", ".series-2"]
  cards
    .filter(card => tab.texts(css("{card} .success")).has("Most shade per liter"))
    .map(card => text_of(tab, "{card} h3"))
}

test "the cards and badges go by how far the trunks are from the sidewalk" {
  tab = open_wide_strip_at_midday()
  star(tab, ["Wadi Parasol", "Copper Flame", "Sabkha Feather"])
  expect text_of(tab, ".finalist .shade") == "49.4% | 62.4% | 25.3%"
  expect best_per_liter(tab) == ["Wadi Parasol"]
  tab.click("By the sidewalk")
  expect text_of(tab, ".finalist .shade") == "75.5% | 80.8% | 60.5%"
  expect best_per_liter(tab) == ["Sabkha Feather"]
  enter(tab, "Planting strip", "2.5")
  expect text_of(tab, ".finalist .shade") == "75.5% | 80.8% | 60.5%"
  tab.click("By the curb")
  expect text_of(tab, ".finalist .shade") == "49.4% | 62.4% | 25.3%"
}

test "the stage's areas and bars follow the trunks" {
  tab = open_wide_strip_at_midday()
  tab.click("Copper Flame")
  tab.type("Time of day", "750")
  expect text_of(tab, ".readout strong") == "247 m² | 257 m²"
  tab.click("By the sidewalk")
  expect text_of(tab, ".readout strong") == "303 m² | 115 m²"
  expect text_of(tab, ".day .chosen .share") == "69 | 84 | 90"
  tab.click("By the curb")
  expect text_of(tab, ".readout strong") == "121 m² | 417 m²"
}

test "buildings alone shade the same wherever the trunks stand" {
  tab = open_tab("/")
  enter(tab, "Planting strip", "4")
  set_heights(tab, "0", "20")
  expect leader(tab) == "Sabkha Feather 52.0%"
  for place in places {
    tab.click(place)
    expect_alone(tab, "44.1%")
  }

  tab.click("By the curb")
  expect leader(tab) == "Dhow Sail 51.0%"
  expect figure(tab, "Sabkha Feather", ".shade-figure") == "40.8%"
}

test "the trunks keep their place in the hint, across the road and on a street that's turned" {
  tab = open_tab("/")
  enter(tab, "Planting strip", "4")
  tab.click("West side")
  tab.click("By the sidewalk")
  expect leader(tab) == "Copper Flame 12.4%"
  expect text_of(tab, ".better-side span")
    == "In your hours, it shades 12.4% of this sidewalk, and would shade 63.1% of one on the east side."
  tab.click("Cross the road")
  expect chosen_trunks(tab) == "By the sidewalk"
  expect figure(tab, "Copper Flame", ".shade-figure") == "63.1%"
  tab.type("Street direction", "60")
  expect chosen_trunks(tab) == "By the sidewalk"
}

test "on a strip of 1 m all three places are the middle, and the choice is kept" {
  tab = open_tab("/")
  enter(tab, "Planting strip", "1")
  for place in places {
    tab.click(place)
    expect chosen_trunks(tab) == place and leader(tab) == "Jebel Silverleaf 52.7%"
  }

  expect text_of(tab, "#narrow-strip") == "On a strip this narrow, all three are the middle."
  tab.click("By the curb")
  enter(tab, "Planting strip", "1.1")
  expect leader(tab) == "Jebel Silverleaf 54.3%" and tab.count(css("#narrow-strip")) == 0
  tab.click("Middle")
  expect leader(tab) == "Jebel Silverleaf 53.5%"
  tab.click("By the sidewalk")
  expect leader(tab) == "Jebel Silverleaf 52.7%"
}

// Copper Flame's crown reaches 5.5 m, and the wall is 4.5 m from the strip, and then 4 m.
test "a tree is excluded if it would pass the wall from where its trunk stands" {
  tab = open_tab("/")
  star(tab, ["Copper Flame"])
  enter(tab, "Sidewalk to wall", "1.5")
  expect listed(tab).has("Copper Flame")
  tab.click("By the sidewalk")
  expect not listed(tab).has("Copper Flame")
  expect text_of(tab, ".finalist small") == "Spreads 11.0 m, and the wall leaves room for 10.0 m."

  enter(tab, "Sidewalk to wall", "1")
  tab.click("Middle")
  expect not listed(tab).has("Copper Flame")
  tab.click("By the curb")
  expect listed(tab).has("Copper Flame")
}
