import test_tabs { BrowserTab, css, open_tab }
import ../helpers { enter, is_about, is_about_area, text_of }

with test_tabs

fn names(tab: BrowserTab) -> List<Text> { tab.texts(css(".finalist h3")) }

fn star(tab: BrowserTab, trees: [Str]) {
  for tree in trees { tab.click("Compare {tree}") }
}

test "finalists are compared by shade and water for the block" {
  tab = open_tab("/")
  tab.click("Compare Oryx Thorn")
  tab.click("Compare Copper Flame")
  expect names(tab) == ["Oryx Thorn", "Copper Flame"]
  expect is_about(text_of(tab, ".series-0 .shade"), 60.44)
    and is_about(text_of(tab, ".series-1 .shade"), 68.61)
  expect is_about_area(text_of(tab, ".series-0 .area"), 217.6)
  expect text_of(tab, ".finalist .water") == "289 L | 1,700 L"
  expect text_of(tab, ".sum") == "17 trees × 17 L | 10 trees × 170 L"
  expect text_of(tab, ".yearly") == "105 m³ | 621 m³"
  expect text_of(tab, ".cost") == "1.3 L a day | 6.9 L a day"
  expect text_of(tab, ".series-0 .badge") == "Least water | Most shade per liter"
  expect text_of(tab, ".series-1 .badge") == "Most shade"
}

test "a fifth finalist is refused until one is removed" {
  tab = open_tab("/")
  tab.click("Compare the leaders")
  expect names(tab) == ["Wadi Parasol", "Copper Flame", "Sabkha Feather"]
  tab.click("Compare Oryx Thorn")
  tab.click("Compare Honey Veil")
  expect tab.is_visible("You can compare 4 trees at a time. Remove one first.")
  expect names(tab).size == 4 and tab.attribute("Compare Honey Veil", "aria-pressed") == "false"

  tab.click("Remove Copper Flame")
  tab.click("Compare Wadi Parasol")
  tab.click("Compare Honey Veil")
  expect names(tab) == ["Sabkha Feather", "Oryx Thorn", "Honey Veil"]
}

test "a finalist that stops fitting loses its figures, until there's room again" {
  tab = open_tab("/")
  tab.click("Compare Copper Flame")
  tab.click("Compare Oryx Thorn")
  enter(tab, "Trunk to buried pipes", "3.5")
  expect text_of(tab, ".series-0 small") == "Roots reach 4.0 m, with pipes at 3.5 m."
  expect text_of(tab, ".finalist .water") == "289 L" and tab.count(css(".finalist .badge")) == 0
  enter(tab, "Trunk to buried pipes", "4")
  expect text_of(tab, ".finalist .water") == "1,700 L | 289 L"
}

test "a finalist that's filtered out is still compared, with a warning" {
  tab = open_tab("/")
  tab.click("Compare Copper Flame")
  tab.type("Water use", "100")
  expect text_of(tab, ".finalist .badge") == "Outside your filters"
  expect text_of(tab, ".finalist .water") == "1,700 L"
}

test "a block that's too short for one tree has no shade and needs no water" {
  tab = open_tab("/")
  tab.click("Compare Copper Flame")
  enter(tab, "Block length", "10.9")
  expect text_of(tab, ".finalist dd") == "0.0% | 0 m² | 0 L | 0 trees × 170 L | 0 m³ | –"
}

test "a finalist's picture has its crowns at the chosen age" {
  tab = open_tab("/")
  tab.click("Compare Wadi Parasol")
  tab.type("Years since planting", "11")
  expect tab.attribute(css(".finalist .crown:first-of-type"), "r") == "3.9"
}

test "a finalist's water is for the chosen age, and its sum multiplies out" {
  tab = open_tab("/")
  tab.click("Compare Wadi Parasol")
  for (age, sum, total, yearly) in [
    ("0", "12 trees × 18 L", "216 L", "79 m³"),
    ("11", "12 trees × 57 L", "684 L", "250 m³"),
    ("40", "12 trees × 70 L", "840 L", "307 m³"),
  ] {
    tab.type("Years since planting", age)
    expect text_of(tab, ".sum") == sum and text_of(tab, ".finalist .water") == total
    expect text_of(tab, ".yearly") == yearly
  }
}

test "if only two trees are listed, those are the leaders" {
  tab = open_tab("/")
  tab.type("Salt tolerance", "3")
  tab.click("Compare the leaders")
  expect names(tab) == ["Sabkha Feather", "Corniche Fan"]
}

test "a finalist that shades nothing keeps no badge from the others" {
  tab = open_tab("/")
  tab.click("West side")
  star(tab, ["Copper Flame", "Wadi Parasol", "Jebel Silverleaf"])
  expect text_of(tab, ".finalist .big") == "7.8% | 1,700 L | 5.6% | 780 L | 0.0% | 480 L"
  expect text_of(tab, ".series-0 .success") == "Most shade"
  expect text_of(tab, ".series-1 .success") == "Least water | Most shade per liter"
  expect text_of(tab, ".series-2 .success") == ""

  tab.click("Remove Copper Flame")
  expect text_of(tab, ".series-0 .success") == "Most shade | Least water | Most shade per liter"
  expect text_of(tab, ".series-1 .success") == ""

  tab.click("Remove Wadi Parasol")
  star(tab, ["Sabkha Feather"])
  expect text_of(tab, ".finalist .shade") == "0.0% | 0.0%"
  expect text_of(tab, ".finalist .success") == ""
}
