// What buildings do to the list, the cards and their labels. The figures are the owner's.
import test_tabs { css, open_tab }
import ./helpers {
  building_lengths, choose_hours, enter, expect_alone, figure, leader, listed, set_heights, star,
  text_of,
}

with test_tabs

const the_three: List<Str> = ["Wadi Parasol", "Copper Flame", "Sabkha Feather"]

const all_shaded =
  "Buildings already shade all of this sidewalk in your hours. Trees would add nothing."

test "the far wall's height and distance, and the strip, all move its shadow" {
  tab = open_tab("/")
  set_heights(tab, "0", "30")
  expect leader(tab) == "Sabkha Feather 21.0%"
  expect_alone(tab, "78.1%")
  enter(tab, "Far curb to wall", "30")
  expect leader(tab) == "Wadi Parasol 64.9%"
  expect_alone(tab, "22.2%")
  enter(tab, "Far curb to wall", "7")
  set_heights(tab, "0", "20")
  enter(tab, "Planting strip", "4")
  expect leader(tab) == "Sabkha Feather 52.0%"
  expect_alone(tab, "44.1%")
}

test "buildings are only mentioned once there are some, even if they shade nothing" {
  tab = open_tab("/")
  star(tab, ["Wadi Parasol"])
  expect building_lengths(tab) == ["0", "0", "7"] and leader(tab) == "Wadi Parasol 72.9%"
  expect tab.count(css(".buildings-alone")) == 0 and not tab.is_visible("With buildings")
  unchanged = text_of(tab, ".ranking tbody tr, .excluded li")

  set_heights(tab, "200", "0")
  expect_alone(tab, "0.0%")
  expect tab.is_visible("With buildings") and text_of(tab, ".finalist .big") == "72.9% | 780 L"
  expect text_of(tab, ".ranking tbody tr, .excluded li") == unchanged
}

test "a wall across the road changes the leader, the cards and the badges" {
  tab = open_tab("/")
  set_heights(tab, "0", "20")
  star(tab, the_three)
  expect_alone(tab, "51.5%")
  expect leader(tab) == "Sabkha Feather 45.7%"
  expect text_of(tab, ".series-2 :is(.big, .area, .total, .cost)")
    == "45.7% | 164 m² | 500 L | 97.1% | 3.0 L a day"
  expect text_of(tab, ".series-2 .success") == "Most shade | Least water | Most shade per liter"
  expect text_of(tab, ".series-0 :is(.big, .total)") == "43.0% | 780 L | 94.5%"
}

test "the labels say when a figure is added shade" {
  labels = ".catalog h2, .ranking th:nth-child(3), .finalist dt, .charts figcaption"
  tab = open_tab("/")
  star(tab, ["Wadi Parasol"])
  expect tab.texts(css(labels)) == [
    "12 trees, ranked by sidewalk shade",
    "Shade",
    "Shaded sidewalk",
    "Water a day",
    "Water a year",
    "Per m² of shade",
    "Clears headroom",
    "Shade against water, with the other listed trees in gray",
    "Shade as the trees grow",
  ]
  set_heights(tab, "0", "0.1")
  expect tab.texts(css(labels)) == [
    "12 trees, ranked by added shade",
    "Added",
    "Added shade",
    "Water a day",
    "With buildings",
    "Water a year",
    "Per m² added",
    "Clears headroom",
    "Added shade against water, with the other listed trees in gray",
    "Added shade as the trees grow",
  ]
}

test "where buildings shade everything, trees add nothing, and the hint points across the road" {
  tab = open_tab("/")
  tab.click("West side")
  set_heights(tab, "15", "0")
  star(tab, the_three)
  expect text_of(tab, ".buildings-alone") == all_shaded
  expect tab.texts(css(".shade-figure")) == List.filled(12, Text("0.0%"))
  expect listed(tab).first() == "Oryx Thorn" and listed(tab).last() == "Barjeel Palm"
  expect figure(tab, "Oryx Thorn", ".water-figure") == "289 L"
  expect figure(tab, "Barjeel Palm", ".water-figure") == "2,037 L"
  expect text_of(tab, ".finalist :is(.total, .cost)") == "100.0% | – | 100.0% | – | 100.0% | –"
  expect tab.count(css(".finalist .success")) == 0

  expect text_of(tab, ".stage h2") == "Oryx Thorn"
  expect text_of(tab, ".better-side span")
    == "In your hours, it adds 0.0% to this sidewalk's shade, and would add 49.5% on the east side."
  tab.click("Cross the road")
  expect building_lengths(tab) == ["0", "15", "7"]
  expect_alone(tab, "30.7%")
  expect figure(tab, "Oryx Thorn", ".shade-figure") == "49.5%"
}

test "trees are only said to add nothing if the sun never gets between the buildings" {
  tab = open_tab("/")
  tab.type("Month", "December")
  choose_hours(tab, 9, 10)
  tab.type("Street direction", "135")
  tab.click("Southwest side")
  set_heights(tab, "200", "200")
  tab.type("Time of day", "560")
  expect text_of(tab, ".by-buildings strong") == "0 m²"
  expect text_of(tab, ".buildings-alone")
    == "Buildings shade all of this sidewalk at the moments that are counted, but the sun reaches it in between."
  expect tab.texts(css(".shade-figure")) == List.filled(12, Text("0.0%"))

  tab.click("Start over")
  tab.click("West side")
  set_heights(tab, "20", "0")
  expect text_of(tab, ".buildings-alone") == all_shaded
}

test "over a whole day, both walls count, from either side of the road" {
  tab = open_tab("/")
  choose_hours(tab, 9, 16)
  set_heights(tab, "15", "30")
  expect_alone(tab, "55.9%")
  expect leader(tab) == "Copper Flame 37.1%"
  tab.click("West side")
  expect_alone(tab, "43.8%")
  expect figure(tab, "Copper Flame", ".shade-figure") == "47.7%"
  tab.click("East side")
  enter(tab, "Sidewalk to wall", "4")
  expect_alone(tab, "48.4%")
  expect figure(tab, "Copper Flame", ".shade-figure") == "41.4%"
}

test "an autumn sun leaves the south side in shade, and after dark there's nothing to say" {
  tab = open_tab("/")
  tab.type("Street direction", "90")
  tab.click("South side")
  tab.type("Month", "October")
  choose_hours(tab, 10, 14)
  set_heights(tab, "12", "12")
  expect text_of(tab, ".buildings-alone") == all_shaded
  tab.click("North side")
  expect_alone(tab, "0.0%")
  expect leader(tab) == "Sabkha Feather 92.8%"

  tab.type("Month", "December")
  choose_hours(tab, 18, 19)
  expect text_of(tab, ".catalog .alert").starts_with("The sun is down in all of your hours")
  expect tab.count(css(".buildings-alone")) == 0
}
