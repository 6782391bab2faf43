// What the page does with buildings. The figures are those that the owner gave.
import test_tabs { BrowserTab, css, open_tab }
import ./helpers {
  attribute_of, bar_part, box, building_lengths, choose_hours, drag_compass, enter, expect_alone,
  figure, leader, listed, number, set_heights, star, text_of, umbrellas,
}

with test_tabs

const the_three: List<Str> = ["Wadi Parasol", "Copper Flame", "Sabkha Feather"]

const all_shaded =
  "Buildings already shade all of this sidewalk in your hours. Trees would add nothing."

test "choosing the other side swaps the heights, and turning the street doesn't" {
  tab = open_tab("/")
  set_heights(tab, "15", "30")
  enter(tab, "Far curb to wall", "9")
  for _ in 0..2 {
    tab.click("West side")
    expect building_lengths(tab) == ["30", "15", "7"] and tab.value("Sidewalk to wall") == "4"
  }

  tab.click("East side")
  expect building_lengths(tab) == ["15", "30", "9"]
  drag_compass(tab, 2)
  expect tab.attribute("West side", "aria-pressed") == "true"
  expect building_lengths(tab) == ["15", "30", "9"]
  tab.type("Street direction", "179")
  expect building_lengths(tab) == ["15", "30", "9"]
}

test "the far wall's height and distance, and the strip, all move its shadow" {
  tab = open_tab("/")
  set_heights(tab, "0", "30")
  expect leader(tab) == "Sabkha Feather 21.0%"
  expect_alone(tab, "78.1%")
  enter(tab, "Far curb to wall", "30")
  expect leader(tab) == "Wadi Parasol 64.9%"
  expect_alone(tab, "22.2%")
  enter(tab, "Far curb to wall", "7")
  set_heights(tab, "0", "20")
  enter(tab, "Planting strip", "4")
  expect leader(tab) == "Sabkha Feather 52.0%"
  expect_alone(tab, "44.1%")
}

test "buildings are only mentioned once there are some, even if they shade nothing" {
  tab = open_tab("/")
  star(tab, ["Wadi Parasol"])
  expect building_lengths(tab) == ["0", "0", "7"] and leader(tab) == "Wadi Parasol 72.9%"
  expect tab.count(css(".buildings-alone")) == 0 and not tab.is_visible("With buildings")
  unchanged = text_of(tab, ".ranking tbody tr, .excluded li")

  set_heights(tab, "200", "0")
  expect_alone(tab, "0.0%")
  expect tab.is_visible("With buildings") and text_of(tab, ".finalist .big") == "72.9% | 780 L"
  expect text_of(tab, ".ranking tbody tr, .excluded li") == unchanged
}

test "a wall across the road changes the leader, the cards and the badges" {
  tab = open_tab("/")
  set_heights(tab, "0", "20")
  star(tab, the_three)
  expect_alone(tab, "51.5%")
  expect leader(tab) == "Sabkha Feather 45.7%"
  expect text_of(tab, ".series-2 :is(.big, .area, .total, .cost)")
    == "45.7% | 164 m² | 500 L | 97.1% | 3.0 L a day"
  expect text_of(tab, ".series-2 .success") == "Most shade | Least water | Most shade per liter"
  expect text_of(tab, ".series-0 :is(.big, .total)") == "43.0% | 780 L | 94.5%"
}

test "the labels say when a figure is added shade" {
  labels = ".catalog h2, .ranking th:nth-child(3), .finalist dt, .charts figcaption"
  tab = open_tab("/")
  star(tab, ["Wadi Parasol"])
  expect tab.texts(css(labels)) == [
    "12 trees, ranked by sidewalk shade",
    "Shade",
    "Shaded sidewalk",
    "Water a day",
    "Water a year",
    "Per m² of shade",
    "Clears headroom",
    "Shade against water, with the other listed trees in gray",
    "Shade as the trees grow",
  ]
  set_heights(tab, "0", "0.1")
  expect tab.texts(css(labels)) == [
    "12 trees, ranked by added shade",
    "Added",
    "Added shade",
    "Water a day",
    "With buildings",
    "Water a year",
    "Per m² added",
    "Clears headroom",
    "Added shade against water, with the other listed trees in gray",
    "Added shade as the trees grow",
  ]
}

test "where buildings shade everything, trees add nothing, and the hint points across the road" {
  tab = open_tab("/")
  tab.click("West side")
  set_heights(tab, "15", "0")
  star(tab, the_three)
  expect text_of(tab, ".buildings-alone") == all_shaded
  expect tab.texts(css(".shade-figure")) == List.filled(12, Text("0.0%"))
  expect listed(tab).first() == "Oryx Thorn" and listed(tab).last() == "Barjeel Palm"
  expect figure(tab, "Oryx Thorn", ".water-figure") == "289 L"
  expect figure(tab, "Barjeel Palm", ".water-figure") == "2,037 L"
  expect text_of(tab, ".finalist :is(.total, .cost)") == "100.0% | – | 100.0% | – | 100.0% | –"
  expect tab.count(css(".finalist .success")) == 0

  expect text_of(tab, ".stage h2") == "Oryx Thorn"
  expect text_of(tab, ".better-side span")
    == "In your hours, it adds 0.0% to this sidewalk's shade, and would add 49.5% on the east side."
  tab.click("Cross the road")
  expect building_lengths(tab) == ["0", "15", "7"]
  expect_alone(tab, "30.7%")
  expect figure(tab, "Oryx Thorn", ".shade-figure") == "49.5%"
}

test "trees are only said to add nothing if the sun never gets between the buildings" {
  tab = open_tab("/")
  tab.type("Month", "December")
  choose_hours(tab, 9, 10)
  tab.type("Street direction", "135")
  tab.click("Southwest side")
  set_heights(tab, "200", "200")
  tab.type("Time of day", "560")
  expect text_of(tab, ".by-buildings strong") == "0 m²"
  expect text_of(tab, ".buildings-alone")
    == "Buildings shade all of this sidewalk at the moments that are counted, but the sun reaches it in between."
  expect tab.texts(css(".shade-figure")) == List.filled(12, Text("0.0%"))

  tab.click("Start over")
  tab.click("West side")
  set_heights(tab, "20", "0")
  expect text_of(tab, ".buildings-alone") == all_shaded
}

test "over a whole day, both walls count, from either side of the road" {
  tab = open_tab("/")
  choose_hours(tab, 9, 16)
  set_heights(tab, "15", "30")
  expect_alone(tab, "55.9%")
  expect leader(tab) == "Copper Flame 37.1%"
  tab.click("West side")
  expect_alone(tab, "43.8%")
  expect figure(tab, "Copper Flame", ".shade-figure") == "47.7%"
  tab.click("East side")
  enter(tab, "Sidewalk to wall", "4")
  expect_alone(tab, "48.4%")
  expect figure(tab, "Copper Flame", ".shade-figure") == "41.4%"
}

test "an autumn sun leaves the south side in shade, and after dark there's nothing to say" {
  tab = open_tab("/")
  tab.type("Street direction", "90")
  tab.click("South side")
  tab.type("Month", "October")
  choose_hours(tab, 10, 14)
  set_heights(tab, "12", "12")
  expect text_of(tab, ".buildings-alone") == all_shaded
  tab.click("North side")
  expect_alone(tab, "0.0%")
  expect leader(tab) == "Sabkha Feather 92.8%"

  tab.type("Month", "December")
  choose_hours(tab, 18, 19)
  expect text_of(tab, ".catalog .alert").starts_with("The sun is down in all of your hours")
  expect tab.count(css(".buildings-alone")) == 0
}

test "the stage gives both areas, and each hour's bar stacks both shares" {
  tab = open_tab("/")
  expect tab.count(css(".day-key, .from-buildings, .by-buildings")) == 0
  set_heights(tab, "0", "20")
  expect text_of(tab, ".stage h2") == "Sabkha Feather" and text_of(tab, "#time") == "15:30"
  expect text_of(tab, ".readout > span")
    == "Buildings shade 228 m² of the sidewalk | Trees add 127 m² (35.2%) | 0 m² on the road"
  expect text_of(tab, ".day .chosen .share") == "95 | 96 | 100"
  expect text_of(tab, ".day .chosen .well + .sr-only").starts_with(", of which trees add 95 |")
  expect text_of(tab, ".day-key .key") == "Buildings | Added by trees"
  expect bar_part(tab, 14, "buildings") == 0.0 and bar_part(tab, 14, "trees").round() == 95.0
  expect bar_part(tab, 16, "buildings") == 100.0 and bar_part(tab, 16, "trees") == 0.0

  // At 15:00, the trees' part stands on the buildings', which stands on the foot of the bar.
  bar = ".day li:nth-of-type(10) .well"
  (well, upper, lower) =
    (box(tab, bar), box(tab, "{bar} .from-trees"), box(tab, "{bar} .from-buildings"))
  expect (upper.y + upper.height - lower.y).abs() < 0.1
  expect (lower.y + lower.height - well.y - well.height).abs() < 0.1
  expect (100.0 * (upper.height + lower.height) / well.height).round() == 96.0
}

test "buildings don't change the figure for the road" {
  tab = open_tab("/")
  tab.click("Wadi Parasol")
  tab.type("Time of day", "540")
  before = text_of(tab, ".missed")
  set_heights(tab, "200", "200")
  expect text_of(tab, ".missed") == before and before != "0 m² on the road"
}

// Returns where a band starts, in meters from the middle of the strip, and its width.
fn band(tab: BrowserTab, selector: Str) -> List<F64> {
  ["y", "height"].map(name => number(attribute_of(tab, selector, name)).round_to(1))
}

// The sidewalk runs from 1 to 4 m, the far wall is at -15 m, and the near one at 6 m.
test "every drawing has the buildings' shadow, and is only teal where that doesn't reach" {
  tab = open_tab("/")
  set_heights(tab, "5", "20")
  star(tab, ["Sabkha Feather"])
  drawing = each(".scene", ".stage .plan", ".finalist .plan")
  expect band(tab, "{drawing} .building-shadow") == [-15.0, 17.9]
  expect band(tab, "{drawing} .walled") == [1.0, 1.9] and band(tab, "{drawing} .open") == [2.9, 1.1]
  expect tab.count(css("{drawing} .counted-shade")) == 1
  expect tab.count(css("{drawing} .open .counted-shade")) == 1

  // At 10:00 the sun is 56° high and due east, so a wall of 5 m throws its shadow 3.4 m.
  tab.type("Time of day", "600")
  expect band(tab, "{drawing} .building-shadow") == [2.6, 3.4]
  expect band(tab, "{drawing} .walled") == [2.6, 1.4] and band(tab, "{drawing} .open") == [1.0, 1.6]
}

test "where buildings shade everything, no walker is in the sun and nothing is teal" {
  tab = open_tab("/")
  tab.click("West side")
  star(tab, the_three)
  expect umbrellas(tab).any(it => it) and tab.count(css(".counted-shade")) == 5
  set_heights(tab, "15", "0")
  expect umbrellas(tab) == [false, false, false, false, false]
  expect tab.count(css(".counted-shade")) == 0 and tab.count(css(".walled")) == 5
}

test "at any width, the bars' numbers stay apart when many of them are 100" {
  set_time_limit(120s)
  tab = open_tab("/")
  set_heights(tab, "200", "200")
  for width in [360, 576, 900, 1200, 1250, 1280, 1920] {
    tab.resize(width, 800)
    expect not tab.overflows_horizontally(css(".day li"))
    numbers = tab.bounding_boxes(css(".day .share"))
    for i in 1..numbers.size {
      expect numbers[i].x - numbers[i - 1].x - numbers[i - 1].width >= 3.0
    }
  }
}
