import test_tabs { css, open_tab, wait }
import ../helpers {
  box, enter, fix_spacing, is_about, is_about_area, set_heights, text_of, umbrellas,
}

with test_tabs

test "the best tree is on show until another is picked" {
  tab = open_tab("/")
  expect text_of(tab, ".stage h2") == "Wadi Parasol"
  expect text_of(tab, "#planting")
    == "12 trees, 10.0 m apart. At 15 years, 6.5 m tall and 9.1 m across."
  tab.click("West side")
  expect text_of(tab, ".stage h2") == "Copper Flame"
  tab.click("Shamal Spire")
  tab.click("East side")
  expect text_of(tab, ".stage h2") == "Shamal Spire"
}

test "a picked tree leaves the stage when it no longer fits" {
  tab = open_tab("/")
  tab.click("Copper Flame")
  enter(tab, "Planting strip", "1.9")
  expect text_of(tab, ".stage h2") == "Wadi Parasol"
  enter(tab, "Planting strip", "0.5")
  expect tab.is_visible(
    "There's no tree to show. Try a wider strip, more clearance or looser filters."
  )
}

test "the readout follows the shade from the road to the sidewalk" {
  tab = open_tab("/")
  tab.type("Time of day", "540")
  expect text_of(tab, "#time") == "09:00"
  expect text_of(tab, ".counted") == "0 m² on the sidewalk (0.0%)"
  expect is_about_area(text_of(tab, ".missed strong"), 686.9)
  tab.type("Time of day", "930")
  expect is_about_area(text_of(tab, ".counted strong"), 301.4)
  expect is_about(text_of(tab, "#share-now"), 83.73)
  expect text_of(tab, ".missed") == "0 m² on the road"
}

test "the plan draws each tree, and each shadow where the sun throws it" {
  tab = open_tab("/")
  expect tab.count(css(".stage .plan .crown")) == 12
  expect tab.attribute(css(".stage .plan .sidewalk"), "viewBox") == "0 1 120 3"
  first = css(".stage .plan .counted-shade ellipse:first-of-type")

  // The crown's middle is 4.65 m up, and the sun is 48° high at a bearing of 274°.
  expect tab.attribute(first, "transform") == "translate(4.71 4.16) rotate(94.0)"
  expect tab.attribute(first, "ry") == "4.55"
  expect tab.attribute(first, "rx") == "4.84"
  expect tab.attribute(css(".stage .plan .crown:first-of-type"), "r") == "4.55"
}

test "the day plays round, and stops when it's paused or the time is set" {
  tab = open_tab("/")
  tab.type("Time of day", "1130")
  tab.click("Play the day")
  wait(1s)
  tab.click("Pause")
  paused_at = text_of(tab, "#time")
  expect "06:30" < paused_at < "06:45"
  wait(1s)
  expect text_of(tab, "#time") == paused_at

  tab.click("Play the day")
  tab.type("Time of day", "720")
  wait(1s)
  expect text_of(tab, "#time") == "12:00" and tab.is_visible("Play the day")
}

test "the people in the scene put up umbrellas wherever there's no shade" {
  tab = open_tab("/")
  tab.click("Wadi Parasol")
  fix_spacing(tab, "3")
  expect tab.count(css(".scene .walker")) == 5 and tab.count(css(".umbrella")) == 0
  expect tab.texts(css(".scene text")) == ["← south", "north →"]
  tab.click("West side")
  expect tab.count(css(".umbrella")) == 5
  expect tab.texts(css(".scene text")) == ["← north", "south →"]
}

test "the scene's trees are drawn to scale, at the chosen age" {
  tab = open_tab("/")
  tab.click("Wadi Parasol")
  for (age, width) in [("0", 1.2), ("11", 7.8)] {
    tab.type("Years since planting", age)
    meters = box(tab, ".scene .tree").width / box(tab, ".scene .paving").width * 120.0

    // The leaves make a ragged edge.
    expect 0.9 < meters / width < 1.1
  }
}

test "on a December evening, the sun is down and nothing has a shadow" {
  tab = open_tab("/")
  tab.type("Time of day", "1080")
  expect tab.count(css(".stage .plan .missed-shade ellipse")) == 12
  tab.type("Month", "December")
  expect text_of(tab, ".readout") == "The sun is down."
  expect tab.count(css(".stage .plan .missed-shade ellipse")) == 0
}

test "a short block says how many trees it has room for" {
  tab = open_tab("/")
  tab.click("Copper Flame")
  enter(tab, "Block length", "11")
  expect text_of(tab, "#planting").starts_with("The block has room for just one.")
  enter(tab, "Block length", "10.9")
  expect text_of(tab, "#planting")
    .starts_with("The block is too short for one at a spacing of 11.0 m.")
}

test "the readout is for the chosen city's sun" {
  tab = open_tab("/")
  tab.click("Wadi Parasol")
  tab.type("Month", "December")
  expect is_about(text_of(tab, "#share-now"), 26.99)
  tab.type("City", "Fujairah")
  expect is_about(text_of(tab, "#share-now"), 12.79)

  // At 17:25 the sun has set in Fujairah, and is still two degrees high in Abu Dhabi.
  tab.type("Time of day", "1045")
  expect text_of(tab, ".readout") == "The sun is down."
  tab.type("City", "Abu Dhabi")
  expect text_of(tab, ".counted") == "0 m² on the sidewalk (0.0%)"
}

// A winter sun throws the shadows along the street, so it matters which way they fall.
test "between young trees, just the people who are in a gap put up umbrellas" {
  tab = open_tab("/")
  tab.click("Wadi Parasol")
  tab.type("Month", "December")
  tab.type("Years since planting", "8")
  tab.type("Time of day", "780")
  expect umbrellas(tab) == [false, true, false, true, false]
}

test "the day can be paused after the filters have emptied the stage" {
  tab = open_tab("/")
  tab.click("Compare Oryx Thorn")
  tab.click("Play the day")
  tab.type("Water use", "0")
  tab.click("Pause")
  pictured = text_of(tab, ".finalists > header p")
  wait(1s)
  expect text_of(tab, ".finalists > header p") == pictured
}

test "buildings don't change the figure for the road" {
  tab = open_tab("/")
  tab.click("Wadi Parasol")
  tab.type("Time of day", "540")
  before = text_of(tab, ".missed")
  set_heights(tab, "200", "200")
  expect text_of(tab, ".missed") == before and before != "0 m² on the road"
}
