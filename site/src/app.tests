import test_tabs { css, open_tab }
import ./helpers {
  box, choose_hours, enter, enter_all, figure, fix_spacing, is_about, leader, listed, notices,
  refusal, set_heights, text_of,
}

with test_tabs

test "the first street ranks the twelve trees that fit it" {
  tab = open_tab("/")
  expected = [
    ("Wadi Parasol", 72.96, "780 L", "12 trees"),
    ("Copper Flame", 68.61, "1,700 L", "10 trees"),
    ("Sabkha Feather", 67.97, "500 L", "20 trees"),
    ("Majlis Dome", 65.76, "1,664 L", "13 trees"),
    ("Falaj Lantern", 60.64, "1,530 L", "18 trees"),
    ("Oryx Thorn", 60.44, "289 L", "17 trees"),
    ("Honey Veil", 60.38, "750 L", "15 trees"),
    ("Jebel Silverleaf", 59.4, "480 L", "24 trees"),
    ("Shamal Spire", 45.19, "1,350 L", "30 trees"),
    ("Dhow Sail", 36.83, "1,900 L", "20 trees"),
    ("Barjeel Palm", 12.71, "2,037 L", "21 trees"),
    ("Corniche Fan", 1.05, "1,632 L", "34 trees"),
  ]
  expect listed(tab).size == expected.size
  expect text_of(tab, ".catalog h2") == "12 trees, ranked by sidewalk shade"
  for place, (tree, percent, water, trees) in expected {
    expect listed(tab)[place] == tree and figure(tab, tree, ".place") == "{place + 1}"
    expect is_about(figure(tab, tree, ".shade-figure"), percent)
    expect figure(tab, tree, ".water-figure") == water
    expect figure(tab, tree, ".tree-count") == trees
  }
}

test "a tree's bar is filled to its share of the sidewalk" {
  tab = open_tab("/")
  expect is_about("{100.0 * box(tab, ".bar span").width / box(tab, ".bar").width}%", 72.96)
}

test "on the west side, the afternoon's shade misses the sidewalk" {
  tab = open_tab("/")
  tab.click("West side")
  expect figure(tab, "Shamal Spire", ".shade-figure") == "0.0%"
  expect is_about(figure(tab, "Copper Flame", ".shade-figure"), 7.86)
  expect listed(tab)[0] == "Copper Flame"

  // Turning the street takes its sidewalk round with it.
  tab.type("Street direction", "60")
  expect text_of(tab, "#direction") == "northeast–southwest, 60°"
  expect tab.attribute("Northwest side", "aria-pressed") == "true"
}

test "the direction, the widths, the block and the age all reach the figures" {
  tab = open_tab("/")
  tab.type("Street direction", "30")
  enter(tab, "Sidewalk width", "4.5")
  tab.type("Planting strip slider", "1.5")
  enter(tab, "Block length", "47")
  tab.type("Years since planting", "5")
  expect is_about(figure(tab, "Wadi Parasol", ".shade-figure"), 27.6)
  expect figure(tab, "Wadi Parasol", ".tree-count") == "4 trees"
  expect figure(tab, "Wadi Parasol", ".water-figure") == "156 L"
}

test "trees that are crowded together drink more, but their shared shade counts once" {
  tab = open_tab("/")
  enter(tab, "Block length", "50")
  tab.type("Years since planting", "40")
  fix_spacing(tab, "4")
  expect is_about(figure(tab, "Wadi Parasol", ".shade-figure"), 91.58)
  expect figure(tab, "Wadi Parasol", ".water-figure") == "840 L"
}

test "a length that's out of range is refused, with the reason" {
  tab = open_tab("/")
  enter(tab, "Sidewalk width", "30")
  expect notices(tab) == [refusal("Sidewalk width", "1.0 to 8.0", "3.0")]
  expect tab.value("Sidewalk width") == "3"
  enter(tab, "Sidewalk width", "8")
  expect notices(tab).is_empty() and tab.value("Sidewalk width slider") == "8"
}

test "a length can be written to the centimeter, as it is on a drawing" {
  tab = open_tab("/")
  enter(tab, "Sidewalk width", "2.50")
  expect tab.value("Sidewalk width slider") == "2.5" and notices(tab).is_empty()
}

test "a length that isn't a number changes nothing" {
  tab = open_tab("/")
  for text in ["", "wide", "2.55"] {
    enter(tab, "Block length", text)
    expect figure(tab, "Wadi Parasol", ".tree-count") == "12 trees"
  }
}

test "sorted by water, each tree keeps its place in the ranking" {
  tab = open_tab("/")
  tab.click("Water")
  expect listed(tab)[..2] == ["Oryx Thorn", "Jebel Silverleaf"]
  expect tab.texts(css(".place"))[..2] == ["6", "8"]
}

test "a strip that's too narrow for any tree leaves a sentence" {
  tab = open_tab("/")
  enter(tab, "Planting strip", "0.5")
  expect listed(tab).is_empty() and tab.is_visible("No tree in the catalog suits this street.")
}

test "the largest street, with every hour and four finalists, still gives the right figures" {
  set_time_limit(120s)
  tab = open_tab("/")
  tab.click("Compare the leaders")
  tab.click("Compare Oryx Thorn")
  for hour in [6, 7, 8, 9, 10, 11, 12, 13, 17, 18] {
    tab.click(css(".hours button", text: "{hour}"))
  }

  fix_spacing(tab, "3")
  enter_all(tab, [("Sidewalk width", "8"), ("Block length", "300")])
  expect figure(tab, "Wadi Parasol", ".water-figure") == "6,500 L"
  tab.type("Street direction", "75")
  expect is_about(figure(tab, "Wadi Parasol", ".shade-figure"), 48.23)

  // These are the tallest buildings, with the far wall as far off as it goes.
  set_heights(tab, "200", "200")
  enter(tab, "Far curb to wall", "60")
  expect figure(tab, "Wadi Parasol", ".water-figure") == "6,500 L"
  expect is_about(text_of(tab, ".buildings-alone").words().list()[3], 73.46)
}

test "no run of clicks and entries breaks the page" {
  set_time_limit(5m)
  tab = open_tab("/")
  tab.run_random_steps(150)
  expect tab.is_visible("Trees That Shade the Sidewalk")
}

test "another city, month, direction and size of street reach the whole ranking" {
  tab = open_tab("/")
  tab.type("City", "Ras Al Khaimah")
  tab.type("Month", "April")
  choose_hours(tab, 8, 10)
  tab.click("12:00–13:00")
  tab.type("Street direction", "60")
  tab.click("Northwest side")
  enter_all(tab, [("Planting strip", "2.5"), ("Block length", "87.5")])
  tab.type("Years since planting", "9")
  expect listed(tab).size == 12
  for place, (tree, figures) in [
    ("Falaj Lantern", ["86.5%", "13 trees", "1,105 L"]),
    ("Copper Flame", ["81.9%", "7 trees", "1,141 L"]),
    ("Sabkha Feather", ["74.4%", "14 trees", "308 L"]),
  ] {
    expect listed(tab)[place] == tree
    for i, part in [".shade-figure", ".tree-count", ".water-figure"] {
      expect figure(tab, tree, part) == figures[i]
    }
  }
}

test "with no hours, the list and the cards keep their water, and the stage keeps its shade" {
  tab = open_tab("/")
  enter(tab, "Height across the road", "20")
  tab.click("Compare the leaders")
  expect text_of(tab, ".finalist h3") == "Sabkha Feather | Falaj Lantern | Majlis Dome"
  expect tab.count(css(".buildings-alone, .charts")) == 2 and tab.count(css(".success")) > 0

  for hour in ["14:00–15:00", "15:00–16:00", "16:00–17:00"] { tab.click(hour) }
  expect text_of(tab, ".catalog .alert")
    == "Choose the hours when people walk here, to rank these by shade."
  expect leader(tab) == "Oryx Thorn –" and figure(tab, "Oryx Thorn", ".water-figure") == "289 L"
  expect text_of(tab, ".finalist :is(.big, .total)")
    == "– | 500 L | – | – | 1,530 L | – | – | 1,664 L | –"
  expect tab.count(css(".buildings-alone, .success, .charts, .better-side")) == 0
  expect text_of(tab, "#time") == "15:30"
  expect text_of(tab, ":is(.by-buildings, .counted) strong") == "228 m² | 102 m²"
}

test "sorted by name, the list keeps its order while the places change" {
  tab = open_tab("/")
  tab.click("Tree")
  by_name = listed(tab)
  expect by_name[..3] == ["Barjeel Palm", "Copper Flame", "Corniche Fan"]
  expect tab.texts(css(".place"))[..3] == ["11", "2", "12"]
  tab.click("West side")
  expect listed(tab) == by_name and tab.texts(css(".place"))[..3] == ["12", "1", "10"]
  expect text_of(tab, ".stage h2") == "Copper Flame"
}
