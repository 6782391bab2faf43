// Tests of the whole page. Those of one view are beside that view.
import test_tabs { css, open_tab }
import ./helpers {
  choose_hours, enter, enter_all, expect_alone, figure, fix_spacing, is_about, leader, listed,
  set_heights, text_of,
}

with test_tabs

test "the README's worked example runs as it's shown" {
  tab = open_tab("/")
  expect listed(tab).size == 12 and leader(tab) == "Wadi Parasol 72.9%"
  expect figure(tab, "Wadi Parasol", ".tree-count") == "12 trees"
  expect figure(tab, "Wadi Parasol", ".water-figure") == "780 L"

  enter(tab, "Height across the road", "20")
  expect_alone(tab, "51.5%")
  expect leader(tab) == "Sabkha Feather 45.7%"

  tab.click("Compare the leaders")
  expect text_of(tab, ".finalist h3") == "Sabkha Feather | Falaj Lantern | Majlis Dome"
  expect text_of(tab, ".finalist .big") == "45.7% | 500 L | 43.5% | 1,530 L | 43.0% | 1,664 L"
  expect text_of(tab, ".series-0 .success") == "Most shade | Least water | Most shade per liter"

  enter(tab, "Trunk to buried pipes", "3")
  expect listed(tab).size == 8
  expect text_of(tab, ".series-2 small") == "Roots reach 4.0 m, with pipes at 3.0 m."
}

test "the largest street, with every hour and four finalists, still gives the right figures" {
  set_time_limit(120s)
  tab = open_tab("/")
  tab.click("Compare the leaders")
  tab.click("Compare Oryx Thorn")
  for hour in [6, 7, 8, 9, 10, 11, 12, 13, 17, 18] {
    tab.click(css(".hours button", text: "{hour}"))
  }

  fix_spacing(tab, "3")
  enter_all(tab, [("Sidewalk width", "8"), ("Block length", "300")])
  expect figure(tab, "Wadi Parasol", ".water-figure") == "6,500 L"
  tab.type("Street direction", "75")
  expect is_about(figure(tab, "Wadi Parasol", ".shade-figure"), 48.23)

  // These are the tallest buildings, with the far wall as far off as it goes.
  set_heights(tab, "200", "200")
  enter(tab, "Far curb to wall", "60")
  expect figure(tab, "Wadi Parasol", ".water-figure") == "6,500 L"
  expect is_about(text_of(tab, ".buildings-alone").words().list()[3], 73.46)
}

test "no run of clicks and entries breaks the page" {
  set_time_limit(5m)
  tab = open_tab("/")
  tab.run_random_steps(150)
  expect tab.is_visible("Trees That Shade the Sidewalk")
}

test "another city, month, direction and size of street reach the whole ranking" {
  tab = open_tab("/")
  tab.type("City", "Ras Al Khaimah")
  tab.type("Month", "April")
  choose_hours(tab, 8, 10)
  tab.click("12:00–13:00")
  tab.type("Street direction", "60")
  tab.click("Northwest side")
  enter_all(tab, [("Planting strip", "2.5"), ("Block length", "87.5")])
  tab.type("Years since planting", "9")
  expect listed(tab).size == 12
  for place, (tree, figures) in [
    ("Falaj Lantern", ["86.5%", "13 trees", "1,105 L"]),
    ("Copper Flame", ["81.9%", "7 trees", "1,141 L"]),
    ("Sabkha Feather", ["74.4%", "14 trees", "308 L"]),
  ] {
    expect listed(tab)[place] == tree
    for i, part in [".shade-figure", ".tree-count", ".water-figure"] {
      expect figure(tab, tree, part) == figures[i]
    }
  }
}

test "with no hours, the list and the cards keep their water, and the stage keeps its shade" {
  tab = open_tab("/")
  enter(tab, "Height across the road", "20")
  tab.click("Compare the leaders")
  expect text_of(tab, ".finalist h3") == "Sabkha Feather | Falaj Lantern | Majlis Dome"
  expect tab.count(css(".buildings-alone, .charts")) == 2 and tab.count(css(".success")) > 0

  for hour in ["14:00–15:00", "15:00–16:00", "16:00–17:00"] { tab.click(hour) }
  expect text_of(tab, ".catalog .alert")
    == "Choose the hours when people walk here, to rank these by shade."
  expect leader(tab) == "Oryx Thorn –" and figure(tab, "Oryx Thorn", ".water-figure") == "289 L"
  expect text_of(tab, ".finalist :is(.big, .total)")
    == "– | 500 L | – | – | 1,530 L | – | – | 1,664 L | –"
  expect tab.count(css(".buildings-alone, .success, .charts, .better-side")) == 0
  expect text_of(tab, "#time") == "15:30"
  expect text_of(tab, ":is(.by-buildings, .counted) strong") == "228 m² | 102 m²"
}
