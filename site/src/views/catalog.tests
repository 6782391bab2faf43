import test_tabs { BrowserTab, css, open_tab, role }
import ../helpers {
  box, choose_hours, enter, enter_all, figure, fix_spacing, is_about, listed, set_heights, text_of,
}

with test_tabs

test "the first street ranks the twelve trees that fit it" {
  tab = open_tab("/")
  expected = [
    ("Wadi Parasol", 72.96, "780 L", "12 trees"),
    ("Copper Flame", 68.61, "1,700 L", "10 trees"),
    ("Sabkha Feather", 67.97, "500 L", "20 trees"),
    ("Majlis Dome", 65.76, "1,664 L", "13 trees"),
    ("Falaj Lantern", 60.64, "1,530 L", "18 trees"),
    ("Oryx Thorn", 60.44, "289 L", "17 trees"),
    ("Honey Veil", 60.38, "750 L", "15 trees"),
    ("Jebel Silverleaf", 59.4, "480 L", "24 trees"),
    ("Shamal Spire", 45.19, "1,350 L", "30 trees"),
    ("Dhow Sail", 36.83, "1,900 L", "20 trees"),
    ("Barjeel Palm", 12.71, "2,037 L", "21 trees"),
    ("Corniche Fan", 1.05, "1,632 L", "34 trees"),
  ]
  expect listed(tab).size == expected.size
  expect text_of(tab, ".catalog h2") == "12 trees, ranked by sidewalk shade"
  for place, (tree, percent, water, trees) in expected {
    expect listed(tab)[place] == tree and figure(tab, tree, ".place") == "{place + 1}"
    expect is_about(figure(tab, tree, ".shade-figure"), percent)
    expect figure(tab, tree, ".water-figure") == water
    expect figure(tab, tree, ".tree-count") == trees
  }
}

test "a tree's bar is filled to its share of the sidewalk" {
  tab = open_tab("/")
  expect is_about("{100.0 * box(tab, ".bar span").width / box(tab, ".bar").width}%", 72.96)
}

test "sorted by water, each tree keeps its place in the ranking" {
  tab = open_tab("/")
  tab.click("Water")
  expect listed(tab)[..2] == ["Oryx Thorn", "Jebel Silverleaf"]
  expect tab.texts(css(".place"))[..2] == ["6", "8"]
}

test "sorted by name, the list keeps its order while the places change" {
  tab = open_tab("/")
  tab.click("Tree")
  by_name = listed(tab)
  expect by_name[..3] == ["Barjeel Palm", "Copper Flame", "Corniche Fan"]
  expect tab.texts(css(".place"))[..3] == ["11", "2", "12"]
  tab.click("West side")
  expect listed(tab) == by_name and tab.texts(css(".place"))[..3] == ["12", "1", "10"]
  expect text_of(tab, ".stage h2") == "Copper Flame"
}

test "a strip that's too narrow for any tree leaves a sentence" {
  tab = open_tab("/")
  enter(tab, "Planting strip", "0.5")
  expect listed(tab).is_empty() and tab.is_visible("No tree in the catalog suits this street.")
}

test "with no hours, or only dark ones, there's a reason in place of the shade" {
  tab = open_tab("/")
  for hour in ["14:00–15:00", "15:00–16:00", "16:00–17:00"] { tab.click(hour) }
  expect tab.texts(role(:alert))
    == ["Choose the hours when people walk here, to rank these by shade."]
  expect figure(tab, "Wadi Parasol", ".shade-figure") == "–"

  tab.click("18:00–19:00")
  expect tab.count(role(:alert)) == 0
  tab.type("Month", "December")
  expect tab.texts(role(:alert))
    == ["The sun is down in all of your hours in December, so there's no shade to rank."]
}

test "the sun isn't said to be down for all of an hour in whose last minutes it rises" {
  tab = open_tab("/")
  tab.type("Month", "November")
  choose_hours(tab, 6, 7)
  tab.type("Time of day", "419")
  expect text_of(tab, ".readout") != "The sun is down."
  expect tab.texts(role(:alert))
    == ["The sun is down at the moments that are counted in November, so there's no shade to rank."]
}

test "on a phone, picking a tree brings its picture into view" {
  tab = open_tab("/")
  tab.resize(390, 800)
  tab.click("Corniche Fan")
  expect 0.0 <= tab.bounding_box(css(".scene")).y < 400.0
}

fn expect_whole_names(tab: BrowserTab) {
  for width in [360, 390, 480, 1200, 1280] {
    tab.resize(width, 800)
    expect not tab.overflows_horizontally(
      css(".ranking, .ranking td:has(.tree-name), .about, .tree-name")
    )
  }
}

test "every name in the list can be read whole, beside even the widest figures" {
  set_time_limit(120s)
  tab = open_tab("/")
  set_heights(tab, "0", each("0", "20"))
  expect_whole_names(tab)

  enter_all(tab, [
    ("Planting strip", "3"), ("Trunk to buried pipes", "8"), ("Sidewalk to wall", "3.5"),
    ("Height limit", "17"), ("Headroom under crown", "1.9"), ("Block length", "300"),
  ])
  fix_spacing(tab, "3")
  expect listed(tab).size == 16
  expect_whole_names(tab)
}
