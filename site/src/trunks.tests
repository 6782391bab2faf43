// What the page does with the trunks' place. The figures of shade are those that the owner gave.
import test_tabs { BoundingBox, BrowserTab, css, open_tab }
import ./helpers {
  box, choose_hours, chosen_trunks, enter, enter_all, expect_alone, figure, leader, listed,
  set_heights, star, text_of,
}

with test_tabs

const places: List<Text> = ["By the curb", "Middle", "By the sidewalk"]

fn open_wide_strip_at_midday() -> BrowserTab {
  tab = open_tab("/")
  choose_hours(tab, 11, 14)
  enter(tab, "Planting strip", "4")
  tab
}

test "moving the trunks changes the shade and the ranking, and not the trees or the water" {
  tab = open_tab("/")
  expect tab.texts(css(".trunks button")) == places and chosen_trunks(tab) == "Middle"
  for (place, best, second) in [
    ("Middle", "72.9%", "Copper Flame 68.6%"),
    ("By the curb", "77.3%", "Sabkha Feather 74.8%"),
    ("By the sidewalk", "67.5%", "Copper Flame 63.1%"),
  ] {
    tab.click(place)
    expect chosen_trunks(tab) == place and leader(tab) == "Wadi Parasol {best}"
    expect "{listed(tab)[1]} {tab.texts(css(".shade-figure"))[1]}" == second
    expect figure(tab, "Wadi Parasol", ".tree-count") == "12 trees"
    expect figure(tab, "Wadi Parasol", ".water-figure") == "780 L"
  }
}

fn best_per_liter(tab: BrowserTab) -> List<Text> {
  cards = [".series-0", ".series-1", ".series-2"]
  cards
    .filter(card => tab.texts(css("{card} .success")).has("Most shade per liter"))
    .map(card => text_of(tab, "{card} h3"))
}

test "the cards and badges go by how far the trunks are from the sidewalk" {
  tab = open_wide_strip_at_midday()
  star(tab, ["Wadi Parasol", "Copper Flame", "Sabkha Feather"])
  expect text_of(tab, ".finalist .shade") == "49.4% | 62.4% | 25.3%"
  expect best_per_liter(tab) == ["Wadi Parasol"]
  tab.click("By the sidewalk")
  expect text_of(tab, ".finalist .shade") == "75.5% | 80.8% | 60.5%"
  expect best_per_liter(tab) == ["Sabkha Feather"]
  enter(tab, "Planting strip", "2.5")
  expect text_of(tab, ".finalist .shade") == "75.5% | 80.8% | 60.5%"
  tab.click("By the curb")
  expect text_of(tab, ".finalist .shade") == "49.4% | 62.4% | 25.3%"
}

test "the stage's areas and bars follow the trunks" {
  tab = open_wide_strip_at_midday()
  tab.click("Copper Flame")
  tab.type("Time of day", "750")
  expect text_of(tab, ".readout strong") == "247 m² | 257 m²"
  tab.click("By the sidewalk")
  expect text_of(tab, ".readout strong") == "303 m² | 115 m²"
  expect text_of(tab, ".day .chosen .share") == "69 | 84 | 90"
  tab.click("By the curb")
  expect text_of(tab, ".readout strong") == "121 m² | 417 m²"
}

test "buildings alone shade the same wherever the trunks stand" {
  tab = open_tab("/")
  enter(tab, "Planting strip", "4")
  set_heights(tab, "0", "20")
  expect leader(tab) == "Sabkha Feather 52.0%"
  for place in places {
    tab.click(place)
    expect_alone(tab, "44.1%")
  }

  tab.click("By the curb")
  expect leader(tab) == "Dhow Sail 51.0%"
  expect figure(tab, "Sabkha Feather", ".shade-figure") == "40.8%"
}

test "the trunks keep their place in the hint, across the road and on a street that's turned" {
  tab = open_tab("/")
  enter(tab, "Planting strip", "4")
  tab.click("West side")
  tab.click("By the sidewalk")
  expect leader(tab) == "Copper Flame 12.4%"
  expect text_of(tab, ".better-side span")
    == "In your hours, it shades 12.4% of this sidewalk, and would shade 63.1% of one on the east side."
  tab.click("Cross the road")
  expect chosen_trunks(tab) == "By the sidewalk"
  expect figure(tab, "Copper Flame", ".shade-figure") == "63.1%"
  tab.type("Street direction", "60")
  expect chosen_trunks(tab) == "By the sidewalk"
}

test "on a strip of 1 m all three places are the middle, and the choice is kept" {
  tab = open_tab("/")
  enter(tab, "Planting strip", "1")
  for place in places {
    tab.click(place)
    expect chosen_trunks(tab) == place and leader(tab) == "Jebel Silverleaf 52.7%"
  }

  expect text_of(tab, "#narrow-strip") == "On a strip this narrow, all three are the middle."
  tab.click("By the curb")
  enter(tab, "Planting strip", "1.1")
  expect leader(tab) == "Jebel Silverleaf 54.3%" and tab.count(css("#narrow-strip")) == 0
  tab.click("Middle")
  expect leader(tab) == "Jebel Silverleaf 53.5%"
  tab.click("By the sidewalk")
  expect leader(tab) == "Jebel Silverleaf 52.7%"
}

// Copper Flame's crown reaches 5.5 m, and the wall is 4.5 m from the strip, and then 4 m.
test "a tree is excluded if it would pass the wall from where its trunk stands" {
  tab = open_tab("/")
  star(tab, ["Copper Flame"])
  enter(tab, "Sidewalk to wall", "1.5")
  expect listed(tab).has("Copper Flame")
  tab.click("By the sidewalk")
  expect not listed(tab).has("Copper Flame")
  expect text_of(tab, ".finalist small") == "Spreads 11.0 m, and the wall leaves room for 10.0 m."

  enter(tab, "Sidewalk to wall", "1")
  tab.click("Middle")
  expect not listed(tab).has("Copper Flame")
  tab.click("By the curb")
  expect listed(tab).has("Copper Flame")
}

fn middle_of(it: BoundingBox) -> (F64, F64) { (it.x + it.width / 2.0, it.y + it.height / 2.0) }

// Measures each drawing on the screen, and expects its trunks so many meters from the road.
fn expect_trunks_drawn(tab: BrowserTab, strip: F64, from_road: F64) {
  (scene, trunk) = (box(tab, ".scene .strip"), box(tab, ".scene .wood"))
  var shares: List<F64> = [(trunk.y + trunk.height - scene.y) / scene.height]
  for plan in [".stage .plan", ".finalist .plan"] {
    band = box(tab, "{plan} .strip")
    for part in [".trunk", ".crown"] {
      shares.push((middle_of(box(tab, "{plan} {part}")).1 - band.y) / band.height)
    }
  }

  // The pipes' two lines stand on either side of the trunk.
  slice = box(tab, ".cross-section .strip")
  for part in [".roots", ".pipes-limit path"] {
    shares.push((middle_of(box(tab, part)).0 - slice.x) / slice.width)
  }

  for share in shares { expect (share * strip - from_road).abs() < 0.02 }
}

test "the scene, the plans and the cross section draw the trunks where they stand" {
  set_time_limit(120s)
  tab = open_wide_strip_at_midday()
  tab.click("Copper Flame")
  star(tab, ["Copper Flame"])
  for (place, from_road) in [("Middle", 2.0), ("By the sidewalk", 3.5), ("By the curb", 0.5)] {
    tab.click(place)
    expect_trunks_drawn(tab, 4.0, from_road)
  }
}

test "on a strip of 0.8 m, each choice draws the trunks in the middle" {
  set_time_limit(120s)
  tab = open_tab("/")
  enter(tab, "Planting strip", "0.8")
  star(tab, ["Corniche Fan"])
  for place in places {
    tab.click(place)
    expect_trunks_drawn(tab, 0.8, 0.4)
  }
}

fn expect_inside(tab: BrowserTab, drawing: Str, part: Str) {
  (frame, it) = (box(tab, drawing), box(tab, "{drawing} {part}"))
  expect frame.y < it.y and it.y + it.height < frame.y + frame.height
}

test "at the edge of the widest strip, no crown or pipe runs off its drawing" {
  set_time_limit(120s)
  tab = open_tab("/")
  enter_all(tab, [
    ("Planting strip", "5"), ("Sidewalk width", "1"), ("Sidewalk to wall", "7"),
    ("Trunk to buried pipes", "10"), ("Height limit", "17"),
  ])
  tab.click(each("By the curb", "By the sidewalk"))
  tab.type("Years since planting", "40")
  tab.click("Caravan Giant")
  expect_inside(tab, ".scene", ".tree")
  expect_inside(tab, ".stage .plan", ".crown")

  // A low limit lets the cross section take its largest scale.
  enter(tab, "Height limit", "7")
  (frame, pipes) = (box(tab, ".cross-section"), box(tab, ".pipes-limit path"))
  expect frame.x < pipes.x and pipes.x + pipes.width < frame.x + frame.width
}
