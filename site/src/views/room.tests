import test_tabs { BrowserTab, css, open_tab }
import ../helpers { box, enter, enter_all, listed, set_heights, star, text_of }

with test_tabs

fn excluded(tab: BrowserTab) -> List<Text> { tab.texts(css(".excluded button")) }

test "each excluded tree is named, with every clearance that it breaks" {
  tab = open_tab("/")
  expect excluded(tab) == ["Creek Saltwood", "Diver's Fig", "Courtyard Star", "Caravan Giant"]
  expect tab.texts(css(".excluded li:nth-of-type(1) small")) == [
    "Roots reach 7.0 m, with pipes at 4.5 m.",
    "Roots spread 14.0 m, and the wall leaves room for 12.0 m.",
  ]
  expect tab.texts(css(".excluded li:nth-of-type(3) small"))
    == ["Leaves 1.9 m of headroom, and you need 2.4 m."]
  expect tab.texts(css(".excluded li:nth-of-type(4) small")) == [
    "Needs a strip of 2.6 m, and has 2.0 m.",
    "Roots reach 6.0 m, with pipes at 4.5 m.",
    "Spreads 16.0 m, and the wall leaves room for 12.0 m.",
    "Grows to 17.0 m, over the limit of 15.0 m.",
  ]
  expect tab.is_visible("4 trees are excluded by the clearances.")
}

test "a clearance excludes a tree as a sapling too, and not if it's just met" {
  tab = open_tab("/")
  tab.type("Years since planting", "0")
  for (field, tree, just_met, too_tight) in [
    ("Trunk to buried pipes", "Majlis Dome", "4.0", "3.9"),
    ("Sidewalk to wall", "Copper Flame", "1.5", "1.4"),
    ("Height limit", "Dhow Sail", "14.0", "13.9"),
    ("Headroom under crown", "Wadi Parasol", "3.0", "3.1"),
  ] {
    enter(tab, field, too_tight)
    expect excluded(tab).has(tree) and not listed(tab).has(tree)
    enter(tab, field, just_met)
    expect listed(tab).has(tree) and not excluded(tab).has(tree)
  }
}

test "the cross section shows an excluded tree on request, and marks what it breaks" {
  tab = open_tab("/")
  expect text_of(tab, ".room figcaption")
    == "Wadi Parasol fits. After 22 years it's 7.0 m tall and 10.0 m across, with 3.0 m under its crown, and roots that reach 3.5 m."
  expect tab.count(css(".broken")) == 0

  tab.click("See why Creek Saltwood is excluded")
  expect text_of(tab, ".room figcaption strong") == "Creek Saltwood doesn't fit."
  expect text_of(tab, ".broken") == "Pipes 4.5 m | Wall"
  expect text_of(tab, ".stage h2") == "Wadi Parasol"

  tab.click("Oryx Thorn")
  expect text_of(tab, ".room figcaption strong") == "Oryx Thorn fits."
}

test "a street with room for every tree says so" {
  tab = open_tab("/")
  enter_all(tab, [
    ("Planting strip", "3"), ("Trunk to buried pipes", "8"), ("Sidewalk to wall", "3.5"),
    ("Height limit", "17"), ("Headroom under crown", "1.9"),
  ])
  expect listed(tab).size == 16 and tab.is_visible("None. Every tree in the catalog fits.")
}

test "a crown that's too low while it's young gets a warning" {
  tab = open_tab("/")
  expect text_of(tab, "#young-crown")
    == "Its crown hangs lower than your headroom until 7 years after planting."
  enter(tab, "Headroom under crown", "1.8")
  expect tab.count(css("#young-crown")) == 0
}

test "the cross section's lines are where the clearances put them" {
  tab = open_tab("/")

  // The height limit of 15 m sets the scale, at 248 units above the ground.
  scale = 248.0 / 15.0
  wall = 6.0 * scale
  expect tab.attribute(css(".wall-limit path"), "d") == "M {wall} 44 V -276"
  expect tab.attribute(css(".height-limit path"), "d") == "M -248 {-15.0 * scale} H {wall}"
  expect tab.attribute(css(".headroom-limit path"), "d") == "M -248 {-2.4 * scale} H {4.0 * scale}"
  expect tab.attribute(css(".pipes-limit text"), "x") == "{4.5 * scale}"

  // The roots spread 7 m in all, and the sidewalk is 3 m wide.
  expect (box(tab, ".roots").width / box(tab, ".cross-section .paving").width - 7.0 / 3.0).abs()
    < 0.1
}

test "the cross section has this side's building at its height, and at 0 only marks the wall" {
  tab = open_tab("/")
  set_heights(tab, "0", "30")
  expect tab.count(css(".cross-section :is(.building, .windows)")) == 0
  expect text_of(tab, ".wall-limit") == "Wall"

  set_heights(tab, "7.5", "30")
  (building, paving) = (box(tab, ".building"), box(tab, ".cross-section .paving"))
  expect (building.height / paving.width * 3.0 - 7.5).abs() < 0.05
  expect (building.y + building.height - paving.y).abs() < 0.5
  expect tab.count(css(".cross-section .windows")) == 2

  // A tower runs off the top, and the rest keeps its scale.
  set_heights(tab, "200", "30")
  expect box(tab, ".building").y < box(tab, ".cross-section").y
  expect box(tab, ".cross-section .paving").width == paving.width
}

test "the cross section marks every clearance that a tree breaks" {
  tab = open_tab("/")
  tab.click("See why Caravan Giant is excluded")
  expect text_of(tab, ".broken text") == "Pipes 4.5 m | Wall | Height limit 15.0 m"
  expect tab.count(css(".strip-limit.broken")) == 1
  tab.click("See why Courtyard Star is excluded")
  expect text_of(tab, ".broken") == "Headroom 2.4 m"
}

test "the cross section has the mature tree, even when the trees are saplings" {
  tab = open_tab("/")
  tab.click("Wadi Parasol")
  tab.type("Years since planting", "0")
  meters = box(tab, ".cross-section .tree").width / box(tab, ".cross-section .paving").width * 3.0

  // The leaves make a ragged edge.
  expect 9.0 < meters < 11.0
}

// Its crown is 8 m across, and its roots reach 7 m. The sidewalk ends 4 m from the trunk.
test "a tree whose roots would pass the wall is excluded, even if its crown stops short" {
  tab = open_tab("/")
  enter(tab, "Trunk to buried pipes", "8")
  for (setback, is_listed) in [("0", false), ("2.9", false), ("3", true)] {
    enter(tab, "Sidewalk to wall", setback)
    expect listed(tab).has("Creek Saltwood") == is_listed
    expect excluded(tab).has("Creek Saltwood") != is_listed
  }
}

test "the wall's reason names the crown or the roots, when both would pass it" {
  tab = open_tab("/")
  enter(tab, "Sidewalk to wall", "0")
  for (tree, reason) in [
    ("Caravan Giant", "Spreads 16.0 m, and the wall leaves room for 8.0 m."),
    ("Diver's Fig", "Roots spread 16.0 m, and the wall leaves room for 8.0 m."),
  ] {
    expect reasons_of(tab, tree).has(reason)
  }
}

fn reasons_of(tab: BrowserTab, tree: Str) -> List<Text> {
  place = excluded(tab).find(tree) else return []
  tab.texts(css(".excluded li:nth-of-type({place + 1}) small"))
}

// The wall across the road is 7.5 m from the trunks, and this side's is 8.5 m.
fn open_with_far_wall_nearer() -> BrowserTab {
  tab = open_tab("/")
  tab.click("By the curb")
  enter_all(tab, [
    ("Planting strip", "3"), ("Trunk to buried pipes", "8"), ("Sidewalk to wall", "3"),
    ("Height limit", "20"), ("Height across the road", "20"), ("Far curb to wall", "0"),
  ])
  tab
}

test "the wall across the road excludes a tree that would pass it, whatever its height" {
  tab = open_with_far_wall_nearer()
  enter(tab, "Height across the road", each("20", "0"))
  for (length, room) in [("0", "15.0"), ("0.4", "15.8")] {
    enter(tab, "Far curb to wall", length)
    expect reasons_of(tab, "Caravan Giant")
      == ["Spreads 16.0 m, and the wall across the road leaves room for {room} m."]
    expect reasons_of(tab, "Diver's Fig")
      == ["Roots spread 16.0 m, and the wall across the road leaves room for {room} m."]
    expect not listed(tab).has("Caravan Giant") and not listed(tab).has("Diver's Fig")
  }

  enter(tab, "Far curb to wall", "0.5")
  expect listed(tab).has("Caravan Giant") and listed(tab).has("Diver's Fig")
}

test "the cross section blames the nearer wall, where it stands, and this side's on a tie" {
  tab = open_with_far_wall_nearer()
  tab.click("See why Caravan Giant is excluded")
  expect text_of(tab, ".broken") == "Wall across the road"
  expect tab.texts(css(".limit:not(.broken) text")).has("Wall")
  (frame, wall) = (box(tab, ".cross-section"), box(tab, ".broken path"))
  expect frame.x < wall.x
  expect (wall.x + wall.width / 2.0 - box(tab, ".cross-section .road").x).abs() < 0.5

  enter(tab, "Sidewalk to wall", "2.1")
  expect text_of(tab, ".broken") == "Wall across the road"
  enter(tab, "Sidewalk to wall", "2")
  expect text_of(tab, ".broken") == "Wall"
  expect reasons_of(tab, "Caravan Giant")
    == ["Spreads 16.0 m, and the wall leaves room for 15.0 m."]
}

test "a tree that fits has both walls unbroken, until its trunks move toward the nearer" {
  tab = open_tab("/")
  enter_all(tab, [
    ("Planting strip", "3.1"), ("Trunk to buried pipes", "8"), ("Sidewalk to wall", "10"),
    ("Height limit", "20"), ("Far curb to wall", "0.4"),
  ])
  star(tab, ["Caravan Giant"])
  tab.click("Caravan Giant")
  expect text_of(tab, ".finalist .big") == "44.2% | 1,050 L"
  expect text_of(tab, ".room figcaption strong") == "Caravan Giant fits."
  labels = tab.texts(css(".limit text"))
  expect labels.has("Wall") and labels.has("Wall across the road")
  expect tab.count(css(".broken")) == 0

  tab.click("By the curb")
  expect text_of(tab, ".finalist small")
    == "Spreads 16.0 m, and the wall across the road leaves room for 15.8 m."
  expect listed(tab).size == 13
}
