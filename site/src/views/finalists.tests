import test_tabs { BoundingBox, BrowserTab, css, open_tab }
import ../helpers {
  badly_written, enter, figure, fix_spacing, is_about, is_about_area, listed, set_heights, star,
  text_of,
}

with test_tabs

const low_crown = "Below your headroom at this age"

fn names(tab: BrowserTab) -> List<Text> { tab.texts(css(".finalist h3")) }

test "finalists are compared by shade and water for the block" {
  tab = open_tab("/")
  tab.click("Compare Oryx Thorn")
  tab.click("Compare Copper Flame")
  expect names(tab) == ["Oryx Thorn", "Copper Flame"]
  expect is_about(text_of(tab, ".series-0 .shade"), 60.44)
    and is_about(text_of(tab, ".series-1 .shade"), 68.61)
  expect is_about_area(text_of(tab, ".series-0 .area"), 217.6)
  expect text_of(tab, ".finalist .water") == "289 L | 1,700 L"
  expect text_of(tab, ".sum") == "17 trees × 17 L | 10 trees × 170 L"
  expect text_of(tab, ".yearly") == "105 m³ | 621 m³"
  expect text_of(tab, ".cost") == "1.3 L a day | 6.9 L a day"
  expect text_of(tab, ".series-0 .badge") == "Least water | Most shade per liter | {low_crown}"
  expect text_of(tab, ".series-1 .badge") == "Most shade"
}

test "a fifth finalist is refused until one is removed" {
  tab = open_tab("/")
  tab.click("Compare the leaders")
  expect names(tab) == ["Wadi Parasol", "Copper Flame", "Sabkha Feather"]
  tab.click("Compare Oryx Thorn")
  tab.click("Compare Honey Veil")
  expect tab.is_visible("You can compare 4 trees at a time. Remove one first.")
  expect names(tab).size == 4 and tab.attribute("Compare Honey Veil", "aria-pressed") == "false"

  tab.click("Remove Copper Flame")
  tab.click("Compare Wadi Parasol")
  tab.click("Compare Honey Veil")
  expect names(tab) == ["Sabkha Feather", "Oryx Thorn", "Honey Veil"]
}

test "a finalist that stops fitting loses its figures, until there's room again" {
  tab = open_tab("/")
  tab.click("Compare Copper Flame")
  tab.click("Compare Oryx Thorn")
  enter(tab, "Trunk to buried pipes", "3.5")
  expect text_of(tab, ".series-0 small") == "Roots reach 4.0 m, with pipes at 3.5 m."
  expect text_of(tab, ".finalist .water") == "289 L"
    and text_of(tab, ".finalist .badge") == low_crown
  enter(tab, "Trunk to buried pipes", "4")
  expect text_of(tab, ".finalist .water") == "1,700 L | 289 L"
}

test "a finalist that's filtered out is still compared, with a warning" {
  tab = open_tab("/")
  tab.click("Compare Copper Flame")
  tab.type("Water use", "100")
  expect text_of(tab, ".finalist .badge") == "Outside your filters"
  expect text_of(tab, ".finalist .water") == "1,700 L"
}

test "a block that's too short for one tree has no shade and needs no water" {
  tab = open_tab("/")
  tab.click("Compare Copper Flame")
  enter(tab, "Block length", "10.9")
  expect text_of(tab, ".finalist dd") == "0.0% | 0 m² | 0 L | 0 trees × 170 L | 0 m³ | –"
}

test "a card says when the block is too short for one tree, and the others get the badges" {
  tab = open_tab("/")
  enter(tab, "Block length", "10")
  star(tab, ["Copper Flame", "Wadi Parasol", "Oryx Thorn"])
  expect listed(tab).last() == "Copper Flame"
  expect figure(tab, "Copper Flame", ".tree-count") == "0 trees"
  expect figure(tab, "Copper Flame", ".water-figure") == "0 L"
  expect text_of(tab, ".series-0 .notes")
    == "The block is too short for one at a spacing of 11.0 m."
  expect text_of(tab, ".series-1 .notes") == "Most shade"
  expect text_of(tab, ".series-2 :is(.water, .success)")
    == "17 L | Least water | Most shade per liter"

  // As saplings, all three would hang low.
  tab.type("Years since planting", "0")
  expect not tab.has_text(css(".finalist.series-0"), "headroom")
  expect tab.has_text(css(".finalist.series-1"), "Clears headroom")

  fix_spacing(tab, "10.1")
  expect text_of(tab, ".series-0 .notes")
    == "The block is too short for one at a spacing of 10.1 m."
  enter(tab, "Tree spacing", "10")
  expect tab.count(css(".too-short")) == 0
}

test "a finalist's picture has its crowns at the chosen age" {
  tab = open_tab("/")
  tab.click("Compare Wadi Parasol")
  tab.type("Years since planting", "11")
  expect tab.attribute(css(".finalist .crown:first-of-type"), "r") == "3.9"
}

test "a finalist's water is for the chosen age, and its sum multiplies out" {
  tab = open_tab("/")
  tab.click("Compare Wadi Parasol")
  for (age, sum, total, yearly) in [
    ("0", "12 trees × 18 L", "216 L", "79 m³"),
    ("11", "12 trees × 57 L", "684 L", "250 m³"),
    ("40", "12 trees × 70 L", "840 L", "307 m³"),
  ] {
    tab.type("Years since planting", age)
    expect text_of(tab, ".sum") == sum and text_of(tab, ".finalist .water") == total
    expect text_of(tab, ".yearly") == yearly
  }
}

test "if only two trees are listed, those are the leaders" {
  tab = open_tab("/")
  tab.type("Salt tolerance", "3")
  tab.click("Compare the leaders")
  expect names(tab) == ["Sabkha Feather", "Corniche Fan"]
}

test "a finalist that shades nothing keeps no badge from the others" {
  tab = open_tab("/")
  tab.click("West side")
  star(tab, ["Copper Flame", "Wadi Parasol", "Jebel Silverleaf"])
  expect text_of(tab, ".finalist .big") == "7.8% | 1,700 L | 5.6% | 780 L | 0.0% | 480 L"
  expect text_of(tab, ".series-0 .success") == "Most shade"
  expect text_of(tab, ".series-1 .success") == "Least water | Most shade per liter"
  expect text_of(tab, ".series-2 .success") == ""

  tab.click("Remove Copper Flame")
  expect text_of(tab, ".series-0 .success") == "Most shade | Least water | Most shade per liter"
  expect text_of(tab, ".series-1 .success") == ""

  tab.click("Remove Wadi Parasol")
  star(tab, ["Sabkha Feather"])
  expect text_of(tab, ".finalist .shade") == "0.0% | 0.0%"
  expect text_of(tab, ".finalist .success") == ""
}

test "a finalist whose sliver of shade shows as 0.0% gets no badge" {
  tab = open_tab("/")
  tab.type("Street direction", "165")
  tab.click("West side")
  star(tab, ["Wadi Parasol", "Copper Flame", "Sabkha Feather"])
  expect text_of(tab, ".finalist .big") == "6.1% | 780 L | 8.6% | 1,700 L | 0.0% | 500 L"
  expect text_of(tab, ".series-0 .success") == "Least water | Most shade per liter"
  expect text_of(tab, ".series-1 .success") == "Most shade"
  expect text_of(tab, ".series-2 .success") == ""

  // It does shade some squares, so they have a cost.
  expect text_of(tab, ".series-2 .cost").ends_with("L a day")
}

fn hanging_low(tab: BrowserTab) -> List<Text> { tab.texts(css(".finalist:has(.low-crown) h3")) }

test "a card gives the age that clears the headroom, and warns until then" {
  tab = open_tab("/")
  star(tab, ["Wadi Parasol", "Sabkha Feather", "Oryx Thorn", "Jebel Silverleaf"])
  expect text_of(tab, ".clears") == "from 7 years | from 15 years | from 19 years | from 26 years"
  expect hanging_low(tab) == ["Oryx Thorn", "Jebel Silverleaf"]
  expect text_of(tab, ".series-2 .badge") == "Least water | Most shade per liter | {low_crown}"
  tab.type("Years since planting", "14")
  expect hanging_low(tab) == ["Sabkha Feather", "Oryx Thorn", "Jebel Silverleaf"]
  tab.type("Years since planting", "26")
  expect hanging_low(tab).is_empty()
}

test "the age and its warning follow the headroom that's entered" {
  tab = open_tab("/")
  star(tab, ["Wadi Parasol", "Sabkha Feather", "Oryx Thorn", "Jebel Silverleaf"])
  tab.type("Years since planting", "0")
  expect hanging_low(tab) == names(tab)
  enter(tab, "Headroom under crown", "1.8")
  expect tab.count(css(".clears", text: "from planting")) == 4 and hanging_low(tab).is_empty()

  enter(tab, "Headroom under crown", "2.4")
  tab.click("Remove Jebel Silverleaf")
  star(tab, ["Corniche Fan"])
  expect text_of(tab, ".series-3 .clears") == "from 1 year"
}

// These cards have long figures, and a name that takes two lines.
fn open_full_cards() -> BrowserTab {
  tab = open_tab("/")
  enter(tab, "Block length", "300")
  fix_spacing(tab, "3")
  tab.type("Years since planting", "40")
  star(tab, ["Copper Flame", "Wadi Parasol", "Oryx Thorn", "Jebel Silverleaf"])
  tab
}

// Each of these matches one line of a card's figures.
const figure_lines: List<Text> = [".big", ".area, .sum", ".yearly", ".cost", ".clears"]

fn are_level(boxes: [BoundingBox]) -> Bool { boxes.all(it => (it.y - boxes[0].y).abs() < 0.5) }

test "at 1280 px, each line of figures is level across four cards" {
  set_time_limit(120s)
  tab = open_full_cards()
  tab.resize(1280, 800)
  expect tab.count(css(".big")) == 8
  for line in figure_lines { expect are_level(tab.bounding_boxes(css(line))) }
}

test "a card's sum can't break before its unit" {
  set_time_limit(120s)
  expect open_full_cards().has_text(css(".series-1 .sum"), "70\u{a0}L")
}

test "the water for a year has commas between its thousands" {
  set_time_limit(120s)
  expect text_of(open_full_cards(), ".yearly") == "6,205 m³ | 2,555 m³ | 730 m³ | 803 m³"
}

fn expect_easy_to_read(tab: BrowserTab) {
  expect badly_written(tab).is_empty()
  expect not tab.has_text(css(".cards"), " tree") and not tab.has_text(css(".ranking"), " tree")
  expect not tab.overflows_horizontally(css("html, .ranking, .finalist, .finalist :is(h3, dd)"))

  cards = tab.bounding_boxes(css(".finalist"))
  var lines = figure_lines
  if tab.count(css(".total")) > 0 { lines.push(".total") }
  for line in lines {
    figures = tab.bounding_boxes(css(line))
    for card in cards {
      expect are_level(figures.filter(it => card.y <= it.y < card.y + card.height))
    }
  }

  for place, card in cards {
    for part in tab.bounding_boxes(css(".finalist.series-{place} :not(svg *)")) {
      expect card.x < part.x and part.x + part.width < card.x + card.width
      expect card.y < part.y and part.y + part.height < card.y + card.height
    }
  }
}

// These widths have one to four cards in a row, and cards at their narrowest.
fn expect_easy_at_any_width(tab: BrowserTab) {
  for width in [360, 390, 480, 700, 1024, 1250, 1280, 1920] {
    tab.resize(width, 800)
    expect_easy_to_read(tab)
  }
}

test "at any width, cards side by side line up, and nothing is parted or spills" {
  set_time_limit(5m)
  tab = open_full_cards()
  set_heights(tab, "0", each("0", "20"))
  expect_easy_at_any_width(tab)

  // Jebel Silverleaf's card is now excluded, and the block is too short for Copper Flame.
  tab.click("Same spacing for every tree")
  enter(tab, "Headroom under crown", "2.5")
  enter(tab, "Block length", "10")
  expect_easy_at_any_width(tab)
}
