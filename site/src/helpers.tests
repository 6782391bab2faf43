// The steps and readings that the page tests share.
import json
import test_tabs { BoundingBox, BrowserTab, css, open_blank_tab, wait }
import ./rules/study { Study }

// `is_about` compares the page with a figure from a separate ray tracer, which placed the sun more
// exactly. The two suns differ by a fraction of a degree, which moves a share by less than this.
const tolerance = 0.3

pub fn is_about(shown: Str, percent: F64) -> Bool {
  number = shown.strip_suffix("%")?.to_float() else return false
  (number - percent).abs() < tolerance
}

// An area may be out by a part in two hundred, and by its rounding.
pub fn is_about_area(shown: Str, square_meters: F64) -> Bool {
  number = shown.strip_suffix(" m²")?.to_float() else return false
  (number - square_meters).abs() <= 0.5 + square_meters / 200.0
}

pub fn open_touch_screen(width: Int, height: Int) -> BrowserTab {
  tab = open_blank_tab()
  tab.add_touch_screen()
  tab.resize(width, height)
  tab.visit("/")
  tab
}

// Waits until the sheet has slid into place.
pub fn open_sheet(tab: BrowserTab) {
  tab.tap("Edit street")
  wait(1s)
}

pub fn text_of(tab: BrowserTab, selector: Str) -> Text { tab.texts(css(selector)).join(" | ") }

pub fn listed(tab: BrowserTab) -> List<Text> { tab.texts(css(".catalog .tree-name")) }

// Returns a figure from one tree's row of the catalog.
pub fn figure(tab: BrowserTab, tree: Str, selector: Str) -> Text {
  row = listed(tab).find(tree) else panic("that tree isn't listed")
  tab.texts(css(".catalog {selector}"))[row]
}

pub fn leader(tab: BrowserTab) -> Text {
  tree = listed(tab)[0]
  "{tree} {figure(tab, tree, ".shade-figure")}"
}

pub fn expect_alone(tab: BrowserTab, percent: Str) {
  expect text_of(tab, ".buildings-alone")
    == "Buildings alone shade {percent} of the sidewalk in your hours."
}

pub fn choose_hours(tab: BrowserTab, from: Int, to: Int) {
  for hour in 6..=18 {
    button = css(".hours button", text: "{hour}")
    if (tab.attribute(button, "aria-pressed") == "true") != (from <= hour < to) {
      tab.click(button)
    }
  }
}

pub fn enter(tab: BrowserTab, field: Str, text: Str) {
  tab.type(field, text)
  tab.press("enter")
}

pub fn enter_all(tab: BrowserTab, entries: [(Str, Str)]) {
  for (field, text) in entries { enter(tab, field, text) }
}

pub fn choose_other_side(tab: BrowserTab) {
  tab.click(css(`[aria-label="Side of the road"] [aria-pressed=false]`))
}

// The point is measured from the middle of the compass, with south as positive y.
pub fn point_at_compass(tab: BrowserTab, x: F64, y: F64) { tab.point_at(css(".compass"), x, y) }

// Takes hold of the compass in the east, and drags it clockwise by some quarters of a turn.
pub fn drag_compass(tab: BrowserTab, quarters: Int) {
  point_at_compass(tab, 40.0, 0.0)
  tab.pointer_down()
  for (x, y) in [(0.0, 40.0), (-40.0, 0.0), (0.0, -40.0)][..quarters] {
    point_at_compass(tab, x, y)
  }

  tab.pointer_up()
}

pub fn star(tab: BrowserTab, trees: [Str]) {
  for tree in trees { tab.click("Compare {tree}") }
}

pub fn fix_spacing(tab: BrowserTab, length: Str) {
  tab.click("Same spacing for every tree")
  enter(tab, "Tree spacing", length)
}

pub fn set_heights(tab: BrowserTab, near: Str, far: Str) {
  enter(tab, "Height on this side", near)
  enter(tab, "Height across the road", far)
}

// Returns the height on this side, the height across the road, and the distance to the far wall.
pub fn building_lengths(tab: BrowserTab) -> List<Text> {
  ["Height on this side", "Height across the road", "Far curb to wall"].map(it => tab.value(it))
}

// Returns "Sidewalk to wall" and "Far curb to wall".
pub fn wall_lengths(tab: BrowserTab) -> List<Text> {
  ["Sidewalk to wall", "Far curb to wall"].map(it => tab.value(it))
}

pub fn chosen_trunks(tab: BrowserTab) -> Text { text_of(tab, ".trunks [aria-pressed=true]") }

// Returns none if the page hasn't saved one yet.
pub fn saved_study(tab: BrowserTab) -> Study? {
  json.try_decode<Study>(try tab.stored(:local, "study")) else panic("the page saved it")
}

// Returns the box of the first element that matches.
pub fn box(tab: BrowserTab, selector: Str) -> BoundingBox { tab.bounding_boxes(css(selector))[0] }

pub fn notices(tab: BrowserTab) -> List<Text> { tab.texts(css(".toast > span")) }

pub fn refusal(field: Str, range: Str, length: Str) -> Text {
  "Your entry for “{field}” was refused. Enter {range} m, to the nearest 0.1. It's still {length} m."
}

// Expects that the page gives this notice once, all in the window and with nothing over it.
pub fn expect_in_sight(tab: BrowserTab, notice: Str, width: Int, height: Int) {
  wait(1s)
  expect notices(tab).count(it => it == notice) == 1
  place = notices(tab).find(notice) else panic("it's there")
  toast = css(".toast:nth-child({place + 1})")
  it = tab.bounding_box(toast)
  expect 0.0 <= it.x and it.x + it.width <= F64(width)
  expect 0.0 <= it.y and it.y + it.height <= F64(height)
  tab.point_at(toast, it.width / 2.0, it.height / 2.0)
}

// Returns whether each of the people in the scene has an umbrella up, from left to right.
pub fn umbrellas(tab: BrowserTab) -> List<Bool> {
  List.filled_by(tab.count(css(".scene .walker")), i => {
    tab.count(css(".scene g:nth-child({i + 1} of :has(> .walker)) .umbrella")) == 1
  })
}

pub fn number(text: Str) -> F64 { text.to_float() else panic("that isn't a number") }

pub fn attribute_of(tab: BrowserTab, selector: Str, name: Str) -> Text {
  tab.attribute(css(selector), name) else panic("it hasn't got that attribute")
}

// Returns the percent of an hour's bar that's filled by "trees" or by "buildings".
pub fn bar_part(tab: BrowserTab, hour: Int, source: Str) -> F64 {
  style = attribute_of(tab, ".day li:nth-of-type({hour - 5}) .from-{source}", "style")
  number(style.replace("height:", "").replace("%;", "").trim())
}

// Returns the points of a polyline.
pub fn points_of(tab: BrowserTab, selector: Str) -> List<(F64, F64)> {
  attribute_of(tab, selector, "points").words().list().map(point => {
    (x, y) = point.cut(',')
    (number(x), number(y else ""))
  })
}

const digits = ascii_set("0123456789")
const letters = ascii_set_where(c => c is 'a'..='z' | 'A'..='Z')

fn starts_with_unit(text: Str) -> Bool {
  text[..text.bytes.skip(0, letters)] is "L" | "m" | "year" | "years"
}

// Returns each amount on the page that could part from its unit at the end of a line, or that lacks
// its commas. Unlike `texts`, `screen` keeps no-break spaces.
pub fn badly_written(tab: BrowserTab) -> List<Text> {
  screen = tab.screen()
  var found = List<Text>()
  for (space, most_digits) in [(" ", 0), ("\u{a0}", 3)] {
    parts = screen.split_text(space).list()
    for i in 1..parts.size {
      if starts_with_unit(parts[i])
          and parts[i - 1].bytes.reversed().skip(0, digits) > most_digits {
        found.push("{parts[i - 1]} {parts[i]}")
      }
    }
  }

  found
}
