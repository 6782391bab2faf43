// What a finger does to the sliders.
import random
import test_tabs { BrowserTab, css, wait }
import ./helpers { enter, listed, open_sheet, open_touch_screen, text_of }

with test_tabs

// Puts a finger on a slider, `along` of the way from its left end, and moves it to each point in
// turn. The points are in pixels from where it came down. Returns how far the slider scrolled.
fn swipe(tab: BrowserTab, slider: Str, along: F64, path: [(F64, F64)]) -> F64 {
  // The slider is brought low on the screen, so that there's room to scroll the way that it goes.
  top = if path[0].1 < 0.0 { 715.0 } else { 640.0 }
  tab.focus(slider)
  tab.scroll_by(slider, 0.0, tab.bounding_box(slider).y - top)
  wait(1s)

  start = tab.bounding_box(slider)
  (x, y) = (8.0 + (start.width - 16.0) * along, start.height / 2.0)
  tab.finger_down(slider, x, y)
  for (right, down) in path {
    tab.finger_move(slider, x + right, y + down + start.y - tab.bounding_box(slider).y)
  }

  tab.finger_up()
  wait(1s)
  tab.bounding_box(slider).y - start.y
}

fn expect_lengths_kept(tab: BrowserTab) {
  expect tab.value("Trunk to buried pipes") == "1.8" and tab.value("Height on this side") == "20.3"
  expect listed(tab).sorted() == ["Barjeel Palm", "Corniche Fan"]
}

test "a finger that starts on a length's slider scrolls the settings, and changes no length" {
  set_time_limit(3m)
  (width, height) = each((390, 800), (1180, 820))
  tab = open_touch_screen(width, height)
  if width == 390 { open_sheet(tab) }
  enter(tab, "Height on this side", "20.3")
  enter(tab, "Trunk to buried pipes", "1.8")
  expect swipe(tab, "Trunk to buried pipes slider", 0.75, [(0.0, -200.0)]) < -10.0
  expect_lengths_kept(tab)

  for (slider, along) in [
    ("Height on this side slider", 0.75),
    ("Height on this side slider", 20.5 / 200.0),
    ("Trunk to buried pipes slider", 1.3 / 9.5),
  ] {
    expect swipe(tab, slider, along, [(10.0, 100.0)]) > 10.0
    expect swipe(tab, slider, along, [(-10.0, -100.0)]) < -10.0
    expect_lengths_kept(tab)
  }

  tab.reload()
  if width == 390 { open_sheet(tab) }
  expect_lengths_kept(tab)
}

test "a finger scrolls the page from the age, the filters and the clock, and can still drag a knob" {
  set_time_limit(3m)
  tab = open_touch_screen(390, 800)
  for slider in [
    "Time of day",
    "Years since planting",
    "Water use",
    "Salt tolerance",
    "Root space",
  ] {
    expect swipe(tab, slider, 0.6, [(0.0, -200.0)]) < -10.0
  }

  expect text_of(tab, "#age, .filters small, #time") == "15:30 | 15 years | Any | Any | Any"
  _ = swipe(tab, "Years since planting", 15.0 / 40.0, [(85.0, 0.0)])
  expect text_of(tab, "#age") == "25 years"
}

test "a finger that wanders sideways before it sets off changes nothing" {
  tab = open_touch_screen(390, 800)
  _ = swipe(tab, "Years since planting", each(15.0 / 40.0, 0.8), [(10.0, 0.0), (10.0, -150.0)])
  expect text_of(tab, "#age") == "15 years" and tab.value("Years since planting") == "15"
}

test "after a scroll, the keys, a tap and the mouse all still set a slider" {
  set_time_limit(2m)
  (tab, slider) = (open_touch_screen(390, 800), "Years since planting")
  _ = swipe(tab, slider, 0.8, [(0.0, -100.0)])
  tab.press_in(slider, "right")
  expect text_of(tab, "#age") == "16 years"

  _ = swipe(tab, slider, 0.8, [(0.0, -100.0)])
  tab.tap(slider)
  expect text_of(tab, "#age") == "20 years"

  _ = swipe(tab, slider, 0.8, [(0.0, -100.0)])
  tab.point_at(slider, 2.0, 12.0)
  tab.pointer_down()
  expect text_of(tab, "#age") == "0 years"
  tab.point_at(slider, tab.bounding_box(slider).width, -50.0)
  tab.pointer_up()
  expect text_of(tab, "#age") == "40 years"
}

// These are found by the Tab key, so a slider that's added later is tried too.
fn sliders_from(tab: BrowserTab, first: Str) -> List<Text> {
  var found = List<Text>()
  tab.focus(first)
  loop {
    tab.press("tab")
    if tab.is_focused(first) { return found }
    if tab.count(css("[type=range]:focus")) == 1 { found.push(tab.name_of(css(":focus"))) }
  }
}

fn settings(tab: BrowserTab) -> (Text?, Text) {
  (tab.stored(:local, "study"), text_of(tab, "#time"))
}

fn between(edit dice: random.Rng, low: F64, high: F64) -> F64 { low + (high - low) * dice.float() }

test "on every slider, a finger that sets off up or down changes nothing, and a sideways one does" {
  set_time_limit(10m)
  (width, height) = each((390, 800), (1180, 820))
  var dice = random.new(u32(width))
  tab = open_touch_screen(width, height)
  if width == 390 { open_sheet(tab) }
  tab.click("Same spacing for every tree")
  sliders = sliders_from(tab, "Same spacing for every tree")
  expect sliders.size
    == tab.bounding_boxes(
      css(if width == 390 { "dialog [type=range]" } else { "[type=range]" })
    ).size

  for slider in sliders {
    before = settings(tab)
    for down in [between(edit dice, 30.0, 100.0), between(edit dice, -100.0, -30.0)] {
      // It leans by up to 40 degrees, and may then turn sideways.
      right = down * between(edit dice, -0.8, 0.8)
      path = [(right, down), (between(edit dice, -20.0, 20.0), down)]
      _ = swipe(tab, slider, between(edit dice, 0.3, 0.7), path)
      expect settings(tab) == before
    }

    _ = swipe(tab, slider, 0.2, [(tab.bounding_box(slider).width * 0.5, 4.0)])
    expect settings(tab) != before
  }
}
