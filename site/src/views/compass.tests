import test_tabs { BrowserTab, css, open_tab, wait }
import ../helpers {
  drag_compass, enter, open_sheet, open_touch_screen, point_at_compass, points_of, text_of,
}

with test_tabs

// The one chosen hour runs between these points, to within half a degree of sky, and is a part of
// the whole day's path.
fn expect_path(tab: BrowserTab, start: (F64, F64), end: (F64, F64)) {
  hour = points_of(tab, ".chosen-path")
  expect hour.size == 7
  for (drawn, expected) in [(hour[0], start), (hour[6], end)] {
    expect (drawn.0 - expected.0).hypot(drawn.1 - expected.1) < 0.22
  }

  day = points_of(tab, ".sun-path")
  expect hour.all(it => day.has(it))
}

test "dragging turns the street by as much as the pointer, until it's let go" {
  tab = open_tab("/")
  point_at_compass(tab, 40.0, 0.0)
  tab.pointer_down()
  expect text_of(tab, "#direction") == "north–south, 0°"
  point_at_compass(tab, 0.0, -40.0)
  tab.pointer_up()
  point_at_compass(tab, -40.0, 0.0)
  expect text_of(tab, "#direction") == "east–west, 90°"
  expect tab.attribute("North side", "aria-pressed") == "true"
  expect tab.attribute(css(".compass .street"), "transform") == "rotate(270)"
}

test "a drag that's interrupted is over" {
  tab = open_tab("/")
  point_at_compass(tab, 40.0, 0.0)
  tab.pointer_down()
  tab.fire_event(css(".compass"), "pointercancel")
  point_at_compass(tab, 0.0, -40.0)
  expect text_of(tab, "#direction") == "north–south, 0°"
}

test "the afternoon sun is in the west, a little over halfway up the sky" {
  tab = open_tab("/")
  expect tab.attribute(css(".compass .sun"), "cx") == "-18.6"
  expect tab.attribute(css(".compass .sun"), "cy") == "-1.3"
  expect tab.count(css(".chosen-path")) == 3
}

test "the sun's path is for the chosen month and city" {
  tab = open_tab("/")
  tab.click("15:00–16:00")
  tab.click("16:00–17:00")
  expect_path(tab, (-9.45, 1.02), (-15.56, -0.32))
  tab.type("Month", "December")
  expect_path(tab, (-11.44, 20.91), (-18.31, 20.33))
  tab.type("City", "Fujairah")
  expect_path(tab, (-12.38, 21.13), (-19.27, 20.47))
}

test "a drag changes nothing but the direction" {
  tab = open_tab("/")
  enter(tab, "Sidewalk width", "5.5")
  drag_compass(tab, 1)
  expect text_of(tab, "#direction") == "east–west, 90°"
    and tab.value("Sidewalk width slider") == "5.5"
}

test "a finger that drags the compass downward turns the street, and leaves the sheet open" {
  tab = open_touch_screen(390, 900)
  open_sheet(tab)
  tab.finger_down(css(".compass"), 30.0, -30.0)
  tab.finger_move(css(".compass"), 30.0, 30.0)
  tab.finger_up()
  wait(1s)
  expect tab.is_visible("Done") and text_of(tab, "#direction") == "east–west, 90°"
}
