import test_tabs { BrowserTab, css, open_tab }
import ../helpers { text_of }

with test_tabs

// The point is measured from the middle of the compass, with south as positive y.
fn point(tab: BrowserTab, x: F64, y: F64) { tab.point_at(css(".compass"), x, y) }

test "dragging turns the street by as much as the pointer, until it's let go" {
  tab = open_tab("/")
  point(tab, 40.0, 0.0)
  tab.pointer_down()
  expect text_of(tab, "#direction") == "north–south, 0°"
  point(tab, 0.0, -40.0)
  tab.pointer_up()
  point(tab, -40.0, 0.0)
  expect text_of(tab, "#direction") == "east–west, 90°"
  expect tab.attribute("North side", "aria-pressed") == "true"
  expect tab.attribute(css(".compass .street"), "transform") == "rotate(270)"
}

test "a drag that's interrupted is over" {
  tab = open_tab("/")
  point(tab, 40.0, 0.0)
  tab.pointer_down()
  tab.fire_event(css(".compass"), "pointercancel")
  point(tab, 0.0, -40.0)
  expect text_of(tab, "#direction") == "north–south, 0°"
}

test "the afternoon sun is in the west, a little over halfway up the sky" {
  tab = open_tab("/")
  expect tab.attribute(css(".compass .sun"), "cx") == "-18.6"
  expect tab.attribute(css(".compass .sun"), "cy") == "-1.3"
  expect tab.count(css(".chosen-path")) == 3
}
