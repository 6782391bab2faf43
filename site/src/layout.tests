// That the page fits its window, and never hides the control that has the focus.
import test_tabs { BrowserTab, css, open_tab }

with test_tabs

test "nothing runs off the side of the screen, at any width" {
  set_time_limit(120s)
  tab = open_tab("/")
  tab.click("Compare the leaders")
  for width in [360, 768, 900, 1200, 1920] {
    tab.resize(width, 800)
    expect not tab.overflows_horizontally(css("html"))
    expect not tab.overflows_horizontally(css(".ranking"))
  }
}

test "in a narrow window, Tab doesn't leave the last tree's button under the bar" {
  set_time_limit(120s)
  tab = open_tab("/")
  tab.resize(700, 700)
  tab.focus("Copy link")
  while not tab.is_focused("Corniche Fan") { tab.press("tab") }
  expect not tab.bounding_box(css(":focus")).overlaps(tab.bounding_box(css(".settings-bar")))
}

// Presses a key until the focus is on `last`, and expects that `cover` hides no control on the way.
fn expect_focus_in_sight(tab: BrowserTab, key: Str, last: Str, cover: Str) {
  for _ in 0..100 {
    tab.press(key)
    if tab.is_focused(last) { return }

    // The table's frame can be taller than the window.
    if tab.count(css(":is(a, button, input, select):focus:not({cover} *)")) == 0 { continue }
    focus = tab.bounding_box(css(":focus"))
    expect not tab.bounding_boxes(css(cover)).any(it => it.overlaps(focus))
  }

  panic("the focus never got there")
}

test "nothing that stays on screen hides a control that has the keyboard's focus" {
  set_time_limit(120s)
  tab = open_tab("/")
  tab.click("Compare the leaders")
  tab.resize(each(390, 700), each(500, 700))
  tab.focus("Copy link")
  expect_focus_in_sight(tab, "tab", "See why Caravan Giant is excluded", ".settings-bar")
  expect_focus_in_sight(tab, "shift+tab", "Copy link", ".settings-bar")

  tab.click("Edit street")
  tab.focus("Far curb to wall slider")
  expect_focus_in_sight(tab, "shift+tab", "Done", ".sheet-top")
}

test "the table's heading doesn't hide the tree that has the focus" {
  set_time_limit(120s)
  tab = open_tab("/")
  tab.resize(1280, 800)
  tab.focus("Compare Corniche Fan")
  expect_focus_in_sight(tab, "shift+tab", "Water", ".ranking th")
}
