import test_tabs { BrowserTab, css, open_tab, wait }
import ../helpers { listed, open_sheet, open_touch_screen, text_of }

with test_tabs

test "on a phone, the street is edited in a sheet" {
  tab = open_tab("/")
  tab.resize(390, 800)
  expect not tab.is_visible("West side")
  tab.click("Edit street")
  expect tab.is_visible("West side")
  tab.click("West side")
  tab.click("Done")
  expect text_of(tab, ".settings-bar strong") == "North–south, west side"
  expect listed(tab)[0] == "Copper Flame"
}

fn is_on_screen(tab: BrowserTab, target: Str) -> Bool {
  place = tab.bounding_box(target)
  0.0 <= place.y and place.y + place.height <= 800.0
}

test "at 1280 × 800, the first screen names the clearances and the buildings, and leads to them" {
  (link, first, last) = each(
    ("Clearances ↓", "Trunk to buried pipes", "Headroom under crown slider"),
    ("Buildings ↓", "Height on this side", "Far curb to wall slider"),
  )
  tab = open_tab("/")
  tab.resize(1280, 800)
  expect is_on_screen(tab, link) and not is_on_screen(tab, last)
  tab.click(link)
  wait(1s)
  expect is_on_screen(tab, first) and is_on_screen(tab, last)
  expect is_on_screen(tab, "Compare Wadi Parasol")
  tab.press("tab")
  expect tab.is_focused(first)
}

test "nothing runs off the side of the screen, at any width" {
  set_time_limit(120s)
  tab = open_tab("/")
  tab.click("Compare the leaders")
  for width in [360, 768, 900, 1200, 1920] {
    tab.resize(width, 800)
    expect not tab.overflows_horizontally(css("html"))
    expect not tab.overflows_horizontally(css(".ranking"))
  }
}

test "the three places for the trunks fit their column, in the sidebar and in the sheet" {
  set_time_limit(120s)
  tab = open_tab("/")
  expect not tab.overflows_horizontally(css(".sidebar, .trunks, .trunks button"))
  tab.resize(360, 800)
  tab.click("Edit street")
  for width in [360, 560, 570, 840, 890] {
    tab.resize(width, 800)
    expect not tab.overflows_horizontally(css(".settings, .trunks, .trunks button"))
  }
}

test "a finger that drags the compass downward turns the street, and leaves the sheet open" {
  tab = open_touch_screen(390, 900)
  open_sheet(tab)
  tab.finger_down(css(".compass"), 30.0, -30.0)
  tab.finger_move(css(".compass"), 30.0, 30.0)
  tab.finger_up()
  wait(1s)
  expect tab.is_visible("Done") and text_of(tab, "#direction") == "east–west, 90°"
}

test "on a phone, the bar names the chosen month and hours" {
  tab = open_tab("/")
  tab.type("Month", "March")
  tab.click("08:00–09:00")
  tab.resize(390, 800)
  expect text_of(tab, ".settings-bar small") == "March 08:00–09:00, 14:00–17:00"
}

test "in a narrow window, Tab doesn't leave the last tree's button under the bar" {
  set_time_limit(120s)
  tab = open_tab("/")
  tab.resize(700, 700)
  tab.focus("Copy link")
  while not tab.is_focused("Corniche Fan") { tab.press("tab") }
  expect not tab.bounding_box(css(":focus")).overlaps(tab.bounding_box(css(".settings-bar")))
}

// Presses a key until the focus is on `last`, and expects that `cover` hides no control on the way.
fn expect_focus_in_sight(tab: BrowserTab, key: Str, last: Str, cover: Str) {
  for _ in 0..100 {
    tab.press(key)
    if tab.is_focused(last) { return }

    // The table's frame can be taller than the window.
    if tab.count(css(":is(a, button, input, select):focus:not({cover} *)")) == 0 { continue }
    focus = tab.bounding_box(css(":focus"))
    expect not tab.bounding_boxes(css(cover)).any(it => it.overlaps(focus))
  }

  panic("the focus never got there")
}

test "nothing that stays on screen hides a control that has the keyboard's focus" {
  set_time_limit(120s)
  tab = open_tab("/")
  tab.click("Compare the leaders")
  tab.resize(each(390, 700), each(500, 700))
  tab.focus("Copy link")
  expect_focus_in_sight(tab, "tab", "See why Caravan Giant is excluded", ".settings-bar")
  expect_focus_in_sight(tab, "shift+tab", "Copy link", ".settings-bar")

  tab.click("Edit street")
  tab.focus("Far curb to wall slider")
  expect_focus_in_sight(tab, "shift+tab", "Done", ".sheet-top")
}

test "the table's heading doesn't hide the tree that has the focus" {
  set_time_limit(120s)
  tab = open_tab("/")
  tab.resize(1280, 800)
  tab.focus("Compare Corniche Fan")
  expect_focus_in_sight(tab, "shift+tab", "Water", ".ranking th")
}
