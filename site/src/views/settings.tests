import test_tabs { BrowserTab, css, open_tab, wait }
import ../helpers { listed, text_of }

with test_tabs

test "on a phone, the street is edited in a sheet" {
  tab = open_tab("/")
  tab.resize(390, 800)
  expect not tab.is_visible("West side")
  tab.click("Edit street")
  expect tab.is_visible("West side")
  tab.click("West side")
  tab.click("Done")
  expect text_of(tab, ".settings-bar strong") == "North–south, west side"
  expect listed(tab)[0] == "Copper Flame"
}

fn is_on_screen(tab: BrowserTab, target: Str) -> Bool {
  place = tab.bounding_box(target)
  0.0 <= place.y and place.y + place.height <= 800.0
}

test "at 1280 × 800, the first screen names the clearances and the buildings, and leads to them" {
  (link, first, last) = each(
    ("Clearances ↓", "Trunk to buried pipes", "Headroom under crown slider"),
    ("Buildings ↓", "Height on this side", "Far curb to wall slider"),
  )
  tab = open_tab("/")
  tab.resize(1280, 800)
  expect is_on_screen(tab, link) and not is_on_screen(tab, last)
  tab.click(link)
  wait(1s)
  expect is_on_screen(tab, first) and is_on_screen(tab, last)
  expect is_on_screen(tab, "Compare Wadi Parasol")
  tab.press("tab")
  expect tab.is_focused(first)
}

test "the three places for the trunks fit their column, in the sidebar and in the sheet" {
  set_time_limit(120s)
  tab = open_tab("/")
  expect not tab.overflows_horizontally(css(".sidebar, .trunks, .trunks button"))
  tab.resize(360, 800)
  tab.click("Edit street")
  for width in [360, 560, 570, 840, 890] {
    tab.resize(width, 800)
    expect not tab.overflows_horizontally(css(".settings, .trunks, .trunks button"))
  }
}

test "on a phone, the bar names the chosen month and hours" {
  tab = open_tab("/")
  tab.type("Month", "March")
  tab.click("08:00–09:00")
  tab.resize(390, 800)
  expect text_of(tab, ".settings-bar small") == "March 08:00–09:00, 14:00–17:00"
}
