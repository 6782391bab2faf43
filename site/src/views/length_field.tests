import json
import test_tabs { BrowserTab, css, open_blank_tab, open_tab, role, wait }
import ../helpers {
  building_lengths, enter, expect_in_sight, listed, notices, open_sheet, open_touch_screen,
  set_heights,
}
import ../rules/study { Study }

with test_tabs

fn open_in(language: Str) -> BrowserTab {
  tab = open_blank_tab()
  tab.set_language(language)
  tab.visit("/")
  tab.click("Same spacing for every tree")
  tab
}

fn saved_length(tab: BrowserTab, measure: Measure) -> Meters? {
  json.try_decode<Study>(try tab.stored(:local, "study"))?.street.length_of(measure)
}

table label(measure: Measure) -> Str {
  :sidewalk     => "Sidewalk width"
  :strip        => "Planting strip"
  :block        => "Block length"
  :spacing      => "Tree spacing"
  :setback      => "Sidewalk to wall"
  :root_room    => "Trunk to buried pipes"
  :height_limit => "Height limit"
  :headroom     => "Headroom under crown"
  :near_height  => "Height on this side"
  :far_height   => "Height across the road"
  :far_setback  => "Far curb to wall"
}

fn in_arabic(number: Str) -> Text {
  var text = number.replace(".", "٫")
  for digit, letter in ["٠", "١", "٢", "٣", "٤", "٥", "٦", "٧", "٨", "٩"] {
    text = text.replace("{digit}", letter)
  }

  text
}

test "every field takes a length that's in range, however it's spelled" {
  set_time_limit(120s)
  (language, measure) = (each("en-US", "ar-AE", "de"), each(Measure.all))
  tab = open_in(language)
  for i, (before, after) in [("", ""), ("", "0"), ("", "0000"), ("0", ""), (" ", "0 ")] {
    length = measure.high - Meters.units(i)
    plain = "{before}{length}{after}"
    enter(tab, label(measure), match language {
      "ar-AE" => in_arabic(plain)
      "de" => plain.replace(".", ",")
      else => plain
    })

    expect saved_length(tab, measure) == length and tab.count(role(:alert)) == 0
  }
}

test "a length between two tenths isn't rounded, and the planner is told why it's refused" {
  tab = open_in("en-US")
  for text in ["2.55", "2.5001", "1e30"] {
    enter(tab, "Sidewalk width", text)
    expect saved_length(tab, :sidewalk) == 3.0
    expect tab.texts(role(:alert)) == ["Enter 1.0 to 8.0 m, to the nearest 0.1. It's still 3.0 m."]
  }
}

test "a building's length that's out of range or too fine is refused, and the old one stays" {
  tab = open_in("en-US")
  set_heights(tab, "5", "5")
  field = each("Height on this side", "Height across the road")
  for text in ["200.1", "-1", "12.55"] {
    enter(tab, field, text)
    expect tab.texts(role(:alert))
      == ["Enter 0.0 to 200.0 m, to the nearest 0.1. It's still 5.0 m."]
    expect building_lengths(tab) == ["5", "5", "7"]
  }

  enter(tab, "Far curb to wall", "60.1")
  expect tab.texts(role(:alert)).last()
    == "Enter 0.0 to 60.0 m, to the nearest 0.1. It's still 7.0 m."
  expect building_lengths(tab) == ["5", "5", "7"]
}

test "every tenth that can be entered comes back from its float exactly" {
  for tenths in 0..=3000 {
    expect Meters.read("{to_float(Meters.units(tenths))}") == Meters.units(tenths)
  }
}

const pipes_refused = "Your entry for “Trunk to buried pipes” was refused. "
  + "Enter 0.5 to 10.0 m, to the nearest 0.1. It's still 4.5 m."

fn tap_outside_sheet(tab: BrowserTab) {
  tab.finger_down(css(".settings-sheet"), 5.0, -60.0)
  tab.finger_up()
}

test "on a phone, an entry that's refused as the sheet closes is reported, and a good one isn't" {
  set_time_limit(3m)
  is_by_done = each(true, false)
  tab = open_touch_screen(390, 800)
  for text in ["1.75", "350", "1,8", "NaN", "", "1.8"] {
    open_sheet(tab)
    tab.type("Trunk to buried pipes", text)
    if is_by_done { tab.tap("Done") } else { tap_outside_sheet(tab) }
    wait(1s)
    expect not tab.is_visible("Done")
    if text == "1.8" {
      expect notices(tab).is_empty() and listed(tab).size == 2
    } else {
      expect_in_sight(tab, pipes_refused, 390, 800)
      expect listed(tab).size == 12
      tab.tap("Dismiss")
    }
  }
}

test "on a laptop, a refusal at the foot of the sidebar is all in the window" {
  tab = open_tab("/")
  tab.resize(1280, 800)
  tab.click("Clearances ↓")
  wait(1s)
  enter(tab, "Headroom under crown", "3.25")
  expect_in_sight(
    tab,
    "Your entry for “Headroom under crown” was refused. "
      + "Enter 1.5 to 5.0 m, to the nearest 0.1. It's still 2.4 m.",
    1280,
    800,
  )
}
