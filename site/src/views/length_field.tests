import random
import test_tabs { BrowserTab, css, open_blank_tab, open_tab, role, wait }
import ../helpers {
  building_lengths, enter, enter_all, expect_in_sight, figure, listed, notices, open_sheet,
  open_touch_screen, refusal, saved_study, set_heights,
}

with test_tabs

fn open_in(language: Str) -> BrowserTab {
  tab = open_blank_tab()
  tab.set_language(language)
  tab.visit("/")
  tab.click("Same spacing for every tree")
  tab
}

fn saved_length(tab: BrowserTab, measure: Measure) -> Meters? {
  saved_study(tab)?.street.length_of(measure)
}

table label(measure: Measure) -> Str {
  :sidewalk     => "Sidewalk width"
  :strip        => "Planting strip"
  :block        => "Block length"
  :spacing      => "Tree spacing"
  :setback      => "Sidewalk to wall"
  :root_room    => "Trunk to buried pipes"
  :height_limit => "Height limit"
  :headroom     => "Headroom under crown"
  :near_height  => "Height on this side"
  :far_height   => "Height across the road"
  :far_setback  => "Far curb to wall"
}

fn in_arabic(number: Str) -> Text {
  var text = number.replace(".", "٫")
  for digit, letter in ["٠", "١", "٢", "٣", "٤", "٥", "٦", "٧", "٨", "٩"] {
    text = text.replace("{digit}", letter)
  }

  text
}

test "a length that's out of range is refused, with the reason" {
  tab = open_tab("/")
  enter(tab, "Sidewalk width", "30")
  expect notices(tab) == [refusal("Sidewalk width", "1.0 to 8.0", "3.0")]
  expect tab.value("Sidewalk width") == "3"
  enter(tab, "Sidewalk width", "8")
  expect notices(tab).is_empty() and tab.value("Sidewalk width slider") == "8"
}

test "a length can be written to the centimeter, as it is on a drawing" {
  tab = open_tab("/")
  enter(tab, "Sidewalk width", "2.50")
  expect tab.value("Sidewalk width slider") == "2.5" and notices(tab).is_empty()
}

test "a length that isn't a number changes nothing" {
  tab = open_tab("/")
  for text in ["", "wide", "2.55"] {
    enter(tab, "Block length", text)
    expect figure(tab, "Wadi Parasol", ".tree-count") == "12 trees"
  }
}

test "every field takes a length that's in range, however it's spelled" {
  set_time_limit(120s)
  (language, measure) = (each("en-US", "ar-AE", "de"), each(Measure.all))
  tab = open_in(language)
  for i, (before, after) in [("", ""), ("", "0"), ("", "0000"), ("0", ""), (" ", "0 ")] {
    length = measure.high - Meters.units(i)
    plain = "{before}{length}{after}"
    enter(tab, label(measure), match language {
      "ar-AE" => in_arabic(plain)
      "de" => plain.replace(".", ",")
      else => plain
    })

    expect saved_length(tab, measure) == length and notices(tab).is_empty()
  }
}

test "a length between two tenths isn't rounded, and the planner is told why it's refused" {
  tab = open_in("en-US")
  for text in ["2.55", "2.5001", "1e30"] {
    enter(tab, "Sidewalk width", text)
    expect saved_length(tab, :sidewalk) == 3.0
    expect notices(tab) == [refusal("Sidewalk width", "1.0 to 8.0", "3.0")]
  }
}

test "a building's length that's out of range or too fine is refused, and the old one stays" {
  tab = open_in("en-US")
  set_heights(tab, "5", "5")
  field = each("Height on this side", "Height across the road")
  for text in ["200.1", "-1", "12.55"] {
    enter(tab, field, text)
    expect notices(tab) == [refusal(field, "0.0 to 200.0", "5.0")]
    expect building_lengths(tab) == ["5", "5", "7"]
  }

  enter(tab, "Far curb to wall", "60.1")
  expect notices(tab) == [refusal("Far curb to wall", "0.0 to 60.0", "7.0")]
  expect building_lengths(tab) == ["5", "5", "7"]
}

test "a refusal stays until it's dismissed, and the same entry brings it back" {
  (tab, text) = (open_tab("/"), each("30", "wide", ""))
  for button in ["OK", "Dismiss"] {
    enter(tab, "Sidewalk width", text)
    enter(tab, "Block length", "50")
    wait(10m)
    expect notices(tab) == [refusal("Sidewalk width", "1.0 to 8.0", "3.0")]
    tab.click(button)
    expect notices(tab).is_empty() and tab.value("Sidewalk width") == "3"
  }
}

test "only the latest refusal shows, until its own field or slider gets a good length" {
  tab = open_tab("/")
  enter_all(tab, [("Sidewalk width", "9"), ("Height limit", "3")])
  expect notices(tab) == [refusal("Height limit", "4.0 to 20.0", "15.0")]
  enter(tab, "Sidewalk width", "4")
  expect notices(tab) == [refusal("Height limit", "4.0 to 20.0", "15.0")]
  tab.press_in("Height limit slider", "right")
  expect tab.value("Height limit") == "15.1" and notices(tab).is_empty()
}

fn tap_outside_sheet(tab: BrowserTab) {
  tab.finger_down(css(".settings-sheet"), 5.0, -60.0)
  tab.finger_up()
}

test "on a phone, an entry that's refused as the sheet closes is reported, and a good one isn't" {
  set_time_limit(3m)
  is_by_done = each(true, false)
  tab = open_touch_screen(390, 800)
  for text in ["1.75", "350", "1,8", "NaN", "", "1.8"] {
    open_sheet(tab)
    tab.type("Trunk to buried pipes", text)
    if is_by_done { tab.tap("Done") } else { tap_outside_sheet(tab) }
    wait(1s)
    expect not tab.is_visible("Done")
    if text == "1.8" {
      expect notices(tab).is_empty() and listed(tab).size == 2
    } else {
      expect_in_sight(tab, refusal("Trunk to buried pipes", "0.5 to 10.0", "4.5"), 390, 800)
      expect listed(tab).size == 12
      tab.tap("Dismiss")
    }
  }
}

test "on a laptop, a refusal at the foot of the sidebar is all in the window" {
  tab = open_tab("/")
  tab.resize(1280, 800)
  tab.click("Clearances ↓")
  wait(1s)
  enter(tab, "Headroom under crown", "3.25")
  expect_in_sight(tab, refusal("Headroom under crown", "1.5 to 5.0", "2.4"), 1280, 800)
}

// The ways to leave a field, other than Escape.
table Exit        | width: Int {
  enter_in_sheet  | 390
  tab_in_sheet    | 390
  another_field   | 390
  done            | 390
  outside_sheet   | 390
  push_sheet_away | 390
  back_button     | 390
  enter           | 1180
  shift_tab       | 1180
  elsewhere       | 1180
  fix_spacing     | 1180
  cross_road      | 1180
  start_over      | 1180
  turn_tablet     | 1180
}

fn leave(tab: BrowserTab, exit: Exit) {
  match exit {
    :enter_in_sheet | :enter => tab.press("enter")
    :tab_in_sheet => tab.press("tab")
    :shift_tab => tab.press("shift+tab")
    :another_field => tab.focus("Month")
    :done => tab.tap("Done")
    :outside_sheet => tap_outside_sheet(tab)
    :push_sheet_away => {
      tab.scroll_by(css(".sheet-top"), 0.0, -5000.0)
      wait(1s)
      tab.finger_down(css(".sheet-top"), 150.0, 20.0)
      tab.finger_move(css(".sheet-top"), 150.0, 380.0)
      tab.finger_up()
    }
    :back_button => tab.fire_event(css(".settings-sheet"), "cancel")
    :elsewhere => tab.tap(css("h1"))
    :fix_spacing => tab.tap("Same spacing for every tree")
    :cross_road => tab.tap(css(`[aria-label="Side of the road"] [aria-pressed=false]`))
    :start_over => tab.tap("Start over")
    :turn_tablet => tab.resize(800, 1180)
  }

  wait(1s)
}

fn type_and_leave(tab: BrowserTab, measure: Measure, text: Str, exit: Exit) {
  tab.store(:local, "study", `{"street":{"is_spacing_fixed":true,"near_height":9,"far_setback":8}}`)
  tab.resize(exit.width, 800)
  tab.reload()
  if exit.width == 390 { open_sheet(tab) }
  tab.type(label(measure), text)
  leave(tab, exit)

  // Stet has a message of its own for text that isn't a number, which gives no range.
  expect tab.count(role(:alert)) == 0
}

test "however a field is left, its entry is either taken, or refused in sight" {
  set_time_limit(5m)
  exit = each(Exit.all)
  var dice = random.new(u32(Int(exit)))
  tab = open_touch_screen(exit.width, 800)

  // These are the fields that the exit itself takes away or changes.
  measure = match exit {
    :fix_spacing => Measure.spacing
    :cross_road | :start_over => Measure.near_height
    else => Measure.all[dice.below(Measure.all.size)]
  }

  for texts in [
    ["{measure.low}5", "{measure.low - 0.1}", "{measure.high + 0.1}", "1e30"],
    ["", " ", "-", "."],
    ["1,8", "NaN", "Infinity", "4 m"],
  ] {
    type_and_leave(tab, measure, texts[dice.below(4)], exit)
    holds = saved_length(tab, measure) else panic("there's a saved study")
    message = refusal(label(measure), "{measure.low} to {measure.high}", "{holds}")
    (width, height) = if exit is :turn_tablet { (800, 1180) } else { (exit.width, 800) }
    expect_in_sight(tab, message, width, height)
  }

  if exit is :cross_road | :start_over { return }
  type_and_leave(tab, measure, "{measure.high}", exit)
  expect saved_length(tab, measure) == measure.high and notices(tab).is_empty()
}

test "Escape drops an entry without a word, in the sheet or the sidebar" {
  width = each(390, 1180)
  tab = open_touch_screen(width, 800)
  if width == 390 { open_sheet(tab) }
  tab.type("Trunk to buried pipes", each("1.8", "1.75", "1,8"))
  tab.press("escape")
  tab.press("tab")
  wait(1s)
  expect not tab.is_visible("Done") and notices(tab).is_empty() and listed(tab).size == 12
}
