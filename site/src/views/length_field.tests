import json
import test_tabs { BrowserTab, open_blank_tab, role }
import ../helpers { building_lengths, enter, set_heights }
import ../rules/study { Study }

with test_tabs

fn open_in(language: Str) -> BrowserTab {
  tab = open_blank_tab()
  tab.set_language(language)
  tab.visit("/")
  tab.click("Same spacing for every tree")
  tab
}

fn saved_length(tab: BrowserTab, measure: Measure) -> Meters? {
  json.try_decode<Study>(try tab.stored(:local, "study"))?.street.length_of(measure)
}

table label(measure: Measure) -> Str {
  :sidewalk     => "Sidewalk width"
  :strip        => "Planting strip"
  :block        => "Block length"
  :spacing      => "Tree spacing"
  :setback      => "Sidewalk to wall"
  :root_room    => "Trunk to buried pipes"
  :height_limit => "Height limit"
  :headroom     => "Headroom under crown"
  :near_height  => "Height on this side"
  :far_height   => "Height across the road"
  :far_setback  => "Far curb to wall"
}

fn in_arabic(number: Str) -> Text {
  var text = number.replace(".", "٫")
  for digit, letter in ["٠", "١", "٢", "٣", "٤", "٥", "٦", "٧", "٨", "٩"] {
    text = text.replace("{digit}", letter)
  }

  text
}

test "every field takes a length that's in range, however it's spelled" {
  set_time_limit(120s)
  (language, measure) = (each("en-US", "ar-AE", "de"), each(Measure.all))
  tab = open_in(language)
  for i, (before, after) in [("", ""), ("", "0"), ("", "0000"), ("0", ""), (" ", "0 ")] {
    length = measure.high - Meters.units(i)
    plain = "{before}{length}{after}"
    enter(tab, label(measure), match language {
      "ar-AE" => in_arabic(plain)
      "de" => plain.replace(".", ",")
      else => plain
    })

    expect saved_length(tab, measure) == length and tab.count(role(:alert)) == 0
  }
}

test "a length between two tenths isn't rounded, and the planner is told why it's refused" {
  tab = open_in("en-US")
  for text in ["2.55", "2.5001", "1e30"] {
    enter(tab, "Sidewalk width", text)
    expect saved_length(tab, :sidewalk) == 3.0
    expect tab.texts(role(:alert)) == ["Enter 1.0 to 8.0 m, to the nearest 0.1. It's still 3.0 m."]
  }
}

test "a building's length that's out of range or too fine is refused, and the old one stays" {
  tab = open_in("en-US")
  set_heights(tab, "5", "5")
  field = each("Height on this side", "Height across the road")
  for text in ["200.1", "-1", "12.55"] {
    enter(tab, field, text)
    expect tab.texts(role(:alert))
      == ["Enter 0.0 to 200.0 m, to the nearest 0.1. It's still 5.0 m."]
    expect building_lengths(tab) == ["5", "5", "7"]
  }

  enter(tab, "Far curb to wall", "60.1")
  expect tab.texts(role(:alert)).last()
    == "Enter 0.0 to 60.0 m, to the nearest 0.1. It's still 7.0 m."
  expect building_lengths(tab) == ["5", "5", "7"]
}

test "every tenth that can be entered comes back from its float exactly" {
  for tenths in 0..=3000 {
    expect Meters.read("{to_float(Meters.units(tenths))}") == Meters.units(tenths)
  }
}
