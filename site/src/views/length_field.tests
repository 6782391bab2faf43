import json
import test_tabs { BrowserTab, open_blank_tab, role }
import ../helpers { enter }
import ../rules/study { Study }

with test_tabs

fn open_in(language: Str) -> BrowserTab {
  tab = open_blank_tab()
  tab.set_language(language)
  tab.visit("/")
  tab.click("Same spacing for every tree")
  tab
}

fn saved_length(tab: BrowserTab, measure: Measure) -> Meters? {
  json.try_decode<Study>(try tab.stored(:local, "study"))?.street.length_of(measure)
}

table label(measure: Measure) -> Str {
  :sidewalk     => "Sidewalk width"
  :strip        => "Planting strip"
  :block        => "Block length"
  :spacing      => "Tree spacing"
  :setback      => "Sidewalk to wall"
  :root_room    => "Trunk to buried pipes"
  :height_limit => "Height limit"
  :headroom     => "Headroom under crown"
}

fn in_arabic(number: Str) -> Text {
  var text = number.replace(".", "٫")
  for digit, letter in ["٠", "١", "٢", "٣", "٤", "٥", "٦", "٧", "٨", "٩"] {
    text = text.replace("{digit}", letter)
  }

  text
}

test "every field takes a length that's in range, however it's spelled" {
  set_time_limit(120s)
  (language, measure) = (each("en-US", "ar-AE", "de"), each(Measure.all))
  tab = open_in(language)
  for i, (before, after) in [("", ""), ("", "0"), ("", "0000"), ("0", ""), (" ", "0 ")] {
    length = measure.high - Meters.units(i)
    plain = "{before}{length}{after}"
    enter(tab, label(measure), match language {
      "ar-AE" => in_arabic(plain)
      "de" => plain.replace(".", ",")
      else => plain
    })

    expect saved_length(tab, measure) == length and tab.count(role(:alert)) == 0
  }
}
