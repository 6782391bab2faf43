import test_tabs { BrowserTab, css, open_tab }
import ../helpers { attribute_of, number, set_heights, star, umbrellas }

with test_tabs

// Returns where a band starts, in meters from the middle of the strip, and its width.
fn band(tab: BrowserTab, selector: Str) -> List<F64> {
  ["y", "height"].map(name => number(attribute_of(tab, selector, name)).round_to(1))
}

// The sidewalk runs from 1 to 4 m, the far wall is at -15 m, and the near one at 6 m.
test "every drawing has the buildings' shadow, and is only teal where that doesn't reach" {
  tab = open_tab("/")
  set_heights(tab, "5", "20")
  star(tab, ["Sabkha Feather"])
  drawing = each(".scene", ".stage .plan", ".finalist .plan")
  expect band(tab, "{drawing} .building-shadow") == [-15.0, 17.9]
  expect band(tab, "{drawing} .walled") == [1.0, 1.9] and band(tab, "{drawing} .open") == [2.9, 1.1]
  expect tab.count(css("{drawing} .counted-shade")) == 1
  expect tab.count(css("{drawing} .open .counted-shade")) == 1

  // At 10:00 the sun is 56° high and due east, so a wall of 5 m throws its shadow 3.4 m.
  tab.type("Time of day", "600")
  expect band(tab, "{drawing} .building-shadow") == [2.6, 3.4]
  expect band(tab, "{drawing} .walled") == [2.6, 1.4] and band(tab, "{drawing} .open") == [1.0, 1.6]
}

test "where buildings shade everything, no walker is in the sun and nothing is teal" {
  tab = open_tab("/")
  tab.click("West side")
  star(tab, ["Wadi Parasol", "Copper Flame", "Sabkha Feather"])
  expect umbrellas(tab).any(it => it) and tab.count(css(".counted-shade")) == 5
  set_heights(tab, "15", "0")
  expect umbrellas(tab) == [false, false, false, false, false]
  expect tab.count(css(".counted-shade")) == 0 and tab.count(css(".walled")) == 5
}
