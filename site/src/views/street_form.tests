import test_tabs { open_tab }
import ../helpers { enter, figure, fix_spacing, is_about, listed, text_of }

with test_tabs

test "on the west side, the afternoon's shade misses the sidewalk" {
  tab = open_tab("/")
  tab.click("West side")
  expect figure(tab, "Shamal Spire", ".shade-figure") == "0.0%"
  expect is_about(figure(tab, "Copper Flame", ".shade-figure"), 7.86)
  expect listed(tab)[0] == "Copper Flame"

  // Turning the street takes its sidewalk round with it.
  tab.type("Street direction", "60")
  expect text_of(tab, "#direction") == "northeast–southwest, 60°"
  expect tab.attribute("Northwest side", "aria-pressed") == "true"
}

test "the direction, the widths, the block and the age all reach the figures" {
  tab = open_tab("/")
  tab.type("Street direction", "30")
  enter(tab, "Sidewalk width", "4.5")
  tab.type("Planting strip slider", "1.5")
  enter(tab, "Block length", "47")
  tab.type("Years since planting", "5")
  expect is_about(figure(tab, "Wadi Parasol", ".shade-figure"), 27.6)
  expect figure(tab, "Wadi Parasol", ".tree-count") == "4 trees"
  expect figure(tab, "Wadi Parasol", ".water-figure") == "156 L"
}

test "trees that are crowded together drink more, but their shared shade counts once" {
  tab = open_tab("/")
  enter(tab, "Block length", "50")
  tab.type("Years since planting", "40")
  fix_spacing(tab, "4")
  expect is_about(figure(tab, "Wadi Parasol", ".shade-figure"), 91.58)
  expect figure(tab, "Wadi Parasol", ".water-figure") == "840 L"
}
