import test_tabs { BrowserTab, css, open_tab }
import ../helpers { enter, fix_spacing, star, text_of }

with test_tabs

fn crowded(tab: BrowserTab) -> List<Text> { tab.texts(css(".name-cell:has(.crowded) .tree-name")) }

test "a crowded tree is marked in the list, on the stage and on its card, and keeps its figures" {
  tab = open_tab("/")
  fix_spacing(tab, "5")
  star(tab, ["Copper Flame", "Wadi Parasol"])
  expect crowded(tab) == ["Copper Flame"] and text_of(tab, ".catalog .crowded") == "Crowded"
  expect text_of(tab, ".series-0 .crowded") == "Crowded Give it at least 5.5 m."
  expect text_of(tab, ".series-0 :is(.big, .sum)") == "88.4% | 4,080 L | 24 trees × 170 L"

  // Wadi Parasol's spacing is exactly half its width.
  tab.click(css(".tree-name", text: "Wadi Parasol"))
  expect tab.count(css(":is(.stage, .series-1) .crowded")) == 0
  tab.click(css(".tree-name", text: "Copper Flame"))
  expect text_of(tab, ".stage .crowded") == "Crowded Give it at least 5.5 m."

  tab.type("Years since planting", "0")
  expect crowded(tab) == ["Copper Flame"] and tab.count(css(".crowded")) == 3
  enter(tab, "Tree spacing", "4.9")
  expect crowded(tab).sorted() == ["Copper Flame", "Wadi Parasol"]
  expect text_of(tab, ".series-1 .crowded") == "Crowded Give it at least 5.0 m."
  tab.click("Same spacing for every tree")
  expect tab.count(css(".crowded")) == 0
}

test "the spacing that's advised is rounded up" {
  tab = open_tab("/")
  fix_spacing(tab, "3.2")
  star(tab, ["Falaj Lantern"])
  expect text_of(tab, ".finalist .crowded") == "Crowded Give it at least 3.3 m."
  enter(tab, "Tree spacing", "3.3")
  expect text_of(tab, ".finalist .crowded") == "" and not crowded(tab).has("Falaj Lantern")
}

test "a tree that stands alone isn't crowded" {
  tab = open_tab("/")
  enter(tab, "Block length", "10")
  fix_spacing(tab, "5")
  star(tab, ["Copper Flame"])
  expect text_of(tab, ".sum") == "2 trees × 170 L" and crowded(tab) == ["Copper Flame"]
  enter(tab, "Tree spacing", "5.1")
  expect text_of(tab, ".sum") == "1 tree × 170 L" and tab.count(css(".crowded")) == 0
}
