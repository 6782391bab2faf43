import test_tabs { BrowserTab, css, open_tab, wait }
import ./helpers { enter, text_of }

with test_tabs

fn change_everything(tab: BrowserTab) {
  tab.click("Compare Oryx Thorn")
  tab.click("West side")
  tab.click("08:00–09:00")
  tab.type("Month", "March")
  tab.type("Years since planting", "7")
  tab.type("Water use", "100")
  enter(tab, "Block length", "85.5")
}

fn results(tab: BrowserTab) -> Text { text_of(tab, ".catalog tbody tr, .finalist") }

fn copied_address(tab: BrowserTab) -> Text {
  tab.click("Copy link")
  link = tab.copied() else panic("nothing was copied")
  expect link.starts_with("http")
  "/?{link.cut('?').1 else ""}"
}

test "the study is still there after a reload" {
  tab = open_tab("/")
  change_everything(tab)
  before = results(tab)
  tab.reload()
  expect results(tab) == before and tab.value("Block length") == "85.5"
}

test "two tabs that take turns keep each other's changes" {
  (first, second) = (open_tab("/"), open_tab("/"))
  first.click("Compare Oryx Thorn")
  second.click("Compare Honey Veil")
  enter(first, "Sidewalk width", "4")
  enter(second, "Block length", "60")
  expect text_of(first, ".finalist h3") == "Oryx Thorn | Honey Veil"
  expect second.value("Sidewalk width") == "4.0" and results(first) == results(second)
}

test "a link shows a colleague the same results, and a reload keeps their changes" {
  tab = open_tab("/")
  change_everything(tab)
  colleague = open_tab(copied_address(tab), browser: "colleague")
  expect results(colleague) == results(tab)
  enter(colleague, "Block length", "50")
  colleague.reload()
  expect colleague.value("Block length") == "50.0"
}

test "a link that replaces someone's own study can be undone" {
  tab = open_tab("/")
  address = copied_address(tab)
  change_everything(tab)
  own = results(tab)
  tab.visit(address)
  expect tab.value("Block length") == "120.0"
  tab.click("Undo")
  expect results(tab) == own
}

test "there are ten seconds to undo a link, and then it stays" {
  tab = open_tab("/")
  address = copied_address(tab)
  enter(tab, "Block length", "50")
  tab.visit(address)
  wait(9500ms)
  expect tab.is_visible("Undo")
  wait(1s)
  expect not tab.is_visible("Undo") and tab.value("Block length") == "120.0"
}

test "a link replaces the study in every open tab, and so does undoing it" {
  (first, second) = (open_tab("/"), open_tab("/"))
  address = copied_address(first)
  change_everything(first)
  own = results(first)
  second.visit(address)
  expect first.value("Block length") == "120.0" and results(first) == results(second)
  second.click("Undo")
  expect results(first) == own
}

test "a damaged link changes nothing, and says so" {
  tab = open_tab("/")
  enter(tab, "Block length", "50")
  address = copied_address(tab)
  tab.visit(address[..address.size - 8])
  expect tab.is_visible("That link is damaged, so nothing was changed.")
  expect tab.value("Block length") == "50.0"
}

test "starting over can be undone" {
  tab = open_tab("/")
  fresh = results(tab)
  expect tab.is_disabled("Start over")
  change_everything(tab)
  own = results(tab)
  tab.click("Start over")
  expect results(tab) == fresh
  tab.click("Undo")
  expect results(tab) == own
}

test "starting over puts the best tree back on show" {
  tab = open_tab("/")
  tab.click("Oryx Thorn")
  tab.click("West side")
  tab.click("Start over")
  expect text_of(tab, ".stage h2") == "Wadi Parasol"
}

test "a saved study that breaks the rules gives way to a new one" {
  tab = open_tab("/")
  tab.store(:local, "study", `{"street":{"block":-5}}`)
  tab.reload()
  expect tab.value("Block length") == "120.0" and tab.count(css(".tree-name")) == 12
}
