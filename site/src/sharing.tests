import codec
import random
import test_tabs { BrowserTab, css, open_tab, role, wait }
import ./helpers {
  building_lengths, chosen_trunks, enter, leader, saved_study, set_heights, text_of,
}
import ./rules/street { Street }

with test_tabs

fn change_everything(tab: BrowserTab) {
  tab.click("Compare Oryx Thorn")
  tab.click("West side")
  tab.click("08:00–09:00")
  tab.type("Month", "March")
  tab.type("Years since planting", "7")
  tab.type("Water use", "100")
  enter(tab, "Block length", "85.5")
}

fn results(tab: BrowserTab) -> Text { text_of(tab, ".catalog tbody tr, .finalist") }

fn copied_address(tab: BrowserTab) -> Text {
  tab.click("Copy link")
  link = tab.copied() else panic("nothing was copied")
  expect link.starts_with("http")
  "/?{link.cut('?').1 else ""}"
}

test "the study is still there after a reload" {
  tab = open_tab("/")
  change_everything(tab)
  before = results(tab)
  tab.reload()
  expect results(tab) == before and tab.value("Block length") == "85.5"
}

test "two tabs that take turns keep each other's changes" {
  (first, second) = (open_tab("/"), open_tab("/"))
  first.click("Compare Oryx Thorn")
  second.click("Compare Honey Veil")
  enter(first, "Sidewalk width", "4")
  enter(second, "Block length", "60")
  expect text_of(first, ".finalist h3") == "Oryx Thorn | Honey Veil"
  expect second.value("Sidewalk width") == "4" and results(first) == results(second)
}

test "a link shows a colleague the same results, and a reload keeps their changes" {
  tab = open_tab("/")
  change_everything(tab)
  colleague = open_tab(copied_address(tab), browser: "colleague")
  expect results(colleague) == results(tab)
  enter(colleague, "Block length", "50")
  colleague.reload()
  expect colleague.value("Block length") == "50"
}

test "a link that replaces someone's own study can be undone" {
  tab = open_tab("/")
  address = copied_address(tab)
  change_everything(tab)
  own = results(tab)
  tab.visit(address)
  expect tab.value("Block length") == "120"
  tab.click("Undo")
  expect results(tab) == own
}

test "there are ten seconds to undo a link, and then it stays" {
  tab = open_tab("/")
  address = copied_address(tab)
  enter(tab, "Block length", "50")
  tab.visit(address)
  wait(9500ms)
  expect tab.is_visible("Undo")
  wait(1s)
  expect not tab.is_visible("Undo") and tab.value("Block length") == "120"
}

test "a link replaces the study in every open tab, and so does undoing it" {
  (first, second) = (open_tab("/"), open_tab("/"))
  address = copied_address(first)
  change_everything(first)
  own = results(first)
  second.visit(address)
  expect first.value("Block length") == "120" and results(first) == results(second)
  second.click("Undo")
  expect results(first) == own
}

test "a damaged link changes nothing, and says so" {
  tab = open_tab("/")
  enter(tab, "Block length", "50")
  address = copied_address(tab)
  tab.visit(address[..address.size - 8])
  expect tab.is_visible("That link is damaged, so nothing was changed.")
  expect tab.value("Block length") == "50"
}

test "starting over can be undone" {
  tab = open_tab("/")
  fresh = results(tab)
  expect tab.is_disabled("Start over")
  change_everything(tab)
  own = results(tab)
  tab.click("Start over")
  expect results(tab) == fresh
  tab.click("Undo")
  expect results(tab) == own
}

fn current_study(tab: BrowserTab) -> Study { saved_study(tab) else Study {} }

// Returns every study that the planner can still get to, by opening each in turn.
fn reachable(tab: BrowserTab) -> List<Study> {
  var found: List<Study> = [current_study(tab)]
  if not tab.is_visible("Earlier studies") { return found }
  tab.click("Earlier studies")
  count = tab.count(role(:menuitem))
  tab.press("escape")

  // The one that's left goes to the top, so each comes to the bottom in its turn.
  for _ in 0..count {
    tab.click("Earlier studies")
    tab.click(css("[role=menuitem]:last-child"))
    found.push(current_study(tab))
  }

  found
}

const from_colleague = "/?study={Study { age: 3 }.to_link()}"

test "a link that's opened in a background tab doesn't cost the planner her own study" {
  tab = open_tab("/")
  change_everything(tab)
  own = current_study(tab)
  open_tab(from_colleague).hide()
  wait(1m)
  tab.reload()
  expect reachable(tab).has(own)
}

test "starting over just after a link doesn't cost her the study from before the link" {
  tab = open_tab("/")
  enter(tab, "Block length", "50")
  own = current_study(tab)
  tab.visit(from_colleague)
  tab.click("Start over")
  tab.click("Undo")
  expect reachable(tab).has(own)
}

test "Undo doesn't throw away what was entered since, in this tab or another" {
  (first, second) = (open_tab("/"), open_tab("/"))
  enter(first, "Block length", "50")
  first.click("Start over")
  enter(first, "Sidewalk width", "4")
  enter(second, "Block length", "77")
  since = current_study(first)
  first.click("Undo")
  expect first.value("Block length") == "50"
  expect reachable(first).has(since)
}

test "starting over puts the best tree back on show" {
  tab = open_tab("/")
  tab.click("Oryx Thorn")
  tab.click("West side")
  tab.click("Start over")
  expect text_of(tab, ".stage h2") == "Wadi Parasol"
}

test "a saved study that breaks the rules gives way to a new one" {
  tab = open_tab("/")
  tab.store(:local, "study", `{"street":{"block":-5}}`)
  tab.reload()
  expect tab.value("Block length") == "120" and tab.count(css(".tree-name")) == 12
}

test "the earlier studies are described, latest first, without the one that's open" {
  tab = open_tab("/")
  tab.visit(from_colleague)
  expect not tab.is_visible("Earlier studies")
  change_everything(tab)
  tab.visit(from_colleague)
  tab.click("Start over")
  tab.click("Earlier studies")
  expect text_of(tab, ".summary > *:not(:empty)")
    == "North–south, east side, 120.0 m | Abu Dhabi, 3 years, July 14:00–17:00 | "
      + "North–south, west side, 85.5 m | Abu Dhabi, 7 years, March 08:00–09:00, 14:00–17:00 | Oryx Thorn"
  tab.click(css("[role=menuitem]:last-child"))
  expect tab.value("Block length") == "85.5"
  tab.click("Earlier studies")
  expect tab.count(role(:menuitem)) == 1
}

test "the buildings survive a reload, a link, Undo and a time among the earlier studies" {
  entered: List<Text> = ["12.5", "40", "0"]
  tab = open_tab("/")
  set_heights(tab, "12.5", "40")
  enter(tab, "Far curb to wall", "0")
  tab.reload()
  expect building_lengths(tab) == entered
  expect building_lengths(open_tab(copied_address(tab), browser: "colleague")) == entered

  tab.click("Start over")
  tab.click("Undo")
  expect building_lengths(tab) == entered

  tab.click("Start over")
  expect building_lengths(tab) == ["0", "0", "7"]
  tab.click("Earlier studies")
  expect text_of(tab, ".summary .heights")
    == "Buildings 12.5 m on this side, 40.0 m across the road"
  tab.click(role(:menuitem))
  expect building_lengths(tab) == entered
}

test "an earlier study shows both heights if either is above 0" {
  (near, far) = each(("0.1", "0.0"), ("0.0", "0.1"))
  tab = open_tab("/")
  set_heights(tab, near, far)
  tab.click("Start over")
  tab.click("Earlier studies")
  expect text_of(tab, ".summary .heights")
    == "Buildings {near} m on this side, {far} m across the road"
}

test "a link with a building that's too tall is refused" {
  tab = open_tab("/?study={codec.base64_url(`{"street":{"near_height":200.1}}`)}")
  expect tab.is_visible("That link is damaged, so nothing was changed.")
  expect building_lengths(tab) == ["0", "0", "7"]
}

test "the trunks' place survives a reload, a link, Undo and a time among the earlier studies" {
  (place, summary, best) = each(
    ("By the curb", "Trunks by the curb", "Wadi Parasol 77.3%"),
    ("By the sidewalk", "Trunks by the sidewalk", "Wadi Parasol 67.5%"),
  )
  tab = open_tab("/")
  tab.click(place)
  tab.reload()
  expect chosen_trunks(tab) == place
  colleague = open_tab(copied_address(tab), browser: "colleague")
  expect chosen_trunks(colleague) == place and leader(colleague) == best

  tab.click("Start over")
  tab.click("Undo")
  expect chosen_trunks(tab) == place

  tab.click("Start over")
  expect chosen_trunks(tab) == "Middle"
  tab.click("Earlier studies")
  expect text_of(tab, ".summary .trunks") == summary
  tab.click(role(:menuitem))
  expect chosen_trunks(tab) == place and leader(tab) == best
}

test "a link whose trunks are in none of the three places is refused" {
  tab = open_tab("/")
  tab.click("By the curb")
  place = each(`"on_road"`, `""`, "2", "null")
  tab.visit("/?study={codec.base64_url(`{"street":{"trunks":?}}`.replace("?", place))}")
  expect tab.is_visible("That link is damaged, so nothing was changed.")
  expect chosen_trunks(tab) == "By the curb"
}

// The page wrote this before it had buildings, or a choice of place for the trunks.
const older_study = `{"street":{"heading":0,"sidewalk":3.0,"strip":2.0,"block":120.0,`
  + `"is_spacing_fixed":false,"spacing":8.0,"setback":2.0,"root_room":4.5,"height_limit":15.0,`
  + `"headroom":2.4},"times":{"city":"abu_dhabi","month":"july","hours":[14,15,16]},"age":15,`
  + `"filters":{"liters":240,"salt":"low","soil":60},"finalists":{"trees":["wadi_parasol"]}}`

test "an older link, saved study or earlier study opens with no buildings, and in the middle" {
  tab = open_tab("/")
  tab.click("By the curb")
  set_heights(tab, "10", "20")
  match each("link", "saved", "earlier") {
    "link" => tab.visit("/?study={codec.base64_url(older_study)}")
    "saved" => {
      tab.store(:local, "study", older_study)
      tab.reload()
    }
    else => {
      tab.store(:local, "earlier", `{"studies":[` + older_study + "]}")
      tab.click("Earlier studies")
      tab.click(role(:menuitem))
    }
  }

  expect building_lengths(tab) == ["0", "0", "7"] and chosen_trunks(tab) == "Middle"
  expect text_of(tab, ".finalist .big") == "72.9% | 780 L"
}

test "a tab that missed another's save keeps that study when it starts over" {
  tab = open_tab("/")
  enter(tab, "Block length", "50")
  tab.store(:local, "study", `{"age":9}`, is_heard: false)
  tab.click("Start over")
  expect reachable(tab).has(Study { age: 9 })
}

test "a study isn't replaced until there's room to keep it" {
  tab = open_tab("/")
  enter(tab, "Block length", "50")
  tab.set_storage_full(true)
  enter(tab, "Block length", "150")
  for _ in 0..2 {
    tab.click("Start over")
    expect tab.is_visible("There's no room to keep your present study, so it wasn't replaced.")
    expect tab.value("Block length") == "150"
  }

  tab.set_storage_full(false)
  tab.click("Start over")
  tab.reload()
  expect reachable(tab) == [Study {}, Study { street: Street { block: 150.0 } }]
}

type Move = change | link | start_over | undo | reload | linger

// A walk takes seconds, so there are only a few. Each has every move twice in each tab.
test "whatever replaces a study, in either of two tabs, it can be opened again" {
  set_time_limit(120s)
  var dice = random.new(each(1..=8))
  var moves = Move.all.flat_map(move => [(move, 0), (move, 0), (move, 1), (move, 1)])
  dice.shuffle(edit moves)

  tabs = [open_tab("/"), open_tab("/")]
  enter(tabs[0], "Block length", "10")
  var replaced = List<Study>()
  for turn, (move, which) in moves {
    tab = tabs[which]
    before = current_study(tab)
    match move {
      :change => enter(tab, "Block length", "{11 + turn}")
      :link => tab.visit("/?study={Study { age: turn, street: Street { block: 20.0 } }.to_link()}")
      :start_over => if tab.is_enabled("Start over") { tab.click("Start over") }
      :undo => if tab.is_visible("Undo") { tab.click("Undo") }
      :reload => tab.reload()
      :linger => wait(11s)
    }

    is_gone = move is not :change and current_study(tab) != before
    if is_gone and before != Study {} { replaced.push(before) }
  }

  tabs[0].reload()
  found = reachable(tabs[0])
  expect replaced.all(study => found.has(study))
}
