import test_tabs { open_tab }
import ./helpers { enter }

with test_tabs

// A browser freezes a tab that's in the background, and it then doesn't hear of other tabs' saves.
test "a tab that missed another's save doesn't take it back" {
  tab = open_tab("/")
  tab.store(:local, "study", `{"street":{"block":67}}`, is_heard: false)
  enter(tab, "Sidewalk width", "4")
  tab.reload()
  expect tab.value("Sidewalk width") == "4.0" and tab.value("Block length") == "67.0"
}
