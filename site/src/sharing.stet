// Sends the study in a link, and replaces it with one from a link, an earlier one or a new one.
import browser
import router
import widgets/toasts
import ./rules/study { Study }
import ./state

pub live has_changes = state.current != Study {}

pub action copy_link() {
  skip if running

  link = "{window.origin}/?study={state.current.to_link()}"
  if await Clipboard.write(link) {
    toasts.show("Copied a link to this street and its finalists.", kind: :success)
  } else {
    toasts.show("This browser wouldn't copy the link.", kind: :error)
  }
}

pub fn start_over() { replace_study(Study {}, "Started over.") }

pub fn reopen(earlier: Study) { _ = load(earlier) }

task open_link {
  code = router.query("study") else return

  // The study is taken out of the address, or a reload would undo any changes to it.
  router.replace("/")
  if Study.from_link(code) is some(shared) {
    replace_study(shared, "Opened the street from your link.")
  } else {
    toasts.show("That link is damaged, so nothing was changed.", kind: :error)
  }
}

action replace_study(next: Study, notice: Text) {
  restart if running

  previous = load(next) else return
  if previous == next or previous == Study {} { return }
  if await toasts.show_with_button("{notice} What you had is under Earlier studies.", "Undo") {
    reopen(previous)
  }
}

fn load(next: Study) -> Study? {
  previous = state.load(next)
  if previous is none {
    toasts.show("There's no room to keep your present study, so it wasn't replaced.", kind: :error)
  }

  previous
}
