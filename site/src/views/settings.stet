// The forms, which are a sidebar on a wide screen and a sheet on a narrow one.
import icons { Icon }
import widgets/dialog
import ../state
import ../words
import ./building_form { BuildingForm }
import ./clearance_form { ClearanceForm }
import ./street_form { StreetForm }
import ./times_form { TimesForm }

pub view Settings() {
  var is_sheet_open = false

  fn open_sheet() {
    Window.scroll_to("stage")
    @is_sheet_open = true
  }

  <div class="settings-bar">
    <span>
      <strong>{words.street_title(state.street.heading)}</strong>
      <small>"{state.times.month.label} {words.hours(state.times.hours)}"</small>
    </span>
    <button class="primary" on.click={open_sheet()}>
      <Icon name={icons.sliders_horizontal}/>"Edit street"
    </button>
  </div>
  if @is_sheet_open {
    <dialog.Sheet
      side={:bottom}
      class="settings-sheet"
      aria-label="Your street"
      on.close={@is_sheet_open = false}
    >
      <header class="sheet-top">
        <strong>"Your street"</strong>
        <button class="primary small" on.click={@is_sheet_open = false}>"Done"</button>
      </header>
      <Forms/>
    </dialog.Sheet>
  } else {
    <aside class="sidebar" aria-label="Your street">
      // On a laptop, these two groups are below the fold.
      <nav aria-label="More settings">
        <span>"More settings"</span>
        <button class="link" on.click={go_to("clearances")}>"Clearances ↓"</button>
        <button class="link" on.click={go_to("buildings")}>"Buildings ↓"</button>
      </nav>
      <Forms/>
    </aside>
  }
}

// A link to the group would scroll the results out of sight too.
fn go_to(group: Str) {
  Window.scroll_into_view(group)
  Window.focus(group)
}

view Forms() {
  <div class="forms"><TimesForm/><StreetForm/><ClearanceForm/><BuildingForm/></div>
}
