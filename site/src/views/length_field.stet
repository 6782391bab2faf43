// One of the street's lengths, which can be typed or slid.
import editing { Draft }
import widgets/toasts
import ../rules/meters { Meters, to_float }
import ../rules/street { Measure }
import ../state
import ../words
import ./slider { Slider }

data Refusal { measure: Measure, label: Text }

// The latest refusal is kept here, since its field may be out of sight by now, or off the page.
var refused: Refusal? = none

live notice = @refused.map(it => {
  "Your entry for “{it.label}” was refused. "
    + "Enter {it.measure.low} to {words.length(it.measure.high)}, to the nearest 0.1. "
    + "It's still {words.length(state.street.length_of(it.measure))}."
})

task report_refusal {
  restart on @notice

  _ = await toasts.show_with_button(@notice else return, "OK", kind: :error, duration: 0s)
  @refused = none
}

pub view LengthField(measure: Measure, label: Str, step: Meters = 0.1) {
  live length = state.street.length_of(measure)

  // The fields hold floats, since one that holds Meters refuses "2.50" for its second place.
  var typed = Draft.of(to_float(@length))
  var is_typing = false

  // An entry that was taken keeps the planner's own spelling.
  fn show_length() {
    if @typed.value() != to_float(@length) { @typed.set(to_float(@length)) }
    @is_typing = false
  }

  task follow_the_street {
    restart on @length

    show_length()
  }

  // The browser sends no change for a field that's removed, as when the sheet is pushed away.
  task finish_on_removal {
    on_exit(() => if @is_typing { enter(@typed.value()) })
    await until false
  }

  fn enter(entry: F64?) {
    if entry is some(number)
        and Meters.read("{number}") is some(entered)
        and state.resize(measure, entered) {
      if @refused?.measure == measure { @refused = none }
    } else {
      @refused = Refusal { measure, label }
    }
  }

  <div class="field">
    <label class="field-top">
      <span>{label}</span>
      <span class="length">
        <input
          aria-label={label}
          inputmode="decimal"
          value={edit @typed}
          on.input={@is_typing = true}
          on.change={
            enter(@typed.value())
            show_length()
          }
          on.keydown.escape={show_length()}
        />
        "m"
      </span>
    </label>
    <Slider
      aria-label="{label} slider"
      min="{measure.low}"
      max="{measure.high}"
      step="{step}"
      level={to_float(@length)}
      on.slide={enter(value)}
    />
  </div>
}
