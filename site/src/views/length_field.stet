// One of the street's lengths, which can be typed or slid.
import editing { Draft }
import ../rules/meters { Meters, to_float }
import ../rules/street { Measure }
import ../state
import ./slider { Slider }

pub view LengthField(measure: Measure) {
  live length = state.street.length_of(measure)

  // The fields hold floats, since one that holds Meters refuses "2.50" for its second place.
  var typed = Draft.of(to_float(@length))
  var is_typing = false

  fn entry() -> Meters? { meters.exactly(try @typed.value()) }

  // An entry that was taken keeps the planner's own spelling.
  fn show_length() {
    if @typed.value() != to_float(@length) { @typed.set(to_float(@length)) }
    @is_typing = false
  }

  task follow_the_street {
    restart on @length

    show_length()
  }

  // The browser sends no change for a field that's removed, as when the sheet is pushed away.
  task finish_on_removal {
    on_exit(() => if @is_typing { state.enter_length(measure, entry()) })
    await until false
  }

  <div class="field">
    <label class="field-top">
      <span>{measure.label}</span>
      <span class="length">
        <input
          aria-label={measure.label}
          inputmode="decimal"
          value={edit @typed}
          on.input={@is_typing = true}
          on.change={
            state.enter_length(measure, entry())
            show_length()
          }
          on.keydown.escape={show_length()}
        />
        "m"
      </span>
    </label>
    <Slider
      aria-label="{measure.label} slider"
      min="{measure.low}"
      max="{measure.high}"
      step="{measure.step}"
      level={to_float(@length)}
      on.slide={state.enter_length(measure, meters.exactly(value))}
    />
  </div>
}
