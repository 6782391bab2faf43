// One of the street's lengths, which can be typed or slid.
import ../rules/meters { Meters, to_float }
import ../rules/street { Measure }
import ../state
import ../words
import ./slider { Slider }

pub view LengthField(measure: Measure, label: Str, step: Meters = 0.1) {
  live length = state.street.length_of(measure)

  // This is the length that was kept when an entry was refused. The warning goes once it changes.
  var kept: Meters? = none

  // The fields hold floats, since one that holds Meters refuses "2.50" for its second place.
  fn enter(number: F64) {
    is_taken = Meters.read("{number}") is some(entered) and state.resize(measure, entered)
    @kept = if is_taken { none } else { @length }
  }

  <div class="field">
    <label class="field-top">
      <span>{label}</span>
      <span class="length">
        <input
          aria-label={label}
          inputmode="decimal"
          value={to_float(@length)}
          on.change={enter(value)}
        />
        "m"
      </span>
    </label>
    <Slider
      aria-label="{label} slider"
      min="{measure.low}"
      max="{measure.high}"
      step="{step}"
      level={to_float(@length)}
      on.slide={enter(value)}
    />
    if @kept == @length {
      <small class="danger" role="alert">
        "Enter {measure.low} to {words.length(measure.high)}, to the nearest 0.1. It's still {words.length(@length)}."
      </small>
    }
  </div>
}
