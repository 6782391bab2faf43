// One of the street's lengths, which can be typed or slid.
import ../rules/meters { Meters }
import ../rules/street { Measure }
import ../state

pub view LengthField(measure: Measure, label: Str, step: Meters = 0.1) {
  live length = state.street.length_of(measure)

  // This is the length that was kept when an entry was refused. The warning goes once it changes.
  var kept: Meters? = none

  fn enter(entered: Meters) {
    @kept = if state.resize(measure, entered) { none } else { @length }
  }

  <div class="field">
    <label class="field-top">
      <span>{label}</span>
      <span class="length">
        <input aria-label={label} inputmode="decimal" value={@length} on.change={enter(value)}/>
        "m"
      </span>
    </label>
    <input
      type="range"
      aria-label="{label} slider"
      min="{measure.low}"
      max="{measure.high}"
      step="{step}"
      value={@length}
      on.input={enter(value)}
    />
    if @kept == @length {
      <small class="danger" role="alert">
        "Enter {measure.low} to {measure.high} m. It's still {@length} m."
      </small>
    }
  </div>
}
