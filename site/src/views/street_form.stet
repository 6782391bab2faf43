// The street's direction and size.
import ../rules/street { Heading, Trunks }
import ../state
import ../words
import ./compass { Compass }
import ./length_field { LengthField }
import ./slider { WholeSlider }

pub view StreetForm() {
  <section class="settings">
    <h2>"Street"</h2>
    <DirectionField/>
    <LengthField measure={:sidewalk}/>
    <LengthField measure={:strip}/>
    <TrunksField/>
    <LengthField measure={:block}/>
    <SpacingField/>
  </section>
}

view DirectionField() {
  live heading = state.street.heading

  // A street runs both ways, so the slider has half a turn, and the side supplies the other half.
  live bearing = @heading % 180

  <div class="direction">
    <Compass/>
    <div class="field">
      <span>"Direction"</span>
      <output id="direction">"{words.street_direction(@heading)}, {@bearing}°"</output>
      <WholeSlider
        aria-label="Street direction"
        min="0"
        max="179"
        level={@bearing}
        on.slide={state.turn_to(@heading - @bearing + value)}
      />
      <small>"Or drag the compass."</small>
    </div>
  </div>
  <div class="segmented" role="group" aria-label="Side of the road">
    for side, option in [@bearing, @bearing + 180] key side {
      <button aria-pressed={option == @heading} on.click={state.choose_side(option)}>
        {words.capitalized(words.sidewalk_side(Heading(option)))}
      </button>
    }
  </div>
}

view TrunksField() {
  <div class="field">
    <span class="field-top">"Trunks"</span>
    <div class="segmented trunks" role="group" aria-label="Trunks">
      for place in Trunks.all {
        <button aria-pressed={place == state.street.trunks} on.click={state.place_trunks(place)}>
          {place.label}
        </button>
      }
    </div>
    if not state.street.has_room_to_move() {
      <small id="narrow-strip">"On a strip this narrow, all three are the middle."</small>
    }
  </div>
}

view SpacingField() {
  <label>
    <input
      type="checkbox"
      role="switch"
      checked={state.street.is_spacing_fixed}
      on.change={state.fix_spacing(checked)}
    />
    "Same spacing for every tree"
  </label>
  if state.street.is_spacing_fixed {
    <LengthField measure={:spacing}/>
  } else {
    <small>"Each species is spaced so that its mature crowns just touch."</small>
  }
}
