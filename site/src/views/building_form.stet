// The buildings on both sides of the road, whose shade the sidewalk already has.
import ../words
import ./length_field { LengthField }

pub view BuildingForm() {
  <section class="settings" id="buildings" tabindex="-1">
    <h2>"Buildings"</h2>
    <LengthField measure={:near_height}/>
    <LengthField measure={:far_height}/>
    <LengthField measure={:far_setback}/>
    <small>"Those on this side stand where {words.field(:setback)} says."</small>
  </section>
}
