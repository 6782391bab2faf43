// The buildings on both sides of the road, whose shade the sidewalk already has.
import ./length_field { LengthField }

pub view BuildingForm() {
  <section class="settings" id="buildings" tabindex="-1">
    <h2>"Buildings"</h2>
    <LengthField measure={:near_height} label="Height on this side" step={0.5}/>
    <LengthField measure={:far_height} label="Height across the road" step={0.5}/>
    <LengthField measure={:far_setback} label="Far curb to wall" step={0.5}/>
    <small>"Those on this side stand where “Sidewalk to wall” says."</small>
  </section>
}
