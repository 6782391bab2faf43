// The room that a mature tree has to stay within.
import ./length_field { LengthField }

pub view ClearanceForm() {
  <section class="settings" id="clearances" tabindex="-1">
    <h2>"Clearances at full size"</h2>
    <LengthField measure={:root_room}/>
    <LengthField measure={:setback}/>
    <LengthField measure={:height_limit}/>
    <LengthField measure={:headroom}/>
  </section>
}
