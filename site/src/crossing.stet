// Moves the sidewalk across the road, and says what that did to the distances to the walls.
import widgets/toasts
import ./rules/street { Heading, Measure, Street }
import ./state
import ./words

// A notice is about one street, and goes once that's changed.
data Notice { text: Text, kind: toasts.Kind, about: Street }

var latest: Notice? = none

pub fn choose_side(heading: Heading) {
  before = state.choose_side(heading)
  if before.is_across(heading) { @latest = notice_of(before, state.street) }
}

fn notice_of(before: Street, after: Street) -> Notice? {
  if before.crossing_moves_walls() {
    text = "Only the heights were swapped, since the wall on this side would be "
      + "outside {Measure.setback.low} to {words.length(Measure.setback.high)} from the sidewalk. "
      + "Both distances need checking: “Sidewalk to wall” and “Far curb to wall”."
    return Notice { text, kind: :warning, about: after }
  }

  if (after.setback, after.far_setback) == (before.setback, before.far_setback) { return none }
  text = "The buildings stay put, so “Sidewalk to wall” is now {words.length(after.setback)}, "
    + "and “Far curb to wall” is {words.length(after.far_setback)}."
  Notice { text, kind: :info, about: after }
}

task report_crossing {
  restart on @latest, state.street

  if @latest is some(notice) and notice.about == state.street {
    _ = await toasts.show_with_button(notice.text, "OK", kind: notice.kind, duration: 0s)
  }

  @latest = none
}
