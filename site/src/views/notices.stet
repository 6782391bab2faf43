// The page's toasts, among which are the notices that stay until they're dealt with.
import widgets/toasts
import ../rules/crossing { Move }
import ../rules/street { Measure }
import ../state
import ../words

pub view Notices() {
  if state.crossed is some(move) { <CrossingNotice key={move.street.heading} move={move}/> }
  if state.refused is some(measure) { <RefusalNotice measure={measure}/> }
  <toasts.ToastList/>
}

view CrossingNotice(move: Move) {
  (near, far) = (words.field(:setback), words.field(:far_setback))
  (kind, text) = match move.distances {
    :kept => return
    :converted => (
      toasts.Kind.info,
      "The buildings stay put, so {near} is now {words.length(move.street.setback)}, "
        + "and {far} is {words.length(move.street.far_setback)}.",
    )
    :unconvertible => (
      toasts.Kind.warning,
      "Only the heights were swapped, since the wall on this side would be "
        + "outside {words.range(:setback)} from the sidewalk. "
        + "Both distances need checking: {near} and {far}.",
    )
  }

  <Notice text={text} kind={kind} on.dismiss={state.forget_crossing()}/>
}

view RefusalNotice(measure: Measure) {
  text = "Your entry for {words.field(measure)} was refused. "
    + "Enter {words.range(measure)}, to the nearest 0.1. "
    + "It's still {words.length(state.street.length_of(measure))}."

  <Notice text={text} kind={:error} on.dismiss={state.forget_refusal()}/>
}

// Shows a toast for as long as it's drawn.
view Notice(text: Str, kind: toasts.Kind, on.dismiss) {
  task show {
    restart on text

    _ = await toasts.show_with_button(text, "OK", kind: kind, duration: 0s)
    await on.dismiss()
  }
}
