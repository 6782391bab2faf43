// Every slider on the page. The browser's own jumps to a finger as soon as that lands, even if it's
// only there to scroll. So this one holds its value until the finger sets off sideways, or lifts.
import browser

// A finger has set off once it's this many pixels from where it landed, sideways or up or down.
const slack = 12.0

data Landing { x: F64, y: F64, may_tap: Bool, held: F64? = none }
type Finger = away | landed(Landing) | scrolling | dragging

pub view Slider(level: F64, on.slide: F64, ...input) {
  var finger = Finger.away

  fn land(handle: EventHandle) {
    start = browser.event_of(handle)?.as<TouchEvent>() else return
    touch = start.changed_touches[0]

    // The browser won't let a page cancel a touch that's stopping a scroll, and that isn't a tap.
    @finger = :landed(Landing { x: touch.client_x, y: touch.client_y, may_tap: start.cancelable })
  }

  fn follow(handle: EventHandle) {
    :landed(from) = @finger else return
    touch = browser.event_of(handle)?.as<TouchEvent>()?.changed_touches.first() else return
    (sideways, up_or_down) = ((touch.client_x - from.x).abs(), (touch.client_y - from.y).abs())
    if max(sideways, up_or_down) >= slack {
      @finger = if sideways > up_or_down { :dragging } else { :scrolling }
    }
  }

  fn offer(wanted: F64) {
    match @finger {
      :away | :dragging => on.slide(wanted)
      :landed(from) => @finger = :landed(Landing { ..from, held: wanted })
      :scrolling => {}
    }
  }

  fn lift() {
    if @finger is :landed(from) and from.may_tap and from.held is some(wanted) { on.slide(wanted) }
    @finger = :away
  }

  // The pointer is canceled when the browser begins to scroll, which may be within the slack.
  <input
    type="range"
    value={level}
    on.input={offer(value)}
    on.touchstart={land(event.handle)}
    on.touchmove={follow(event.handle)}
    on.pointercancel={if @finger is not :away { @finger = :scrolling }}
    on.touchend={lift()}
    on.touchcancel={@finger = :away}
    ...
  />
}

pub view WholeSlider(level: Int, on.slide: Int, ...input) {
  <Slider
    level={F64(level)}
    on.slide={on.slide(value.to_int() else panic("a slider stays between its ends"))}
    ...
  />
}
