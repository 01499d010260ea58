// A slider for a percentage, which a finger can scroll past without setting it.

// A browser sets a slider as soon as a finger lands on it, before it knows whether that finger will
// scroll. So the percentage that's `wanted` is held back until the finger lifts or goes sideways.
// A finger that scrolls does neither, since the browser cancels its pointer.
data Finger { id: Int, x: F64, y: F64, wanted: Int? = none }

// A browser has decided whether to scroll by the time that a finger has gone this many pixels.
const deciding_distance = 16.0

fn Finger.has_gone_sideways(self, event: PointerEvent) -> Bool {
  (event.client_x - @x).abs() > max((event.client_y - @y).abs(), deciding_distance)
}

// `share` runs from 0 to 1, or from -1 if the slider `is_signed`.
pub view Slider(
  label: Str,
  low: Str,
  high: Str,
  share: F64,
  is_signed: Bool = false,
  on.slide: F64,
) {
  live percent = (share * 100.0).round().to_int_clamped()
  var finger: Finger? = none

  fn watch_finger(event: PointerEvent) {
    can_scroll = event.touch or event.pen
    @finger = if can_scroll {
      Finger { id: event.id, x: event.client_x, y: event.client_y }
    } else {
      none
    }
  }

  fn set_or_hold_back(wanted: Int) {
    if edit @finger is some(finger) {
      finger.wanted = wanted
    } else {
      on.slide(F64(wanted) / 100.0)
    }
  }

  // The finger has shown that it isn't scrolling, so it gets what it wanted, now and from now on.
  fn stop_holding_back(pointer: Int) {
    if @finger?.id != pointer { return }
    if @finger.take()?.wanted is some(wanted) { set_or_hold_back(wanted) }
  }

  // A finger that scrolls has no `pointerup`. Its `pointercancel` comes too soon, since Chromium
  // goes on sliding under a slanted swipe, so what it wanted is dropped only when its touch ends.
  fn drop_finger() { @finger = none }

  // The label hears the moves. If the input heard them too, it would capture the mouse.
  <label
    class="slider"
    on.pointermove={if @finger?.has_gone_sideways(event) == true { stop_holding_back(event.id) }}
  >
    <span class="ends">{label} <b>"{@percent}%"</b></span>
    <input
      type="range"
      aria-label={label}
      min={if is_signed { -100 } else { 0 }}
      max="100"
      value={@percent}
      on.input={set_or_hold_back(value)}
      on.pointerdown={watch_finger(event)}
      on.pointerup={stop_holding_back(event.id)}
      on.touchend={drop_finger()}
      on.touchcancel={drop_finger()}
    />
    <small class="ends"><span>{low}</span> <span>{high}</span></small>
  </label>
}
