// The controls for the pins and for the birds' temper.
import random
import ../controls
import ../rules/pattern { Pattern }
import ../world
import ./drawing { point }

pub view PinPicker() {
  <section>
    <h2>"The pins"</h2>
    <div class="choices" role="group" aria-label="Patterns">
      for pattern in Pattern.all {
        <button aria-pressed={pattern == world.pattern} on.click={controls.choose_pattern(pattern)}>
          <svg viewBox="-125 -125 250 250" aria-hidden="true">
            <path class="sample" d={sample(pattern)}/>
          </svg>
          {pattern.label}
        </button>
      }
    </div>
  </section>
}

// The pins in the middle of a pattern, as dots.
fn sample(pattern: Pattern) -> Text {
  var rng = random.new(1)
  pattern.pins(edit rng).filter(pin => pin.length() < 105.0).map(pin => "M{point(pin)}h0").join("")
}

pub view Temper() {
  <section>
    <h2>"The birds"</h2>
    <Slider
      label="Conformity"
      low="Beak to tail"
      high="Copycats"
      share={world.forces.conformity}
      on.slide={world.set_conformity(value)}
    />
    <Slider
      label="Stubbornness"
      low="Free to spin"
      high="Held by the grain"
      share={world.forces.stubbornness}
      on.slide={world.set_stubbornness(value)}
    />
  </section>
}

// A browser sets a slider as soon as a finger lands on it, before it knows whether that finger will
// scroll. So the percentage that's `wanted` is held back until the finger lifts or goes sideways.
// A finger that scrolls does neither, since the browser cancels its pointer.
data Finger { id: Int, x: F64, y: F64, wanted: Int? = none }

// A browser has decided whether to scroll by the time that a finger has gone this many pixels.
const deciding_distance = 16.0

fn Finger.has_gone_sideways(self, event: PointerEvent) -> Bool {
  (event.client_x - @x).abs() > max((event.client_y - @y).abs(), deciding_distance)
}

// `share` runs from 0 to 1, or from -1 if the slider `is_signed`.
pub view Slider(
  label: Str,
  low: Str,
  high: Str,
  share: F64,
  is_signed: Bool = false,
  on.slide: F64,
) {
  live percent = (share * 100.0).round().to_int_clamped()
  var finger: Finger? = none

  fn land(event: PointerEvent) {
    can_scroll = event.touch or event.pen
    @finger = if can_scroll {
      Finger { id: event.id, x: event.client_x, y: event.client_y }
    } else {
      none
    }
  }

  fn ask_for(wanted: Int) {
    if edit @finger is some(finger) {
      finger.wanted = wanted
    } else {
      on.slide(F64(wanted) / 100.0)
    }
  }

  fn obey(pointer: Int) {
    if @finger?.id != pointer { return }
    if @finger.take()?.wanted is some(wanted) { ask_for(wanted) }
  }

  // The label hears the moves. If the input heard them too, it would capture the mouse.
  <label
    class="slider"
    on.pointermove={if @finger?.has_gone_sideways(event) == true { obey(event.id) }}
  >
    <span class="ends">{label} <b>"{@percent}%"</b></span>
    <input
      type="range"
      aria-label={label}
      min={if is_signed { -100 } else { 0 }}
      max="100"
      value={@percent}
      on.input={ask_for(value)}
      on.pointerdown={land(event)}
      on.pointerup={obey(event.id)}
      on.touchend={@finger = none}
      on.touchcancel={@finger = none}
    />
    <small class="ends"><span>{low}</span> <span>{high}</span></small>
  </label>
}
