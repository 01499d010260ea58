// The controls for the pins and for the birds' temper.
import random
import ../rules/pattern { Pattern }
import ../world
import ./drawing { point }

pub view PinPicker() {
  <section>
    <h2>"The pins"</h2>
    <div class="choices" role="group" aria-label="Patterns">
      for pattern in Pattern.all {
        <button aria-pressed={pattern == world.pattern} on.click={world.arrange(pattern)}>
          <svg viewBox="-125 -125 250 250" aria-hidden="true">
            <path class="sample" d={sample(pattern)}/>
          </svg>
          {pattern.label}
        </button>
      }
    </div>
  </section>
}

// The pins in the middle of a pattern, as dots.
fn sample(pattern: Pattern) -> Text {
  var rng = random.new(1)
  pattern.pins(edit rng).filter(pin => pin.length() < 105.0).map(pin => "M{point(pin)}h0").join("")
}

pub view Temper() {
  <section>
    <h2>"The birds"</h2>
    <Slider
      label="Conformity"
      low="Beak to tail"
      high="Copycats"
      share={world.forces.conformity}
      on.slide={world.set_conformity(value)}
    />
    <Slider
      label="Stubbornness"
      low="Free to spin"
      high="Held by the grain"
      share={world.forces.stubbornness}
      on.slide={world.set_stubbornness(value)}
    />
  </section>
}

// `share` runs from 0 to 1, or from -1 if the slider `is_signed`.
pub view Slider(
  label: Str,
  low: Str,
  high: Str,
  share: F64,
  is_signed: Bool = false,
  on.slide: F64,
) {
  live percent = (share * 100.0).round().to_int_clamped()

  <label class="slider">
    <span class="ends">{label} <b>"{@percent}%"</b></span>
    <input
      type="range"
      aria-label={label}
      min={if is_signed { -100 } else { 0 }}
      max="100"
      value={@percent}
      on.input={on.slide(F64(value) / 100.0)}
    />
    <small class="ends"><span>{low}</span> <span>{high}</span></small>
  </label>
}
