// The controls for the pins and for the birds' temper.
import random
import ../controls
import ../rules/pattern { Pattern }
import ../world
import ./drawing { point }
import ./slider { Slider }

pub view PinPicker() {
  <section>
    <h2>"The pins"</h2>
    <div class="choices" role="group" aria-label="Patterns">
      for pattern in Pattern.all {
        <button aria-pressed={pattern == world.pattern} on.click={controls.choose_pattern(pattern)}>
          <svg viewBox="-125 -125 250 250" aria-hidden="true">
            <path class="sample" d={sample(pattern)}/>
          </svg>
          {pattern.label}
        </button>
      }
    </div>
  </section>
}

// The pins in the middle of a pattern, as dots.
fn sample(pattern: Pattern) -> Text {
  var rng = random.new(1)
  pattern.pins(edit rng).filter(pin => pin.length() < 105.0).map(pin => "M{point(pin)}h0").join("")
}

pub view Temper() {
  <section>
    <h2>"The birds"</h2>
    <Slider
      label="Conformity"
      low="Beak to tail"
      high="Copycats"
      share={world.forces.conformity}
      on.slide={world.set_conformity(value)}
    />
    <Slider
      label="Stubbornness"
      low="Free to spin"
      high="Held by the grain"
      share={world.forces.stubbornness}
      on.slide={world.set_stubbornness(value)}
    />
  </section>
}
