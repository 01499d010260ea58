// One pigeon, enlarged, with an arrow for each part of the field at its pin.
import ../rules/bearing { compass_point }
import ../rules/field { Field }
import ../rules/vector { Vector }
import ../world
import ./drawing { line, polyline }
import ./pigeon { Pigeon, Pose }

// A field of this strength reaches the edge of the lens. If any is stronger, all are scaled down.
const full_strength = 1.5
const longest_arrow = 54.0

table Part  | label: Str {
  neighbors | "Neighbors"
  iron      | "Iron grain"
  planet    | "Planet"
  magnet    | "Magnet"
  combined  | "Combined"
}

fn Part.within(self, field: Field) -> Vector {
  match self {
    :neighbors => field.neighbors
    :iron => field.iron
    :planet => field.planet
    :magnet => field.magnet
    :combined => field.combined()
  }
}

pub view Closeup() {
  live field = world.top.field_at(world.watched, world.forces)
  live bearing = world.bearings[world.watched]
  live flock_size = world.flocks.all[world.flocks.flock_of[world.watched]].members.size
  live company = if @flock_size == 1 { "all alone" } else { "in a flock of {@flock_size}" }

  <section>
    <h2>"The ringed pigeon"</h2>
    <div class="closeup">
      <Lens field={@field}/>
      <dl>
        for part in Part.all {
          <div class="part from-{part.name}">
            <dt><Way field={part.within(@field)}/>{part.label}</dt>
            <dd>{percent(part.within(@field))}</dd>
          </div>
        }
      </dl>
    </div>
    <p class="hint">
      <span class="doing">"It faces {compass_point(@bearing)}, {@company}."</span>
      "Press on another bird to move the ring."
    </p>
  </section>
}

view Lens(field: Field) {
  live strongest = Part.all.map(part => part.within(field).length()).max() else 0.0
  live scale = longest_arrow / max(@strongest, full_strength)

  <svg viewBox="-60 -60 120 120" role="img" aria-label="The fields at the ringed pigeon's pin">
    <circle class="lens" r="59"/>
    <g transform="scale(2.2)" opacity="0.55">
      <Pigeon
        number={world.watched}
        place={Vector {}}
        pose={Pose.of(world.top.birds[world.watched])}
      />
    </g>
    for part in Part.all.reversed() {
      <path class="arrow from-{part.name}" d={arrow(part.within(field) * @scale)}/>
    }
    <circle class="pin" r="3"/>
  </svg>
}

// The arrows in the lens often lie on top of each other, so the list repeats their directions.
view Way(field: Vector) {
  <svg class="way" viewBox="-8 -8 16 16" aria-hidden="true">
    if field.length() < 0.005 {
      <circle r="1"/>
    } else {
      <path d="M-6 0H6M2-4L6 0L2 4" transform="rotate({field.angle().to_degrees().round()})"/>
    }
  </svg>
}

// Strengths are given as shares of the planet's field at its strongest, as on its slider.
fn percent(field: Vector) -> Text { "{(field.length() * 100.0).to_fixed(0)}%" }

// An arrow that would be shorter than its own head isn't drawn.
fn arrow(tip: Vector) -> Text {
  if tip.length() < 5.0 { return "" }
  barbs = [2.6, -2.6].map(turn => tip + Vector.toward(tip.angle() + turn) * 6.5)
  line(Vector {}, tip) + polyline([barbs[0], tip, barbs[1]])
}
