// The chart of how the birds answer the planet.
import ../rules/cascades { Cascade }
import ../rules/labels { Spot, paper, spread }
import ../rules/trace { Reading, Trace }
import ../rules/vector { Vector }
import ./drawing { line, polyline }

// The plot's middle is the origin, and a reading of 1 is this far from it.
const half_width = paper.x - 10.0
const half_height = paper.y - 10.0

// There's room for the axes' names to the left of the paper and below it.
const view_box = "{-paper.x - 21.0} {-paper.y - 3.0} {2.0 * paper.x + 26.0} {2.0 * paper.y + 26.0}"

fn plot(reading: Reading) -> Vector {
  Vector { x: reading.planet * half_width, y: -reading.northward * half_height }
}

pub view Chart(trace: Trace, earlier: Trace?, cascades: [Cascade], now: Reading) {
  live dark_line = polyline(trace.readings.map(plot))
  live dot = plot(now)
  live spots = spread(cascades.map(wanted_spot))
  live comparison = if earlier is none { "" } else { ", with the earlier loop as a faint line" }

  <svg
    id="chart"
    class="chart"
    viewBox={view_box}
    role="img"
    aria-label="A chart of which way the birds face, against the planet's field{@comparison}"
  >
    <Axes/>
    if earlier is some(finished) { <EarlierLoop trace={finished}/> }
    <path class="trace" d={@dark_line}/>
    <circle class="now" cx={@dot.x.round_to(1)} cy={@dot.y.round_to(1)} r="4"/>
    for i, cascade in cascades key i { <Label cascade={cascade} spot={@spots[i]}/> }
  </svg>
}

// Its label is in a corner that a loop seldom reaches: birds facing north in a full southward
// field.
view EarlierLoop(trace: Trace) {
  <path class="earlier" d={polyline(trace.readings.map(plot))}/>
  <path class="swatch" d="M{-half_width - 4.0} {-half_height}h12"/>
  <text class="legend" x={12.0 - half_width} y={3.5 - half_height}>"earlier loop"</text>
}

fn is_falling(cascade: Cascade) -> Bool { cascade.middle.planet < 0.0 }

// The number of birds in a cascade stands beside its step, on the inside of the loop, if it can.
fn wanted_spot(cascade: Cascade) -> Spot {
  aside = Vector { x: if is_falling(cascade) { 5.0 } else { -5.0 } }
  Spot(cascade.birds, plot(cascade.middle) + aside, is_falling(cascade))
}

view Label(cascade: Cascade, spot: Spot) {
  live anchor = spot.anchor(is_falling(cascade))

  <text
    class="cascade"
    class.falling={is_falling(cascade)}
    x={@anchor.x}
    y={(@anchor.y + 4.0).round_to(1)}
  >
    "{cascade.birds}"
  </text>
}

fn across(y: F64) -> Text { line(Vector { x: -paper.x, y }, Vector { x: paper.x, y }) }
fn down(x: F64) -> Text { line(Vector { x, y: -paper.y }, Vector { x, y: paper.y }) }

view Axes() {
  (below, beside) = (paper.y + 16.0, -paper.x - 11.0)
  halves = [-0.5, 0.5].map(share => across(share * half_height) + down(share * half_width))

  <rect
    class="paper"
    x={-paper.x}
    y={-paper.y}
    width={2.0 * paper.x}
    height={2.0 * paper.y}
    rx="6"
  />
  <path class="grid" d={halves.join("")}/>
  <path class="axes" d={across(0.0) + down(0.0)}/>
  <text x={-half_width} y={below}>"S"</text>
  <text y={below}>"the planet's field"</text>
  <text x={half_width} y={below}>"N"</text>
  <text x={beside} y={4.0 - half_height}>"N"</text>
  <text transform="rotate(-90)" y={beside + 4.0}>"the way the birds face"</text>
  <text x={beside} y={4.0 + half_height}>"S"</text>
}
