// The chart of how the birds answer the planet.
import ../rules/cascades { Cascade }
import ../rules/labels { Spot, spread }
import ../rules/trace { Reading, Trace }
import ../rules/vector { Vector }
import ./drawing { polyline }

// The plot's middle is the origin, and a reading of 1 is this far from it.
const half_width = 125.0
const half_height = 85.0

fn plot(reading: Reading) -> Vector {
  Vector { x: reading.planet * half_width, y: -reading.northward * half_height }
}

pub view Chart(trace: Trace, earlier: Trace?, cascades: [Cascade], now: Reading) {
  live line = polyline(trace.readings.map(plot))
  live dot = plot(now)
  live spots = spread(cascades.map(wanted_spot))
  live comparison = if earlier is none { "" } else { ", with the earlier loop as a faint line" }

  <svg
    id="chart"
    class="chart"
    viewBox="-156 -98 296 216"
    role="img"
    aria-label="A chart of which way the birds face, against the planet's field{@comparison}"
  >
    <Axes/>
    if earlier is some(finished) { <EarlierLoop trace={finished}/> }
    <path class="trace" d={@line}/>
    <circle class="now" cx={@dot.x.round_to(1)} cy={@dot.y.round_to(1)} r="4"/>
    for i, cascade in cascades key i { <Label cascade={cascade} spot={@spots[i]}/> }
  </svg>
}

// Its label is in a corner that a loop seldom reaches: birds facing north in a full southward
// field.
view EarlierLoop(trace: Trace) {
  <path class="earlier" d={polyline(trace.readings.map(plot))}/>
  <path class="swatch" d="M-129-85h12"/>
  <text class="legend" x="-113" y="-81.5">"earlier loop"</text>
}

fn is_falling(cascade: Cascade) -> Bool { cascade.middle.planet < 0.0 }

// The number of birds in a cascade stands beside its step, on the inside of the loop, if it can.
fn wanted_spot(cascade: Cascade) -> Spot {
  aside = Vector { x: if is_falling(cascade) { 5.0 } else { -5.0 } }
  Spot(cascade.birds, plot(cascade.middle) + aside, is_falling(cascade))
}

view Label(cascade: Cascade, spot: Spot) {
  live anchor = spot.anchor(is_falling(cascade))

  <text
    class="cascade"
    class.falling={is_falling(cascade)}
    x={@anchor.x}
    y={(@anchor.y + 4.0).round_to(1)}
  >
    "{cascade.birds}"
  </text>
}

view Axes() {
  <rect class="paper" x="-135" y="-95" width="270" height="190" rx="6"/>
  <path class="grid" d="M-135-42.5H135M-135 42.5H135M-62.5-95V95M62.5-95V95"/>
  <path class="axes" d="M-135 0H135M0-95V95"/>
  <text x={-half_width} y="111">"S"</text>
  <text y="111">"the planet's field"</text>
  <text x={half_width} y="111">"N"</text>
  <text x="-146" y={4.0 - half_height}>"N"</text>
  <text transform="rotate(-90)" y="-142">"the way the birds face"</text>
  <text x="-146" y={4.0 + half_height}>"S"</text>
}
