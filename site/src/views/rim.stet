// The brass rim, which is a compass card. Its ring of colors is the key to the flocks' colors.
import ../rules/pattern { table_radius }
import ../rules/vector { Vector }
import ./drawing { hue, line }

pub const outer_radius = table_radius + 46.0

const letters: List<Text> = ["N", "E", "S", "W"]

pub view Rim() {
  <defs>
    <linearGradient id="brass" x2="0.7" y2="1">
      <stop offset="0" stop-color="#f0d89a"/>
      <stop offset="0.45" stop-color="#c59d52"/>
      <stop offset="0.7" stop-color="#e2c27c"/>
      <stop offset="1" stop-color="#9c7534"/>
    </linearGradient>
  </defs>
  <circle class="band" r={table_radius + 22.0} stroke="url(#brass)"/>
  for bearing in 0..360 by 5 {
    <path
      class="key"
      d={line(on_rim(F64(bearing) - 2.6, 5.0), on_rim(F64(bearing) + 2.6, 5.0))}
      style.--hue={hue(bearing)}
    />
  }
  <circle class="edge" r={table_radius - 0.5}/>
  <circle class="edge" r={table_radius + 10.5}/>
  <path class="ticks" d={ticks()}/>
  for quarter, letter in letters key quarter {
    place = on_rim(90.0 * F64(quarter), 28.0)
    <text class="letter" x={place.x} y={place.y}>{letter}</text>
  }
}

fn on_rim(degrees: F64, outward: F64) -> Vector {
  Vector.toward(degrees.to_radians()) * (table_radius + outward)
}

fn ticks() -> Text {
  var path = ""
  for degrees in 0..360 by 3 {
    // The letters stand in place of the ticks that are nearest to them.
    if degrees % 90 == 0 { continue }
    length = if degrees % 15 == 0 { 20.0 } else { 9.0 }
    path.add(line(on_rim(F64(degrees), 11.0), on_rim(F64(degrees), 11.0 + length)))
  }

  path
}
