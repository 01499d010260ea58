// What lies under the birds: each flock's territory, and the iron's grain.
import ../rules/bearing { Bearing }
import ../rules/flocks { Flocks }
import ../rules/layout { Layout, Pin }
import ../rules/vector { Vector }
import ./drawing { hue, line, polyline }

// The ground that a flock stands on.
data Territory { outline: Text, hue: Int, is_alone: Bool }

pub view Territories(layout: Layout, flocks: Flocks, bearings: [Bearing]) {
  live cells = layout.pins.map(pin => polyline(pin.cell.sides.map(side => side.from)) + "Z")
  live territories = flocks.all.map(flock => Territory {
    outline: flock.members.sorted().map(bird => @cells[bird]).join(""),
    hue: hue(bearings[flock.leader]),
    is_alone: flock.is_alone(),
  })

  for i, territory in @territories key i { <Ground territory={territory}/> }
  <path class="borders" d={borders(layout, flocks)}/>
}

view Ground(territory: Territory) {
  <path
    class="flock"
    class.alone={territory.is_alone}
    d={territory.outline}
    fill={
      if territory.is_alone {
        "oklch(0.91 0.055 {territory.hue})"
      } else {
        "oklch(0.83 0.1 {territory.hue})"
      }
    }
  />
}

// The sides that have a different flock on each hand.
fn borders(layout: Layout, flocks: Flocks) -> Text {
  var path = ""
  for own, pin in layout.pins {
    for side in pin.cell.sides {
      other = side.neighbor else continue
      if own < other and flocks.flock_of[own] != flocks.flock_of[other] {
        path.add(line(side.from, side.to))
      }
    }
  }

  path
}

pub view Grain(layout: Layout, stubbornness: F64) {
  live path = layout.pins.map(scratches).join("")

  <path class="grain" d={@path} opacity={stubbornness.sqrt()}/>
}

// A scratch on each side of the pin, which is longer where the iron is stronger.
fn scratches(pin: Pin) -> Text {
  along = pin.grain.axis * (4.0 + 12.0 * pin.grain.strength)
  aside = Vector { x: -pin.grain.axis.y, y: pin.grain.axis.x } * 12.0
  [pin.place + aside, pin.place - aside]
    .map(middle => line(middle - along, middle + along))
    .join("")
}
