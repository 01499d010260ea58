// A pin's cell is the part of the table that's nearer to it than to any other pin. Two birds are
// neighbors when their cells share a side, which works the same way in every pattern.
import math { tau }
import ./pattern { spacing, table_radius }
import ./vector { Vector }

// The round table is treated as a polygon with this many corners.
const rim_corners = 60

// A pin that's further away than this is always hidden behind nearer ones.
const reach = 4.0 * spacing

// Where four or six cells meet at a point, rounding can leave a side that's shorter than this.
const sliver = 1e-6

// `neighbor` is the pin across this side, or none along the rim.
pub data Side { from: Vector, to: Vector, neighbor: Int? }

// The sides go clockwise.
pub data Cell { sides: List<Side> }

pub fn Side.length(self) -> F64 { @from.distance_to(@to) }

pub fn Cell.borders(self, pin: Int) -> Bool {
  claim result == any side in @sides { side.neighbor == pin }

  @sides.any(side => side.neighbor == pin)
}

pub fn Cell.around(own: Int, pins: [Vector]) -> Cell {
  claim every side in result.sides {
    if side.neighbor is some(other) { 0 <= other < pins.size and other != own }
  }

  var cell = whole_table()
  for other, pin in pins {
    if other != own and pin.distance_to(pins[own]) < reach {
      cell = cell.cut(pins[own], pin, other)
    }
  }

  cell
}

fn whole_table() -> Cell {
  corners = List.filled_by(rim_corners, i => {
    Vector.toward(tau * F64(i) / F64(rim_corners)) * table_radius
  })

  Cell {
    sides: List.filled_by(rim_corners, i => {
      Side { from: corners[i], to: corners[(i + 1) % rim_corners], neighbor: none }
    }),
  }
}

// Cuts off whatever is nearer to `rival` than to `pin`. The new side belongs to `neighbor`.
fn Cell.cut(self, pin: Vector, rival: Vector, neighbor: Int) -> Cell {
  middle = (pin + rival) / 2.0
  kept = @sides.filter_map(side => side.part_behind(middle, rival - pin))

  var sides = List<Side>()
  for i, side in kept {
    sides.push(side)
    gap = Side { from: side.to, to: kept[(i + 1) % kept.size].from, neighbor }
    if gap.length() > 10.0 * sliver { sides.push(gap) }
  }

  Cell { sides }
}

// The part of this side that's behind the line which passes through `point` and faces `outward`.
fn Side.part_behind(self, point: Vector, outward: Vector) -> Side? {
  start = (@from - point).dot(outward)
  end = (@to - point).dot(outward)
  if start <= 0.0 and end <= 0.0 { return self }
  if start > 0.0 and end > 0.0 { return none }

  crossing = @from + (@to - @from) * (start / (start - end))
  part = if start > 0.0 { Side { ..self, from: crossing } } else { Side { ..self, to: crossing } }
  if part.length() > sliver { part } else { none }
}
