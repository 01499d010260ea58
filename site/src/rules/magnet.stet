// A magnet that a person holds over the table, or has left on it.
import ./vector { Vector }

// The magnet is always this far above the pins, so its field is finite everywhere.
const height = 42.0

// Its field is about this strong right beside it, where the planet's is at most 1.
const power = 11.0

pub type Kind = lure | shoo | comb | whirl

// `along` has length 1, and is the way that a comb's north pole points. `strength` runs from 0, for
// a magnet that's been put away, to 1 for one that's pressed down.
pub data Magnet {
  kind: Kind = :lure,
  place: Vector = Vector {},
  along: Vector = Vector { x: 1.0 },
  strength: F64 = 0.0,
  // "Two poles" laid this one. Any other is a person's own, even if it's a lure or a shoo.
  is_pole: Bool = false,
}

pub fn Magnet.field_at(self, place: Vector) -> Vector {
  // Distances are measured in heights here.
  offset = (place - @place) / height
  distance = (offset.dot(offset) + 1.0).sqrt()
  outward = offset / distance
  shape = match @kind {
    :lure => -outward
    :shoo => outward
    :whirl => Vector { x: -outward.y, y: outward.x }
    // A bar magnet has two poles, which cancel at a distance, so its field fades faster.
    :comb => (outward * (3.0 * outward.dot(@along)) - @along) / distance
  }

  shape * (@strength * power / (distance * distance))
}

test "each kind of magnet points a bird to the north of it its own way" {
  (kind, degrees) = each((Kind.lure, 180.0), (Kind.shoo, 0.0), (Kind.whirl, 90.0), (Kind.comb, 0.0))
  magnet = Magnet { kind, place: Vector { x: 10.0, y: 20.0 }, strength: 1.0 }
  field = magnet.field_at(Vector { x: 90.0, y: 20.0 })
  expect field.length() > 1.0
  expect (field / field.length()).distance_to(Vector.toward(degrees.to_radians())) < 1e-9
}

test "a magnet is weak across the table, and has no field once it's put away" {
  kind = each(Kind.all)
  expect Magnet { kind, strength: 1.0 }.field_at(Vector { x: 400.0 }).length() < 0.15
  expect Magnet { kind }.field_at(Vector { x: 40.0 }).length() == 0.0
  expect Magnet { kind, strength: 1.0 }.field_at(Vector {}).length() <= power
}
