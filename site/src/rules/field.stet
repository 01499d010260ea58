// The magnetic field at a pin, which comes from four places.
import ./bird { Bird }
import ./layout { Pin }
import ./left_magnets { LeftMagnets, all_of, total_field }
import ./magnet { Magnet }
import ./storm { Storm }
import ./vector { Vector }

const neighbor_strength = 0.3
const iron_strength = 3.2

// The planet's field leans east by this many radians, whether it points north or south. That's too
// little to see. If the two were exact opposites, birds that had lined up with one could stay
// balanced against the other for good.
const planet_lean = 1e-5

// All that a person can change about the field.
pub data Forces {
  // This runs from -1, where the planet's field points south, to 1 where it points north.
  planet: F64 = 0.0,
  storm: Storm = Storm.calm(),
  // This is the one in the hand.
  magnet: Magnet = Magnet {},
  left: LeftMagnets = LeftMagnets(),
  // This runs from 0, where birds line up beak to tail as real needles do, to 1 where they also
  // copy the birds at their sides.
  conformity: F64 = 0.9,
  // This runs from 0 to 1, and is how hard the iron holds a bird along its grain.
  stubbornness: F64 = 0.5,
}

pub data Field { planet: Vector, magnet: Vector, neighbors: Vector, iron: Vector }

pub fn Field.combined(self) -> Vector {
  // Each of the four parts counts once, and in full.
  claim identical(result.x, @planet.x + @magnet.x + @neighbors.x + @iron.x)
  claim identical(result.y, @planet.y + @magnet.y + @neighbors.y + @iron.y)

  @planet + @magnet + @neighbors + @iron
}

// The field at `pin`, on which `bird` stands. The pin's links are positions in `birds`.
pub fn Field.at(pin: Pin, bird: Bird, birds: [Bird], forces: Forces) -> Field {
  Field {
    planet: from_planet(forces.planet) + forces.storm.field_at(pin.place),
    magnet: forces.left.field_with(forces.magnet, pin.place),
    neighbors: from_neighbors(pin, birds, forces.conformity),
    iron: from_iron(pin, bird, forces.stubbornness),
  }
}

// Each part is in its own place, and is worked out for this pin and no other.
pub spec fn is_field_at(field: Field, pin: Pin, bird: Bird, birds: [Bird], forces: Forces) -> Bool {
  gust = forces.storm.field_at(pin.place)
  lean = forces.planet.abs() * 1e-5
  identical(field.planet, Vector { x: forces.planet + gust.x, y: lean + gust.y })
    and identical(field.magnet, total_field(forces.magnet, all_of(forces.left), pin.place))
    and identical(field.neighbors, from_neighbors(pin, birds, forces.conformity))
    and identical(field.iron, from_iron(pin, bird, forces.stubbornness))
}

fn from_planet(strength: F64) -> Vector { Vector { x: strength, y: strength.abs() * planet_lean } }

// A real needle's field runs with it ahead and behind, and against it, half as strongly, at its
// sides. Conformity turns that sideways part around.
fn from_neighbors(pin: Pin, birds: [Bird], conformity: F64) -> Vector {
  sideways_share = 1.5 * conformity - 0.5
  var field = Vector {}
  for link in pin.links {
    facing = birds[link.neighbor].facing()
    lengthways = link.toward * facing.dot(link.toward)
    field += (lengthways + (facing - lengthways) * sideways_share) * link.weight
  }

  field * neighbor_strength
}

// A bird magnetizes the iron under it along the grain, so the iron holds it either way round.
fn from_iron(pin: Pin, bird: Bird, stubbornness: F64) -> Vector {
  grain = pin.grain
  grain.axis * (bird.facing().dot(grain.axis) * grain.strength * stubbornness * iron_strength)
}
