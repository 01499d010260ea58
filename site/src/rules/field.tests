import math { pi }
import ./cell { Cell }
import ./layout { Grain, Link }

const north = Bird { heading: 0.0 }
const east = Bird { heading: pi / 2.0 }
const south = Bird { heading: pi }

// Its one neighbor is bird 0, to the east, and its grain runs north and south.
const pin = Pin {
  place: Vector { y: 42.0 },
  cell: Cell { sides: [] },
  links: [Link { neighbor: 0, toward: Vector { y: 1.0 }, weight: 2.0 }],
  grain: Grain { axis: Vector { x: 1.0 }, strength: 0.5 },
}

fn is_about(field: Vector, eastward: F64, southward: F64) -> Bool {
  field.distance_to(Vector { x: -southward, y: eastward }) < 0.001
}

test "a neighbor that's in line pulls a bird into line" {
  forces = Forces { conformity: each(0.0, 1.0) }
  expect is_about(Field.at(pin, north, [east], forces).neighbors, 0.6, 0.0)
}

test "a needle alongside pushes the other way, and a copycat alongside pulls the same way" {
  expect is_about(Field.at(pin, east, [north], Forces { conformity: 0.0 }).neighbors, 0.0, 0.3)
  expect is_about(Field.at(pin, east, [north], Forces { conformity: 1.0 }).neighbors, 0.0, -0.6)
}

test "the iron holds a bird either way along its grain" {
  forces = Forces { stubbornness: 1.0 }
  expect is_about(Field.at(pin, north, [east], forces).iron, 0.0, -1.6)
  expect is_about(Field.at(pin, south, [east], forces).iron, 0.0, 1.6)
  expect is_about(Field.at(pin, east, [east], forces).iron, 0.0, 0.0)
}

test "the combined field is the sum of all four" {
  forces = Forces { planet: 0.25, magnet: Magnet { kind: :shoo, strength: 1.0 }, stubbornness: 1.0 }

  // The magnet is one height away, which gives 11 / 2√2 to the east.
  expect is_about(Field.at(pin, north, [east], forces).combined(), 3.889 + 0.6, -0.25 - 1.6)
}
