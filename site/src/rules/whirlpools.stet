// Finds the places where birds chase each other round in a circle.
import math { pi, tau }
import ./bird { Bird }
import ./layout { Layout }
import ./vector { Vector }

// Two birds that are further apart than this are opposed.
const sharp_turn = 0.85 * pi

// This is 1 for birds that face exactly along their ring, and 0 for birds that face in or out.
const least_circling = 0.5

// The pins round one gap in the pattern, such as a hexagon of a honeycomb. They go clockwise.
pub data Ring { middle: Vector, pins: List<Int> }

pub data Whirlpool { middle: Vector, is_clockwise: Bool }

// There's a ring round each corner where three or more cells meet.
pub fn rings(layout: Layout) -> List<Ring> {
  places = layout.pins.map(pin => pin.place)
  var groups = Set<List<Int>>()
  for pin in layout.pins {
    for side in pin.cell.sides {
      if side.neighbor is none { continue }
      group = pins_at(side.from, side.from.distance_to(pin.place), places)
      if group.size >= 3 { groups.add(group) }
    }
  }

  var found = List<Ring>()
  for group in groups {
    middle = Vector.average(group.map(pin => places[pin]))
    found.push(Ring { middle, pins: group.sorted_by(pin => (places[pin] - middle).angle()) })
  }

  found
}

fn pins_at(corner: Vector, distance: F64, places: [Vector]) -> List<Int> {
  var pins = List<Int>()
  for pin, place in places {
    if place.distance_to(corner).is_near(distance, 0.001) { pins.push(pin) }
  }

  pins
}

pub fn Ring.whirlpool(self, layout: Layout, birds: [Bird]) -> Whirlpool? {
  if not @holds_eye(layout, birds) { return none }

  // Tumbling birds form a circle now and then by chance.
  if @pins.any(pin => birds[pin].is_flapping()) { return none }

  circling = @pins.sum(pin => {
    outward = layout.pins[pin].place - @middle
    outward.cross(birds[pin].facing()) / outward.length()
  })

  if circling.abs() < least_circling * F64(@pins.size) { return none }
  Whirlpool { middle: @middle, is_clockwise: circling > 0.0 }
}

// A bird that's right in a whirlpool's eye can make one sharp turn or two. A border between opposed
// flocks makes two as well, but then no bird has its neighbors winding round it.
fn Ring.holds_eye(self, layout: Layout, birds: [Bird]) -> Bool {
  winding = Winding.round(@pins, birds)
  if not winding.is_whole { return false }
  winding.sharp_turns < 2 or @pins.any(pin => {
    wider = Winding.round(layout.pins[pin].links.map(link => link.neighbor), birds)
    wider.is_whole and wider.sharp_turns == 0
  })
}

// `is_whole` says whether the headings go once round the compass.
data Winding { is_whole: Bool, sharp_turns: Int }

// How the headings change as one walks once round these pins, which go clockwise.
fn Winding.round(pins: [Int], birds: [Bird]) -> Winding {
  var total = 0.0, sharp_turns = 0
  for i, pin in pins {
    next = pins[(i + 1) % pins.size]
    turn = (birds[next].heading - birds[pin].heading + pi).floor_mod(tau) - pi
    if turn.abs() > sharp_turn { sharp_turns += 1 }
    total += turn
  }

  Winding { is_whole: total > pi, sharp_turns }
}
