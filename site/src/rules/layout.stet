// Everything about a table that stays still: its pins, who neighbors whom, and the iron in its top.
import math { pi }
import random { Rng }
import ./cell { Cell }
import ./pattern { Pattern, random_place }
import ./vector { Vector }

const patch_count = 12
const weakest_grain = 0.1

// A grain that ran east and west would let its birds swing smoothly from north to south. Within
// this angle of north, they hold out and then snap.
const widest_slant = 0.36 * pi

// `toward` has length 1. A neighbor weighs more if it's nearer, and if it shares a longer side.
// With that weight a ripple travels at the same speed in every pattern.
pub data Link { neighbor: Int, toward: Vector, weight: F64 }

// The tabletop is inlaid with patches of iron, and each has a grain. `axis` has length 1, and
// `strength` is at most 1.
pub data Grain { axis: Vector, strength: F64 }

pub data Pin { place: Vector, cell: Cell, links: List<Link>, grain: Grain }
pub data Layout { pins: List<Pin> }

data Patch { middle: Vector, grain: Grain }

pub fn Layout.new(pattern: Pattern, seed: Int) -> Layout {
  // Whatever the seed, a bird's neighbors are other birds, and each has it as a neighbor too.
  claim every own, pin in result.pins {
    every link in pin.links {
      0 <= link.neighbor < result.pins.size
        and link.neighbor != own
        and is_linked(result.pins[link.neighbor], own)
    }
  }

  // Two birds whose cells each have a side on the other are always neighbors.
  claim every own, pin in result.pins {
    every other, rival in result.pins {
      if pin.cell.borders(other) and rival.cell.borders(own) { is_linked(pin, other) }
    }
  }

  var rng = random.new(seed)
  patches = inlay(edit rng)
  places = pattern.pins(edit rng)
  cells = List.filled_by(places.size, own => Cell.around(own, places))
  Layout { pins: List.filled_by(places.size, own => pin_at(own, places, cells, patches)) }
}

spec fn is_linked(pin: Pin, other: Int) -> Bool {
  any link in pin.links { link.neighbor == other }
}

// For each pin, the numbers of its neighbors.
pub fn Layout.neighbors(self) -> List<List<Int>> {
  claim result.size == @pins.size
  claim every own, pin in @pins {
    every other: Int { result[own].has(other) == is_linked(pin, other) }
  }

  @pins.map(pin => pin.links.map(link => link.neighbor))
}

pub fn Layout.nearest_pin(self, place: Vector) -> Int {
  var nearest = 0
  for i, pin in @pins {
    if pin.place.distance_to(place) < @pins[nearest].place.distance_to(place) { nearest = i }
  }

  nearest
}

// The strengths are spread evenly, so that the patches give way one after another.
fn inlay(edit rng: Rng) -> List<Patch> {
  var patches = List<Patch>()
  for i in 0..patch_count {
    axis = Vector.toward(widest_slant * (2.0 * rng.float() - 1.0))
    strength = weakest_grain + (1.0 - weakest_grain) * F64(i + 1) / F64(patch_count)
    patches.push(Patch { middle: random_place(edit rng), grain: Grain { axis, strength } })
  }

  patches
}

fn pin_at(own: Int, places: [Vector], cells: [Cell], patches: [Patch]) -> Pin {
  place = places[own]
  cell = cells[own]
  links = cell.sides.filter_map(side => {
    neighbor = try side.neighbor

    // Where four cells all but meet at a point, one may keep a sliver that the other has dropped.
    if not cells[neighbor].borders(own) { return none }
    offset = places[neighbor] - place
    Link { neighbor, toward: offset / offset.length(), weight: side.length() / offset.length() }
  })

  patch =
    patches.min_by(patch => patch.middle.distance_to(place)) else panic("there are no patches")
  Pin { place, cell, links, grain: patch.grain }
}
