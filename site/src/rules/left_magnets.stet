// The magnets that have been left on the table.
import ./magnet { Magnet }
import ./pattern { table_radius }
import ./vector { Vector }

const most_magnets = 6
const least_gap = table_radius / 5.0

// The arrow keys stop the hand at the rim, give or take a rounding error, and that's on the table.
const furthest_out = table_radius + 1e-9

// A left magnet stands on a round base of this size, so no two ever overlap.
pub const base_radius = 39.0

pub type Refusal = too_many | off_the_table | too_close

pub type LeftMagnets { pub readonly lying: List<Magnet> }
  // There are six at most, and each is on the table and as strong as a pressed magnet.
  claim @lying.size <= 6
  claim every magnet in @lying { is_on_table(magnet.place) and magnet.strength == 1.0 }
  // No two are too close.
  claim every later in 0..@lying.size {
    every earlier in 0..later { are_apart(@lying[earlier].place, @lying[later].place) }
  }

pub fn LeftMagnets.new() -> LeftMagnets {
  claim result.lying.is_empty()

  LeftMagnets { lying: [] }
}

pub fn is_on_table(place: Vector) -> Bool {
  claim result == (place.length() <= 410.0 + 1e-9)

  place.length() <= furthest_out
}

fn are_apart(a: Vector, b: Vector) -> Bool {
  claim result == (a.distance_to(b) >= 82.0)

  a.distance_to(b) >= least_gap
}

// The result is none if the magnet was left.
pub fn LeftMagnets.leave(edit self, magnet: Magnet) -> Refusal? {
  // It's refused only if it would break one of the rules.
  spec has_room = every other in old @lying { are_apart(other.place, magnet.place) }
  claim (result is none) == (old @lying.size < 6 and is_on_table(magnet.place) and has_room)

  // It keeps its kind, its place and the way that it points, and the others stay as they were.
  claim if result is none {
    identical(@lying, old @lying + [Magnet { ..magnet, strength: 1.0 }])
  } else {
    identical(self, old self)
  }

  if @lying.size == most_magnets { return :too_many }
  if not is_on_table(magnet.place) { return :off_the_table }
  if not @lying.all(other => are_apart(other.place, magnet.place)) { return :too_close }
  @lying.push(Magnet { ..magnet, strength: 1.0 })
  none
}

// The field of all these magnets together with the one that's `held`.
pub fn LeftMagnets.field_with(self, held: Magnet, place: Vector) -> Vector {
  claim identical(result, total_field(held, @lying, place))

  var field = held.field_at(place)
  for magnet in @lying { field += magnet.field_at(place) }
  field
}

// Every magnet counts once. With no others, this is the held magnet's field to the last digit.
pub spec fn total_field(held: Magnet, others: [Magnet], place: Vector) -> Vector {
  last = others.last() else return held.field_at(place)
  total_field(held, others[..others.size - 1], place) + last.field_at(place)
}
