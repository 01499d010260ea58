// The birds on their pins, and how they move together.
import math { tau }
import random
import ./bearing { Bearing, from_radians }
import ./bird { Bird }
import ./field { Field, Forces, is_field_at }
import ./layout { Layout }

// Bird number n stands on pin number n.
pub type Tabletop {
  pub readonly layout: Layout,
  pub readonly birds: List<Bird>,
  origin: ProofOnly<Origin>,
}
  claim @birds.size == @layout.pins.size
  // No function can set a bird as it likes, even one that's added to this file later. Every table
  // is either new, or just as a step leaves it.
  claim comes_from(@origin, @layout, @birds)
  // The only way that a method can change a table is by one step, on the same pins.
  claim every method {
    identical(@layout, old @layout)
      and @origin is :stepped(before, _)
      and identical(before, old @birds)
  }

// Only the proof keeps this.
type Origin = laid(seed: Int) | stepped(before: List<Bird>, forces: Forces)

spec fn comes_from(origin: Origin, layout: Layout, birds: [Bird]) -> Bool {
  match origin {
    :laid(seed) => identical(birds, new_birds(layout.pins.size, seed)[..])
    :stepped(before, forces) => before.size == birds.size == layout.pins.size
      and every pin, bird in before {
        identical(
          birds[pin],
          bird.turned_by(Field.at(layout.pins[pin], bird, before, forces).combined()),
        )
      }
  }
}

pub fn Tabletop.new(take layout: Layout, seed: Int) -> Tabletop {
  claim identical(result.layout, layout)

  birds = new_birds(layout.pins.size, seed)
  Tabletop { layout, birds, origin: proof_only(:laid(seed)) }
}

// The birds start out facing every which way.
fn new_birds(count: Size, seed: Int) -> List<Bird> {
  var rng = random.new(seed)
  List.filled_by(count, _ => Bird { heading: tau * rng.float() })
}

pub fn Tabletop.field_at(self, pin: Int, forces: Forces) -> Field {
  // Every part is taken at this pin: at its place, from its neighbors, and from its own iron as its
  // own bird magnetizes it.
  claim is_field_at(result, @layout.pins[pin], @birds[pin], @birds, forces)

  Field.at(@layout.pins[pin], @birds[pin], @birds, forces)
}

pub fn Tabletop.step(edit self, forces: Forces) {
  // No bird leaves its pin, and no pin moves.
  claim identical(@layout, old @layout) and @birds.size == old @birds.size

  // Each bird turns by the combined field at its own pin, as that was before any of them moved.
  claim every pin, bird in old @birds {
    identical(@birds[pin], bird.turned_by((old self).field_at(pin, forces).combined()))
  }

  // No bird is ever set spinning away from the sum of the four fields at its pin.
  claim every pin, bird in old @birds { heeds(bird, @birds[pin], (old self).field_at(pin, forces)) }

  turned =
    List.filled_by(@birds.size, pin => @birds[pin].turned_by(@field_at(pin, forces).combined()))
  @origin = proof_only(:stepped(@birds, forces))
  @birds = turned
}

// A bird that's pulled to one side, and wasn't turning to the other, is now turning to that side.
spec fn heeds(before: Bird, after: Bird, field: Field) -> Bool {
  north = field.planet.x + field.magnet.x + field.neighbors.x + field.iron.x
  east = field.planet.y + field.magnet.y + field.neighbors.y + field.iron.y
  to_right = east * before.heading.cos() - north * before.heading.sin()
  (if 1e-9 <= to_right <= 1e4 and 0.0 <= before.spin <= 1e4 { after.spin > 0.0 })
    and (if -1e4 <= to_right <= -1e-9 and -1e4 <= before.spin <= 0.0 { after.spin < 0.0 })
}

pub fn Tabletop.bearings(self) -> List<Bearing> {
  claim result.size == @birds.size
  claim every i, bird in @birds { result[i] == from_radians(bird.heading) }

  @birds.map(bird => from_radians(bird.heading))
}

// This is 1 if every bird faces north, -1 if they all face south, and 0 if they cancel out.
pub fn Tabletop.northward(self) -> F64 { @birds.sum(bird => bird.heading.cos()) / F64(@birds.size) }

pub fn Tabletop.flapping_count(self) -> Size { @birds.count(bird => bird.is_flapping()) }
