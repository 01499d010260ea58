// The birds on their pins, and how they move together.
import math { tau }
import random
import ./bearing { Bearing, from_radians }
import ./bird { Bird }
import ./field { Field, Forces }
import ./layout { Layout }

// Bird number n stands on pin number n. Other files can't write either field, and only `step`
// changes one.
pub type Tabletop { pub readonly layout: Layout, pub readonly birds: List<Bird> }
  claim @birds.size == @layout.pins.size

// The birds start out facing every which way.
pub fn Tabletop.new(take layout: Layout, seed: Int) -> Tabletop {
  claim identical(result.layout, layout)

  var rng = random.new(seed)
  birds = List.filled_by(layout.pins.size, _ => Bird { heading: tau * rng.float() })
  Tabletop { layout, birds }
}

pub fn Tabletop.field_at(self, pin: Int, forces: Forces) -> Field {
  Field.at(@layout.pins[pin], @birds[pin], @birds, forces)
}

pub fn Tabletop.step(edit self, forces: Forces) {
  // No bird leaves its pin, and no pin moves.
  claim identical(@layout, old @layout) and @birds.size == old @birds.size

  // Each bird turns by the combined field at its own pin, as that was before any of them moved.
  claim every pin, bird in old @birds {
    identical(@birds[pin], bird.turned_by((old self).field_at(pin, forces).combined()))
  }

  @birds =
    List.filled_by(@birds.size, pin => @birds[pin].turned_by(@field_at(pin, forces).combined()))
}

pub fn Tabletop.bearings(self) -> List<Bearing> { @birds.map(bird => from_radians(bird.heading)) }

// This is 1 if every bird faces north, -1 if they all face south, and 0 if they cancel out.
pub fn Tabletop.northward(self) -> F64 { @birds.sum(bird => bird.heading.cos()) / F64(@birds.size) }

pub fn Tabletop.fastest_spin(self) -> F64 { @birds.map(bird => bird.spin.abs()).max() else 0.0 }

pub fn Tabletop.flapping_count(self) -> Size { @birds.count(bird => bird.is_flapping()) }
