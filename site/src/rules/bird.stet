// A bird is a compass needle. It has no position of its own, so all that it can do is turn.
import math { tau }
import ./vector { Vector }

// Time moves in steps of this many seconds, whatever the screen's frame rate.
pub const step_seconds = 1.0 / 120.0

// The spin that a sideways field of strength 1 adds in one step.
const responsiveness = 320.0 * step_seconds

// The share of its spin that a bird keeps from one step to the next. The pin rubs off the rest.
const spin_kept = 0.968

// A bird that turns faster than this is flipping, and not just shivering.
const flapping_spin = 4.0

// `heading` is in radians clockwise from north, and `spin` in radians a second.
pub data Bird { heading: F64, spin: F64 = 0.0 }

pub fn Bird.facing(self) -> Vector { Vector.toward(@heading) }
pub fn Bird.is_flapping(self) -> Bool { @spin.abs() > flapping_spin }

// The bird after one more step in this field.
pub fn Bird.turned_by(self, field: Vector) -> Bird {
  // Its spin answers to the part of the field that points to its right, and to no other part.
  spec pull = field.y * @heading.cos() - field.x * @heading.sin()
  claim identical(result.spin, spin_after(@spin, pull))

  // It turns at its new spin for a 120th of a second.
  claim identical(result.heading, (@heading + result.spin * (1.0 / 120.0)).floor_mod(tau))

  spin = spin_after(@spin, @facing().cross(field))
  Bird { heading: (@heading + spin * step_seconds).floor_mod(tau), spin }
}

// `pull` is the part of the field that points to the bird's right.
fn spin_after(spin: F64, pull: F64) -> F64 {
  // A bird spins toward the side that the field is on, unless it was already turning the other way.
  claim if 0.0 <= spin <= 1e9 and 1e-9 <= pull <= 1e9 { result > 0.0 }
  claim if -1e9 <= spin <= 0.0 and -1e9 <= pull <= -1e-9 { result < 0.0 }
  claim if spin == 0.0 and pull == 0.0 { result == 0.0 }

  // A bird that's moving keeps 96.8% of its spin, and a pull of 1 adds 320 radians a second to that
  // each second.
  spec is_in_range = spin.abs() <= 1e4 and pull.abs() <= 1e4
  claim if is_in_range {
    (result - (0.968 * spin + 320.0 * pull / 120.0)).abs() <= 1e-9
  }

  // Without a pull to the side that it's turning to, it always slows down.
  claim if is_in_range and spin >= 1e-9 and pull <= 0.0 { result < spin }
  claim if is_in_range and spin <= -1e-9 and pull >= 0.0 { result > spin }

  // Only a pull to the other side can stop it, or turn it back.
  claim if is_in_range and spin >= 1e-9 and pull >= 0.0 { result > 0.0 }
  claim if is_in_range and spin <= -1e-9 and pull <= 0.0 { result < 0.0 }

  // No pull of up to 100 times the planet's strength makes it spin out of control.
  claim if spin.abs() <= 1e4 and pull.abs() <= 100.0 { result.abs() <= 1e4 }

  spin * spin_kept + pull * responsiveness
}

test "a bird overshoots the field, and then settles along it" {
  var bird = Bird { heading: each(0.1, 3.0, 5.0) }
  east = Vector { y: 1.0 }
  var reversals = 0
  for _ in 0..1200 {
    next = bird.turned_by(east)
    if next.spin * bird.spin < 0.0 { reversals += 1 }
    bird = next
  }

  expect reversals > 3
  expect bird.heading.to_degrees().is_near(90.0, 0.1)
}
