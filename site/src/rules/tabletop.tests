import math { pi }
import ./bird { step_seconds }
import ./layout { Pin }
import ./magnet { Kind, Magnet }
import ./pattern { Pattern, random_place }
import ./storm { Storm }
import ./vector { Vector }

fn Tabletop.run(edit self, forces: Forces, seconds: F64) {
  for _ in 0..(seconds / step_seconds).to_int_clamped() { @step(forces) }
}

fn Tabletop.fastest_spin(self) -> F64 { @birds.map(bird => bird.spin.abs()).max() else 0.0 }

fn settled(pattern: Pattern, forces: Forces) -> Tabletop {
  var top = Tabletop(Layout(pattern, 1), 1)
  top.run(forces, 12.0)
  top
}

test "left alone, the birds come to rest along the fields at their pins" {
  forces = Forces { conformity: each(0.0, 0.7) }
  top = settled(each(Pattern.all), forces)
  expect top.fastest_spin() < 0.1
  for pin, bird in top.birds {
    field = top.field_at(pin, forces).combined()
    expect bird.facing().dot(field) > 0.99 * field.length()
  }
}

test "the planet at its strongest turns the table its way" {
  planet = each(1.0, -1.0)
  expect settled(each(Pattern.all), Forces { planet }).northward() * planet > 0.8
}

test "a bird that's knocked sends a ripple outward, which takes time to arrive" {
  forces = Forces { planet: 0.2, conformity: 1.0, stubbornness: 0.0 }
  var top = settled(:squares, forces)
  far = top.layout.nearest_pin(Vector { x: 220.0, y: 20.0 })
  top.birds[top.layout.nearest_pin(Vector { x: 20.0, y: 20.0 })].spin = 20.0

  var spins = List<F64>()
  for _ in 0..150 {
    top.step(forces)
    spins.push(top.birds[far].spin.abs())
  }

  expect spins[..24].all(spin => spin < 0.01)
  expect spins.any(spin => spin > 0.2)
}

test "the strongest forces and a storm can't make the birds spin out of control" {
  var top = Tabletop(Layout(each(Pattern.all), 2), 2)
  magnet = Magnet {
    kind: each(Kind.lure, Kind.comb),
    place: top.layout.pins[99].place,
    strength: 1.0,
  }

  top.run(Forces { magnet, storm: Storm(3.0) }, 0.1)
  expect top.fastest_spin() > 20.0
  top.run(Forces { planet: 1.0, magnet, conformity: 1.0, stubbornness: 1.0 }, 8.0)
  expect top.fastest_spin() < 1.0
}

test "northward is the average of how far north each bird faces" {
  layout = Layout { pins: Layout(:squares, 1).pins[..4] }
  birds = [0.0, 0.0, pi / 2.0, pi].map(heading => Bird { heading })
  expect Tabletop { layout, birds, origin: proof_only(:laid(1)) }.northward().is_near(0.25, 1e-9)
}

// The sideways pull on a bird, worked out from angles alone, where the code adds up vectors.
fn plain_pull(pin: Pin, heading: F64, top: Tabletop, forces: Forces, magnets: [Magnet]) -> F64 {
  var pull = 1e-5 * forces.planet.abs() * heading.cos() - forces.planet * heading.sin()
  for outside in magnets.map(it => it.field_at(pin.place)) + [forces.storm.field_at(pin.place)] {
    pull += outside.length() * (outside.angle() - heading).sin()
  }

  for link in pin.links {
    line = (top.layout.pins[link.neighbor].place - pin.place).angle()
    (own, other) = (heading - line, top.birds[link.neighbor].heading - line)
    sideways = -0.5 * (1.0 - forces.conformity) + forces.conformity
    pull += 0.3 * link.weight * (sideways * other.sin() * own.cos() - other.cos() * own.sin())
  }

  off_grain = heading - pin.grain.axis.angle()
  pull - 1.6 * forces.stubbornness * pin.grain.strength * (2.0 * off_grain).sin()
}

test "every bird turns as a plain model says" (seed: u32, pattern: Pattern, kind: Kind) {
  var rng = random.new(seed)
  var forces = Forces {
    planet: 2.0 * rng.float() - 1.0,
    storm: if rng.below(2) == 0 { Storm.calm() } else { Storm(rng.float()) },
    magnet: Magnet { kind, place: random_place(edit rng), strength: rng.float() },
    conformity: rng.float(),
    stubbornness: rng.float(),
  }

  // A left magnet pulls as the same one pressed there would.
  var magnets: List<Magnet> = [forces.magnet]
  for _ in 0..rng.below(9) {
    along = Vector.toward(tau * rng.float())
    magnet = Magnet { kind: Kind.all[rng.below(4)], place: random_place(edit rng), along }
    if forces.left.leave(magnet) is none { magnets.push(Magnet { ..magnet, strength: 1.0 }) }
  }

  var top = Tabletop(Layout(pattern, seed), seed)
  for _ in 0..3 {
    before = copy top
    top.step(forces)
    for i, was in before.birds {
      pull = plain_pull(before.layout.pins[i], was.heading, before, forces, magnets)
      spin = 0.968 * was.spin + pull * 320.0 / 120.0
      expect top.birds[i].spin.is_near(spin, 1e-9)
      expect top.birds[i].facing().distance_to(Vector.toward(was.heading + spin / 120.0)) < 1e-9
      expect 0.0 <= top.birds[i].heading < tau
    }
  }
}
