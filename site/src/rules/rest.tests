import random
import ./bird { Bird }
import ./experiment { Experiment }
import ./layout { Layout }
import ./left_magnets { LeftMagnets }
import ./magnet { Kind, Magnet }
import ./pattern { Pattern, random_place }

// Runs frames of two steps, as on a common screen, and gives the seconds until the loop would stop.
fn run_until_asleep(edit top: Tabletop, forces: Forces) -> F64 {
  var rest = Rest()
  for frame in 1..=60 * 600 {
    for _ in 0..2 {
      top.step(forces)
      rest.watch(top)
    }

    rest.judge(top, forces)
    if rest.is_asleep { return F64(frame) / 60.0 }
  }

  panic("the loop was still running after ten minutes")
}

// Carries on for a minute after the loop would have stopped.
fn check_stays_still(edit top: Tabletop, forces: Forces) {
  _ = run_until_asleep(edit top, forces)
  asleep = top.birds.map(Bird.facing)
  for _ in 0..60 {
    for _ in 0..120 { top.step(forces) }
    for pin, bird in top.birds {
      expect bird.facing().distance_to(asleep[pin]).to_degrees() < 0.25
    }
  }
}

// A run takes a second or more, so this draws from a few seeds in place of having parameters.
test "the loop stops only on birds that would have stayed still, whatever the forces" {
  set_time_limit(5m)
  seed = each(0..30)
  var rng = random.new(seed)
  var top = Tabletop(Layout(Pattern.all[seed % 5], seed), seed)

  // Birds creep most where there's little iron, and teeter when the planet turns against them.
  var forces = Forces {
    planet: rng.float(),
    conformity: rng.float(),
    stubbornness: [0.0, 0.1, 1.0][seed % 3] * rng.float(),
  }

  check_stays_still(edit top, forces)
  forces.planet = -0.1 * rng.float()
  if rng.below(3) == 0 {
    kind = Kind.all[rng.below(4)]
    forces.magnet = Magnet { kind, place: random_place(edit rng), strength: 0.1 }
  }

  check_stays_still(edit top, forces)
}

test "birds come to rest among left magnets and stay still, and again once those are cleared" {
  set_time_limit(5m)
  seed = each(0..18)
  var rng = random.new(seed)
  var top = Tabletop(Layout(Pattern.all[seed % 5], seed), seed)
  var forces = Forces {
    planet: 0.2 * rng.float(),
    conformity: rng.float(),
    stubbornness: [0.0, 0.1, 1.0][seed % 3] * rng.float(),
  }

  while forces.left.lying.size <= seed / 3 {
    _ = forces.left.leave(Magnet { kind: Kind.all[rng.below(4)], place: random_place(edit rng) })
  }

  check_stays_still(edit top, forces)
  forces.left = LeftMagnets()
  check_stays_still(edit top, forces)
}

// Each of these is slow for two seconds, and then some bird turns by 50 degrees or more.
test "the loop doesn't stop on birds that are creeping" {
  set_time_limit(5m)
  (pattern, seed, conformity, stubbornness) = each(
    (Pattern.honeycomb, 1, 0.31, 0.0),
    (Pattern.sunflower, 1, 0.94, 0.0),
    (Pattern.triangles, 1032, 0.88, 0.02),
  )

  var top = Tabletop(Layout(pattern, seed), seed)
  check_stays_still(edit top, Forces { conformity, stubbornness })
}

test "the loop stops within twenty seconds on the usual birds, and on copycats with no field at all" {
  forces = each(Forces {}, Forces { conformity: 1.0, stubbornness: 0.0 })
  var top = Tabletop(Layout(each(Pattern.all), 1), 1)
  expect run_until_asleep(edit top, forces) < 20.0
}

test "the loop stops within twenty seconds between two poles" {
  var top = Tabletop(Layout(:triangles, 1), 1)
  var forces = Forces { conformity: 1.0, stubbornness: 0.0 }
  Experiment.two_poles.lay_magnets(edit forces.left)
  expect run_until_asleep(edit top, forces) < 20.0
}

// Each way that a person can hold the birds: the planet at either end, or a magnet in the middle.
fn holds(temper: Forces) -> List<Forces> {
  [1.0, -1.0].map(planet => Forces { ..temper, planet })
    + Kind.all.map(kind => Forces { ..temper, magnet: Magnet { kind, strength: 1.0 } })
}

// Copycats with no iron can line up perfectly, and so they're the likeliest to be left teetering.
test "birds always find a new balance, however exactly they had settled in another field" {
  set_time_limit(5m)
  all = holds(Forces { conformity: 1.0, stubbornness: 0.0 })
  first = each(all)
  var settled = Tabletop(Layout(each(Pattern.all), 1), 1)
  for _ in 0..120 * 30 { settled.step(first) }

  for second in all.filter(forces => forces != first) {
    var top = copy settled
    expect run_until_asleep(edit top, second) < 60.0
  }
}
