import random
import ./field { Forces }
import ./magnet { Magnet }
import ./pattern { Pattern, random_place }
import ./tabletop { Tabletop }

// On squares, this is almost on a pin.
const eye = Vector { x: 61.0, y: -23.0 }

// Each bird's heading is `winding` times its direction from the eye, and then `degrees` more.
fn whirlpools_in(pattern: Pattern, winding: F64, degrees: F64) -> List<Whirlpool> {
  layout = Layout(pattern, 1)
  birds = layout.pins.map(pin => Bird {
    heading: winding * (pin.place - eye).angle() + degrees.to_radians(),
  })

  rings(layout).filter_map(ring => ring.whirlpool(layout, birds))
}

test "a lattice's rings are its squares, hexagons or triangles" {
  (pattern, size) = each((Pattern.squares, 4), (Pattern.honeycomb, 6), (Pattern.triangles, 3))
  inner = rings(Layout(pattern, 1)).filter(ring => ring.middle.length() < 300.0)
  expect inner.size > 80 and inner.all(ring => ring.pins.size == size)
}

test "birds that circle a point make one whirlpool there, which turns their way" {
  degrees = each(90.0, -90.0)
  [whirlpool] = whirlpools_in(each(Pattern.all), 1.0, degrees) else panic("there wasn't just one")
  expect whirlpool.middle.distance_to(eye) < 36.0
  expect whirlpool.is_clockwise == (degrees > 0.0)
}

test "a flock, a starburst and a saddle aren't whirlpools" {
  (winding, degrees) = each((0.0, 90.0), (1.0, 0.0), (-1.0, 90.0))
  expect whirlpools_in(each(Pattern.all), winding, degrees).is_empty()
}

test "the border between two opposed flocks isn't a whirlpool" {
  layout = Layout(:squares, 1)
  birds = layout.pins.map(pin => Bird {
    heading: (if pin.place.y < 0.0 { 0.0 } else { pi }) + 0.05 * (pin.place.x * pin.place.y).sin(),
  })

  expect rings(layout).all(ring => ring.whirlpool(layout, birds) is none)
}

test "the whirl that's pressed right on a bird makes a whirlpool" {
  var top = Tabletop(Layout(:scatter, 1), 1)
  place = top.layout.pins[1].place
  for _ in 0..720 {
    top.step(Forces { magnet: Magnet { kind: :whirl, place, strength: 1.0 } })
  }

  found = rings(top.layout).filter_map(ring => ring.whirlpool(top.layout, top.birds))
  expect found.count(whirlpool => whirlpool.middle.distance_to(place) < 40.0) == 1
}

test "birds that circle any bird make one whirlpool there, whichever way that one faces" {
  set_time_limit(2m)
  layout = Layout(each(Pattern.all), 1)
  degrees = each(90.0, -90.0)
  all = rings(layout)
  for own, middle in layout.pins {
    if middle.place.length() > 320.0 { continue }
    near = all.filter(ring => ring.middle.distance_to(middle.place) < 100.0)
    var birds = layout.pins.map(pin => Bird {
      heading: (pin.place - middle.place).angle() + degrees.to_radians(),
    })

    for heading in 7..360 by 15 {
      birds[own].heading = F64(heading).to_radians()
      found = near.filter_map(ring => ring.whirlpool(layout, birds))
      expect found.map(whirlpool => whirlpool.is_clockwise) == [degrees > 0.0]
    }
  }
}

test "no straight border between opposed flocks makes a whirlpool" (seed: u32, pattern: Pattern) {
  set_time_limit(2m)
  var rng = random.new(seed)
  layout = Layout(pattern, seed)
  all = rings(layout)
  for _ in 0..10 {
    (through, way) = (random_place(edit rng), tau * rng.float())
    birds = layout.pins.map(pin => {
      is_left = Vector.toward(way).cross(pin.place - through) < 0.0
      Bird { heading: way + (if is_left { pi } else { 0.0 }) + 0.2 * (rng.float() - 0.5) }
    })

    expect all.all(ring => ring.whirlpool(layout, birds) is none)
  }
}
