import ./pattern { table_radius }

fn area(cell: Cell) -> F64 { cell.sides.sum(side => side.from.cross(side.to)) / 2.0 }

// These are the seeds that "New table" draws from.
type Seed = Int where 0 <= it < 1_000_000_000

fn check_cells(layout: Layout) {
  covered = layout.pins.sum(pin => area(pin.cell)) / (pi * table_radius * table_radius)
  expect 0.998 < covered < 1.0

  for pin in layout.pins {
    for side in pin.cell.sides {
      nearest = layout.pins[layout.nearest_pin(side.from)]
      expect pin.place.distance_to(side.from) < nearest.place.distance_to(side.from) + 0.001
    }
  }
}

fn check_mutual(layout: Layout) {
  for own, pin in layout.pins {
    for link in pin.links {
      back = layout.pins[link.neighbor].links.filter(other => other.neighbor == own)
      expect back.size == 1
      expect back[0].weight.is_near(link.weight, 1e-6)
      expect back[0].toward.distance_to(-link.toward) < 1e-9
    }
  }
}

// A plain model, which builds no cells. It measures the part of the line midway between two pins
// that's within `radius` of the middle, and is no nearer to any third pin.
fn shared_length(a: Int, b: Int, places: [Vector], radius: F64) -> F64 {
  middle = (places[a] + places[b]) / 2.0
  along = Vector.toward((places[b] - places[a]).angle() + pi / 2.0)
  half_chord = (radius * radius - middle.cross(along).pow(2.0)).sqrt()
  var from = -middle.dot(along) - half_chord, to = -middle.dot(along) + half_chord
  for third, place in places {
    if third == a or third == b { continue }
    away = place - places[a]
    room = ((place + places[a]) / 2.0 - middle).dot(away)
    slope = along.dot(away)
    if slope.abs() < 1e-9 and room < 0.0 { return 0.0 }
    if slope >= 1e-9 { to = min(to, room / slope) }
    if slope <= -1e-9 { from = max(from, room / slope) }
    if to <= from { return 0.0 }
  }

  to - from
}

// The code takes the rim for a polygon, which is up to 0.6 inside the circle.
fn check_against_model(layout: Layout) {
  places = layout.pins.map(pin => pin.place)
  neighbors = layout.neighbors()
  for a, pin in layout.pins {
    for b in 0..a {
      link = pin.links.first_where(link => link.neighbor == b)
      length = (link?.weight else 0.0) * places[a].distance_to(places[b])
      expect length > shared_length(a, b, places, table_radius - 0.6) - 1e-4
      expect link is none or length < shared_length(a, b, places, table_radius) + 1e-4
      expect neighbors[a].has(b) == (link is not none)
    }
  }
}

test "the cells cover the table, and each corner is nearest to its own pin" {
  check_cells(Layout(each(Pattern.all), each(1, 2)))
}

test "neighbors are mutual, and weigh the same to each other" {
  check_mutual(Layout(each(Pattern.all), each(1, 2)))
}

test "two birds are neighbors just where a plain model says that their cells share a side" {
  check_against_model(Layout(each(Pattern.all), 1))
}

test "a scatter from any seed has the right cells and neighbors" (seed: Seed) {
  set_time_limit(2m)
  layout = Layout(:scatter, seed)
  check_cells(layout)
  check_mutual(layout)
  check_against_model(layout)
}

// In each of these, two cells share a side so short that only one of them keeps it.
test "neighbors are mutual where four cells all but meet at a point" {
  layout = Layout(:scatter, each(47970, 62496, 76499))
  check_mutual(layout)
  check_against_model(layout)
}

test "in any other pattern, the seed has no say in the pins or their neighbors" (seed: Seed) {
  set_time_limit(2m)
  for pattern in Pattern.all.filter(pattern => pattern != :scatter) {
    first = Layout(pattern, 1).pins.map(pin => (pin.place, pin.cell, pin.links))
    expect Layout(pattern, seed).pins.map(pin => (pin.place, pin.cell, pin.links)) == first
  }
}

test "a bird in the middle of a lattice has the lattice's number of neighbors" {
  (pattern, expected) = each((Pattern.squares, 4), (Pattern.honeycomb, 3), (Pattern.triangles, 6))
  for pin in Layout(pattern, 1).pins.filter(pin => pin.place.length() < 300.0) {
    expect pin.links.size == expected
  }
}

test "a new pattern keeps the same iron under it" {
  squares = Layout(:squares, 7)
  scatter = Layout(:scatter, 7)
  alike = squares.pins.count(pin => pin.grain == scatter.pins[scatter.nearest_pin(pin.place)].grain)
  expect alike > 240
}
