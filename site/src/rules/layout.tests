import ./pattern { table_radius }

fn area(cell: Cell) -> F64 { cell.sides.sum(side => side.from.cross(side.to)) / 2.0 }

test "the cells cover the table, and each corner is nearest to its own pin" {
  layout = Layout(each(Pattern.all), each(1, 2))
  covered = layout.pins.sum(pin => area(pin.cell)) / (pi * table_radius * table_radius)
  expect 0.998 < covered < 1.0

  for pin in layout.pins {
    for side in pin.cell.sides {
      nearest = layout.pins[layout.nearest_pin(side.from)]
      expect pin.place.distance_to(side.from) < nearest.place.distance_to(side.from) + 0.001
    }
  }
}

test "neighbors are mutual, and weigh the same to each other" {
  layout = Layout(each(Pattern.all), each(1, 2))
  for own, pin in layout.pins {
    for link in pin.links {
      back = layout.pins[link.neighbor].links.filter(other => other.neighbor == own)
      expect back.size == 1
      expect back[0].weight.is_near(link.weight, 1e-6)
      expect back[0].toward.distance_to(-link.toward) < 1e-9
    }
  }
}

test "a bird in the middle of a lattice has the lattice's number of neighbors" {
  (pattern, expected) = each((Pattern.squares, 4), (Pattern.honeycomb, 3), (Pattern.triangles, 6))
  for pin in Layout(pattern, 1).pins.filter(pin => pin.place.length() < 300.0) {
    expect pin.links.size == expected
  }
}

test "a new pattern keeps the same iron under it" {
  squares = Layout(:squares, 7)
  scatter = Layout(:scatter, 7)
  alike = squares.pins.count(pin => pin.grain == scatter.pins[scatter.nearest_pin(pin.place)].grain)
  expect alike > 240
}
