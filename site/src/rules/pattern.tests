import random

fn pins_of(pattern: Pattern, seed: Int) -> List<Vector> {
  var rng = random.new(seed)
  pattern.pins(edit rng)
}

fn check_spacing(pins: [Vector]) {
  expect 250 <= pins.size <= 330
  for i, pin in pins {
    expect pin.length() < table_radius - 15.0
    expect pins[..i].all(other => other.distance_to(pin) > 30.0)
  }
}

test "every pattern has hundreds of pins, on the table and clear of each other" {
  check_spacing(pins_of(each(Pattern.all), each(1, 2)))
}

test "so has a scatter from any seed" (seed: u32) { check_spacing(pins_of(:scatter, seed)) }

test "a pin in the middle of a lattice has the right number of nearest pins" {
  (pattern, expected) = each((Pattern.squares, 4), (Pattern.honeycomb, 3), (Pattern.triangles, 6))
  pins = pins_of(pattern, 1)
  for pin in pins.filter(pin => pin.length() < 300.0) {
    expect pins.count(other => 0.0 < other.distance_to(pin) < 45.0) == expected
  }
}

test "a scatter depends on its seed" {
  expect pins_of(:scatter, 1) == pins_of(:scatter, 1)
  expect pins_of(:scatter, 1) != pins_of(:scatter, 2)
}
