import random

fn shift(from: Spot, to: Spot) -> F64 { F64(to.left - from.left).hypot(F64(to.top - from.top)) }

expect spread([]).is_empty()
expect [5, 24, 110].map(width_of) == [110, 190, 270]

test "a spot reaches the way that its text runs, and gives its anchor back" {
  (runs_right, left) = each((true, -403), (false, -563))
  spot = Spot(24, Vector { x: -38.76, y: 20.0 }, runs_right)
  expect spot == Spot { left, top: 130, width: 190 }
  expect spot.anchor(runs_right) == Vector { x: -38.8, y: 20.0 }
}

test "a number that would cover another moves just clear of it, by the shortest way" {
  first = Spot { left: 0, top: 0, width: 190 }
  (left, top, new_left, new_top) =
    each((25, -6, 25, -140), (180, 10, 190, 10), (-189, 0, -190, 0), (0, 140, 0, 140))

  expect spread([first, Spot { ..first, left, top }])
    == [first, Spot { ..first, left: new_left, top: new_top }]
}

// The chart keeps 16 numbers, of three digits at most. These are the corners that steps can reach.
test "a full chart's numbers all find room near one step, even in a corner" {
  (left, top, furthest) =
    each((-135, -70, 430.0), (-1215, -920, 770.0), (945, 780, 770.0), (945, -70, 570.0))
  wanted = Spot { left, top, width: width_of(300) }
  spots = spread(List.filled(16, wanted))
  expect spots.size == 16 and spots.all(spot => shift(wanted, spot) <= furthest)
}

// All of these spots are in whole units, so the nearest free one is too.
test "a search of the paper finds no free spot that's nearer" {
  var rng = random.new(each(0..20))
  wanted = List.filled_by(16, _ => Spot {
    left: 10 * (rng.below(60) - 125),
    top: 10 * (rng.below(60) - 92),
    width: width_of([5, 24, 110][rng.below(3)]),
  })

  spots = spread(wanted)
  expect spread(wanted[..15]) == spots[..15]
  for x in -135..30 {
    for y in -95..60 {
      spot = Spot { ..wanted[15], left: 10 * x, top: 10 * y }
      if shift(wanted[15], spot) < shift(wanted[15], spots[15]) - 1e-6 {
        expect not is_free(spot, spots[..15])
      }
    }
  }
}
