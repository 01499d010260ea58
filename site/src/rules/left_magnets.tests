fn lure_at(x: F64, y: F64) -> Magnet { Magnet { place: Vector { x, y } } }

test "a magnet is left if it's inside the rim, and a fifth of the radius from the others" {
  var left = LeftMagnets()
  expect left.leave(lure_at(0.0, 0.0)) is none
  expect left.leave(lure_at(0.0, 0.0)) == :too_close
  expect left.leave(lure_at(81.9, 0.0)) == :too_close
  expect left.leave(lure_at(82.0, 0.0)) is none
  expect left.leave(lure_at(290.0, -290.0)) == :off_the_table
  expect left.leave(lure_at(0.0, -410.0)) is none
  expect left.lying.size == 3
}

test "a seventh magnet is one too many" {
  var left = LeftMagnets()
  for i in 0..6 { expect left.leave(lure_at(100.0 * F64(i - 3), 0.0)) is none }
  expect left.leave(lure_at(0.0, 200.0)) == :too_many
}

test "wherever the arrow keys stop the hand at the rim, it's on the table" {
  for degrees in 0..360 {
    expect is_on_table((Vector.toward(F64(degrees).to_radians()) * 425.0).limited_to(table_radius))
  }
}

test "a carried comb pulls once, from where it is, and goes back pointing as it did" {
  comb = Magnet { kind: :comb, place: Vector { x: 200.0 }, strength: 1.0 }
  moved = Magnet { ..comb, place: Vector { y: 420.0 }, along: Vector { y: 1.0 } }
  var left = LeftMagnets()
  expect left.leave(comb) is none
  left.pick_up(Vector { x: 240.0 })
  expect left.carry is none
  left.pick_up(Vector { x: 239.0 })
  left.carry_to(moved.place, moved.along)
  expect left.field_with(Magnet {}, Vector {}) == moved.field_at(Vector {})
  if each(true, false) { left.put_back() } else { expect left.put_down() == :off_the_table }
  expect left.lying == [comb] and left.carry is none
}

test "a removed comb comes back as it lay, and not as it was carried" {
  comb = Magnet { kind: :comb, place: Vector { y: 200.0 }, along: Vector { y: 1.0 }, strength: 1.0 }
  var left = LeftMagnets()
  expect left.leave(comb) is none
  left.pick_up(comb.place)
  left.carry_to(Vector { x: 500.0 }, Vector { x: 1.0 })
  left.remove_carried()
  left.clear()
  expect left.bring_back() is none
  expect left.lying == [comb] and left.removed.is_empty()
}

fn norths(magnets: [Magnet]) -> List<F64> { magnets.map(magnet => magnet.place.x) }

test "a magnet whose place is taken waits until there's room, and the others come back" {
  var left = LeftMagnets()
  for x in [-200.0, 0.0, 200.0] { expect left.leave(lure_at(x, 0.0)) is none }
  left.clear()
  expect left.leave(lure_at(81.9, 0.0)) is none
  for _ in 0..2 {
    expect left.bring_back() == :too_close
    expect norths(left.lying) == [81.9, -200.0, 200.0] and norths(left.removed) == [0.0]
  }

  left.pick_up(Vector { x: 81.9 })
  left.carry_to(Vector { x: 82.0 }, Vector { x: 1.0 })
  expect left.put_down() is none and left.bring_back() is none
  expect norths(left.lying) == [-200.0, 200.0, 82.0, 0.0] and left.removed.is_empty()
}

test "only as many come back as make six" {
  var left = LeftMagnets()
  for i in 0..6 { expect left.leave(lure_at(100.0 * F64(i - 3), 0.0)) is none }
  left.clear()
  for x in [-150.0, 150.0] { expect left.leave(lure_at(x, 200.0)) is none }
  expect left.bring_back() == :too_many
  expect norths(left.lying) == [-150.0, 150.0, -300.0, -200.0, -100.0, 0.0]
  expect norths(left.removed) == [100.0, 200.0]
}

type CarryEnd = put_back | refused | put_down_unmoved | put_down_elsewhere | removed

test "a carry rearranges the magnets only when it ends with one moved or removed" {
  var left = LeftMagnets()
  for x in [0.0, 200.0] { expect left.leave(Magnet { place: Vector { x } }) is none }

  before = copy left
  left.pick_up(Vector {})
  left.carry_to(Vector { x: 150.0 }, Vector { x: 1.0 })
  expect left.is_arranged_as(before)

  end = each(CarryEnd.all)
  match end {
    :put_back => left.put_back()
    :refused => expect left.put_down() == :too_close
    :put_down_unmoved | :put_down_elsewhere => {
      left.carry_to(
        Vector { x: if end == :put_down_unmoved { 0.0 } else { 20.0 } },
        Vector { x: 1.0 },
      )
      expect left.put_down() is none
    }
    :removed => left.remove_carried()
  }

  expect left.is_arranged_as(before) == (end is :put_back | :refused | :put_down_unmoved)
}
