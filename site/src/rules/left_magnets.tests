fn lure_at(x: F64, y: F64) -> Magnet { Magnet { place: Vector { x, y } } }

test "a magnet is left if it's inside the rim, and a fifth of the radius from the others" {
  var left = LeftMagnets()
  expect left.leave(lure_at(0.0, 0.0)) is none
  expect left.leave(lure_at(0.0, 0.0)) == :too_close
  expect left.leave(lure_at(81.9, 0.0)) == :too_close
  expect left.leave(lure_at(82.0, 0.0)) is none
  expect left.leave(lure_at(290.0, -290.0)) == :off_the_table
  expect left.leave(lure_at(0.0, -410.0)) is none
  expect left.lying.size == 3
}

test "a seventh magnet is one too many" {
  var left = LeftMagnets()
  for i in 0..6 { expect left.leave(lure_at(100.0 * F64(i - 3), 0.0)) is none }
  expect left.leave(lure_at(0.0, 200.0)) == :too_many
}

test "wherever the arrow keys stop the hand at the rim, it's on the table" {
  for degrees in 0..360 {
    expect is_on_table((Vector.toward(F64(degrees).to_radians()) * 425.0).limited_to(table_radius))
  }
}

test "a carried comb pulls once, from where it is, and goes back pointing as it did" {
  comb = Magnet { kind: :comb, place: Vector { x: 200.0 }, strength: 1.0 }
  moved = Magnet { ..comb, place: Vector { y: 420.0 }, along: Vector { y: 1.0 } }
  var left = LeftMagnets()
  expect left.leave(comb) is none
  left.pick_up(Vector { x: 240.0 })
  expect left.carry is none
  left.pick_up(Vector { x: 239.0 })
  left.carry_to(moved.place, moved.along)
  expect left.field_with(Magnet {}, Vector {}) == moved.field_at(Vector {})
  if each(true, false) { left.put_back() } else { expect left.put_down() == :off_the_table }
  expect left.lying == [comb] and left.carry is none
}
