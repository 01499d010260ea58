// A magnetic storm, in which the planet's field briefly gusts a different way at every pin. It
// scrambles the table through the field, which is the only thing that may turn a bird.
import ./vector { Vector }

const storm_steps = 90
const steps_in_a_gust = 15
const gust_strength = 4.0

pub type Storm { steps_left: Int, phase: F64 }

pub fn Storm.calm() -> Storm { Storm { steps_left: 0, phase: 0.0 } }

// Storms with different phases have different gusts.
pub fn Storm.new(phase: F64) -> Storm { Storm { steps_left: storm_steps, phase } }

pub fn Storm.is_raging(self) -> Bool { @steps_left > 0 }

pub fn Storm.advance(edit self) {
  if @is_raging() { @steps_left -= 1 }
}

pub fn Storm.field_at(self, place: Vector) -> Vector {
  if not @is_raging() { return Vector {} }

  // A wave that's far shorter than the gap between pins, and many turns high, is as good as random.
  gust = F64((@steps_left - 1) / steps_in_a_gust)
  Vector.toward(1000.0 * (13.0 * place.x + 78.3 * place.y + @phase + gust).sin()) * gust_strength
}

test "a storm's gusts cancel out over the table, and then it blows over" {
  var storm = Storm(each(0.0, 17.0))
  gusts = List.filled_by(400, i => storm.field_at(Vector { x: F64(i % 20), y: F64(i / 20) } * 40.0))
  expect gusts.all(gust => gust.length().is_near(4.0, 1e-9))
  expect Vector.average(gusts).length() < 0.6

  for _ in 0..120 { storm.advance() }
  expect not storm.is_raging() and storm.field_at(Vector { x: 40.0 }) == Vector {}
}
