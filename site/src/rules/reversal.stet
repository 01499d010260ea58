// Slowly takes the planet's field from north to south and back, which draws one whole loop.
import ./bird { step_seconds }

// The field is first wound up to full north, so that every loop starts from the same place. At the
// end it's eased off, to leave the birds free.
pub table Leg | goal: F64 | then: Leg? {
  winding_up  | 1.0       | :going_south
  going_south | -1.0      | :going_north
  going_north | 1.0       | :easing_off
  easing_off  | 0.0       | none
}

// These are in full strengths a second. Little happens while the field is fading, so that goes
// faster.
const fading_speed = 0.45
const growing_speed = 0.15
const winding_speed = 1.2

// The field waits for the birds while they flip, which keeps the chart's steps upright. It never
// quite stops, so that a magnet can't hold it up for good.
const waiting_pace = 0.04

// The birds get this long to settle after the field has been wound up.
const settling_steps = 150

pub data Reversal { leg: Leg = :winding_up, steps_settled: Int = 0 }

// Moves the planet's field on by one step. `flapping` is how many birds are flipping. The result is
// none once the loop is done.
pub fn Reversal.advance(self, edit planet: F64, flapping: Size) -> Reversal? {
  claim if -1.0 <= old planet <= 1.0 { -1.0 <= planet <= 1.0 }

  if planet != @leg.goal {
    planet = approach(planet, @leg.goal, speed(@leg, planet, flapping) * step_seconds)
    return self
  }

  if @leg == :winding_up and @steps_settled < settling_steps {
    return Reversal { ..self, steps_settled: @steps_settled + 1 }
  }

  Reversal { leg: try @leg.then }
}

fn speed(leg: Leg, planet: F64, flapping: Size) -> F64 {
  if leg == :winding_up { return winding_speed }
  if planet * leg.goal <= 0.0 { return fading_speed }
  if flapping > 0 { growing_speed * waiting_pace } else { growing_speed }
}

fn approach(from: F64, goal: F64, stride: F64) -> F64 {
  if from < goal { (from + stride).clamp(from, goal) } else { (from - stride).clamp(goal, from) }
}

test "a reversal visits north, south, north and nothing, without a jump, however busy the birds are" {
  flapping = each(0, 300)
  var planet = each(-1.0, 0.3, 1.0)
  var reversal: Reversal? = Reversal {}
  var stops = List<F64>()
  while reversal is some(current) {
    before = planet
    reversal = current.advance(edit planet, flapping)
    expect (planet - before).abs() < if current.leg == :winding_up { 0.011 } else { 0.004 }
    if reversal?.leg != current.leg { stops.push(planet) }
  }

  expect stops == [1.0, -1.0, 1.0, 0.0]
}
