// Ready-made settings, each of which shows off one thing that the birds do.
import ./left_magnets { LeftMagnets }
import ./magnet { Magnet }
import ./pattern { Pattern }
import ./vector { Vector }

pub table Experiment | pattern: Pattern | conformity: F64 | stubbornness: F64 | planet: F64 {
  ripples            | :triangles       | 1.0             | 0.0               | 0.15
  whirlpools         | :honeycomb       | 0.0             | 0.0               | 0.0
  cascades           | :triangles       | 0.9             | 0.5               | 0.0
  two_poles          | :triangles       | 1.0             | 0.0               | 0.0
}

// Each is ten arrow presses from the middle.
const poles = [
  Magnet { kind: :shoo, place: Vector { x: -200.0 }, is_pole: true },
  Magnet { kind: :lure, place: Vector { x: 200.0 }, is_pole: true },
]

// Call this once the table has been cleared.
pub fn Experiment.lay_magnets(self, edit left: LeftMagnets) {
  // What was cleared to make way for the experiment can still be brought back.
  claim identical(left.removed, old left.removed)

  if self != :two_poles { return }
  for pole in poles {
    if left.leave(pole) is not none { panic("there's no room for a pole") }
  }
}
