// Ready-made settings, each of which shows off one thing that the birds do.
import ./field { Forces }
import ./pattern { Pattern }

pub table Experiment | pattern: Pattern | conformity: F64 | stubbornness: F64 | planet: F64 {
  ripples            | :triangles       | 1.0             | 0.0               | 0.15
  whirlpools         | :honeycomb       | 0.0             | 0.0               | 0.0
  cascades           | :triangles       | 0.9             | 0.5               | 0.0
}

// The planet and the magnet are left out, since they're what one plays with in an experiment.
pub fn Experiment.is_set_up(self, pattern: Pattern, forces: Forces) -> Bool {
  pattern == @pattern and forces.conformity == @conformity and forces.stubbornness == @stubbornness
}
