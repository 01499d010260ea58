// The buttons that lay a table or reverse the planet. Each ends the demonstration, whose magnet
// would spoil what it shows.
import ./demo
import ./handling
import ./rules/experiment { Experiment }
import ./rules/pattern { Pattern }
import ./world

pub fn choose_pattern(pattern: Pattern) {
  if pattern == world.pattern { return }
  demo.end()
  world.arrange(pattern)
}

pub fn lay_new_table() {
  demo.end()
  world.lay_new_table()
}

pub fn set_up(experiment: Experiment) {
  demo.end()
  handling.clear_magnets()
  world.set_up(experiment)
}

pub fn toggle_reversal() {
  demo.end()
  world.toggle_reversal()
}
