// Starts a reversal and runs it for this many steps, with birds that face one way throughout.
fn reverse(edit loops: Loops, northward: F64, steps: Int = 10_000) {
  var planet = 0.0
  loops.start_reversal()
  for _ in 0..steps {
    loops.advance(edit planet, 0)
    if loops.reversal is none { return }
    loops.record(Reading { planet, northward })
  }
}

test "a loop that ran to its end is the next one's faint line, and a stopped one never is" {
  var loops = Loops()
  reverse(edit loops, 0.5)
  whole = copy loops.trace
  expect loops.reversal is none and loops.earlier is none and whole.readings[0].planet == 1.0

  reverse(edit loops, -0.5, steps: 1000)
  expect loops.earlier == whole and loops.trace.readings.all(reading => reading.northward == -0.5)
  loops.stop_reversal()
  loops.start_reversal()
  expect loops.earlier == whole
}

test "a new table forgets every loop, but its first reversal is still told from the last" {
  var loops = Loops()
  reverse(edit loops, 0.5)
  reverse(edit loops, 0.5, steps: 1000)
  loops.clear()
  expect loops.reversal is none and loops.earlier is none and loops.trace.readings.is_empty()
  loops.start_reversal()
  expect loops.earlier is none and loops.reversals_started == 3
}
