// The reversal that's running, and the loops on the chart.
import ./reversal { Reversal }
import ./trace { Reading, Trace }

pub type Loops {
  pub readonly reversal: Reversal? = none,
  // This tells one reversal from the next, even if there's no pause between them.
  pub readonly reversals_started: Int = 0,
  // These are the chart's dark line and its faint one.
  pub readonly trace: Trace = Trace(),
  pub readonly earlier: Trace? = none,
  // The last loop that ran to its end. It becomes the faint line when the next reversal starts.
  finished: Trace? = none,
}

pub fn Loops.new() -> Loops { Loops {} }

// This is for a new table, which has no reversal and no lines.
pub fn Loops.clear(edit self) { self = Loops { reversals_started: @reversals_started } }

pub fn Loops.start_reversal(edit self) {
  @earlier = @finished
  @reversal = Reversal {}
  @reversals_started += 1
}

// Its loop didn't run to its end, so that will never be the faint line.
pub fn Loops.stop_reversal(edit self) { @reversal = none }

// The chart is kept blank for as long as this is true, so that the loop gets a clean sheet.
pub fn Loops.is_winding_up(self) -> Bool { @reversal?.leg == :winding_up }

// Call this before each step. If a reversal is running, it moves the planet's field on.
pub fn Loops.advance(edit self, edit planet: F64, flapping: Size) {
  current = @reversal else return
  if @is_winding_up() { @trace = Trace() }
  @reversal = current.advance(edit planet, flapping)
  if @reversal is none { @finished = @trace }
}

// Call this after each step.
pub fn Loops.record(edit self, reading: Reading) { @trace.record(reading) }
