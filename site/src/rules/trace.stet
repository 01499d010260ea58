// The line on the chart.

// Older readings are forgotten. A whole loop needs about half this many.
const most_readings = 1200

// A reading that's nearer than this to the last one wouldn't show.
const least_change = 0.012

// Both run from -1 in the south to 1 in the north.
pub data Reading { planet: F64, northward: F64 }

pub type Trace { pub readonly readings: List<Reading> }
  claim @readings.size <= most_readings

pub fn Trace.new() -> Trace { Trace { readings: [] } }

pub fn Trace.record(edit self, reading: Reading) {
  if @readings.last() is some(last) and last.is_close_to(reading) { return }

  // While the planet is steady the line only goes up and down, so just its latest end is kept.
  // Otherwise a minute's play with the magnet would push a finished loop off the chart.
  size = @readings.size
  if size >= 2 and @readings[size - 2..].all(earlier => earlier.planet == reading.planet) {
    @readings[size - 1] = reading
    return
  }

  if size == most_readings { _ = @readings.remove(0) }
  @readings.push(reading)
}

fn Reading.is_close_to(self, other: Reading) -> Bool {
  (@planet - other.planet).hypot(@northward - other.northward) < least_change
}

fn traced(points: [(F64, F64)]) -> List<(F64, F64)> {
  var trace = Trace()
  for (planet, northward) in points { trace.record(Reading { planet, northward }) }
  trace.readings.map(reading => (reading.planet, reading.northward))
}

expect traced([(0.0, 0.0), (0.001, 0.001), (0.5, 0.0)]) == [(0.0, 0.0), (0.5, 0.0)]

test "play under a steady planet adds one upright line" {
  expect traced([(0.0, 0.0), (0.5, 0.0), (0.5, 0.9), (0.5, -0.9), (0.5, 0.3)])
    == [(0.0, 0.0), (0.5, 0.0), (0.5, 0.3)]
}

test "a long trace forgets its oldest readings" {
  points = List.filled_by(1300, i => (F64(i), 0.0))
  expect traced(points) == points[100..]
}
