// Notices when a patch of birds flips together, and counts them.
import ./bearing { Bearing, gap }
import ./tabletop { Tabletop }
import ./trace { Reading }

// A burst of flapping is over after this many steps without any.
const quiet_steps_to_end = 20

// A bird has flipped if it ends a burst more than this many degrees from where it began.
const least_flip = 90
const fewest_birds = 5
const most_remembered = 16

// `middle` is halfway along the cascade's step on the chart.
pub data Cascade { birds: Int, middle: Reading }

// A burst has no start, and isn't counted, if it began while the table was settling, or if someone
// forced it with a pressed magnet or a storm.
data Burst { start: Start?, quiet_steps: Int = 0 }
data Start { bearings: List<Bearing>, reading: Reading }

pub type Cascades {
  pub readonly recent: List<Cascade> = [],
  pub readonly biggest: Int = 0,
  // A clean chart begins in mid-burst, so that a flurry that's under way isn't counted in part.
  burst: Burst? = Burst { start: none },
  is_settling: Bool,
}
  // A table that's settling shows no cascade, and has none on the way.
  claim if @is_settling {
    @recent.is_empty() and @biggest == 0 and @burst?.start is none
  }

// This is for a new table, which is settling.
pub fn Cascades.new() -> Cascades {
  claim result.is_settling

  Cascades { is_settling: true }
}

pub fn Cascades.end_settling(edit self) {
  // A burst that's under way stays as it is, and the very next one can count.
  claim identical(self, Cascades { ..old self, is_settling: false })

  @is_settling = false
}

// Forgets the cascades of a table that stays.
pub fn Cascades.clear(edit self) {
  claim @is_settling == old @is_settling

  self = Cascades { is_settling: @is_settling }
}

pub fn Cascades.ignore_this_burst(edit self) { @burst = Burst { start: none } }

// Call this after each step.
pub fn Cascades.watch(edit self, top: Tabletop, reading: Reading) {
  // No lull between bursts ends the settling.
  claim @is_settling == old @is_settling

  // A burst that began while the table was settling is never a cascade, even if it ends afterward.
  claim if old @burst is some(under_way) and under_way.start is none {
    @burst?.start is none and identical(@recent, old @recent) and @biggest == old @biggest
  }

  // Every burst that begins afterward is followed from its first step.
  claim if not @is_settling and old @burst is none and top.flapping_count() > 0 {
    @burst?.start is some(start) and start.bearings == top.bearings()
  }

  is_busy = top.flapping_count() > 0
  edit burst = @burst else {
    if is_busy {
      start = if @is_settling { none } else { Start { bearings: top.bearings(), reading } }
      @burst = Burst { start }
    }

    return
  }

  burst.quiet_steps = if is_busy { 0 } else { burst.quiet_steps + 1 }
  if burst.quiet_steps < quiet_steps_to_end { return }
  start = @burst.take()?.start else return
  @remember(Cascade {
    birds: flipped(start.bearings, top.bearings()),
    middle: halfway(start.reading, reading),
  })
}

fn Cascades.remember(edit self, cascade: Cascade) {
  proved require not @is_settling

  if cascade.birds < fewest_birds { return }
  @biggest = max(@biggest, cascade.birds)
  @recent.push(cascade)
  if @recent.size > most_remembered { _ = @recent.remove(0) }
}

fn flipped(before: [Bearing], after: [Bearing]) -> Int {
  var count = 0
  for bird, bearing in before {
    if gap(bearing, after[bird]) > least_flip { count += 1 }
  }

  count
}

fn halfway(a: Reading, b: Reading) -> Reading {
  Reading { planet: (a.planet + b.planet) / 2.0, northward: (a.northward + b.northward) / 2.0 }
}

expect flipped([0, 0, 350, 10, 180], [90, 91, 20, 190, 0]) == 3
