// Notices when a patch of birds flips together, and counts them.
import ./bearing { Bearing, gap }
import ./tabletop { Tabletop }
import ./trace { Reading }

// A burst of flapping is over after this many steps without any.
const quiet_steps_to_end = 20

// A bird has flipped if it ends a burst more than this many degrees from where it began.
const least_flip = 90
const fewest_birds = 5
const most_remembered = 16

// `middle` is halfway along the cascade's step on the chart.
pub data Cascade { birds: Int, middle: Reading }

// A burst that someone forced, with a pressed magnet or a storm, has no start and isn't counted.
data Burst { start: Start?, quiet_steps: Int = 0 }
data Start { bearings: List<Bearing>, reading: Reading }

pub type Cascades { pub readonly recent: List<Cascade>, pub readonly biggest: Int, burst: Burst? }

// The flurry in which new birds settle isn't a cascade.
pub fn Cascades.new() -> Cascades {
  Cascades { recent: [], biggest: 0, burst: Burst { start: none } }
}

pub fn Cascades.ignore_this_burst(edit self) { @burst = Burst { start: none } }

// Call this after each step.
pub fn Cascades.watch(edit self, top: Tabletop, reading: Reading) {
  is_busy = top.flapping_count() > 0
  edit burst = @burst else {
    if is_busy {
      @burst = Burst { start: Start { bearings: top.bearings(), reading } }
    }

    return
  }

  burst.quiet_steps = if is_busy { 0 } else { burst.quiet_steps + 1 }
  if burst.quiet_steps < quiet_steps_to_end { return }
  start = @burst.take()?.start else return
  @remember(Cascade {
    birds: flipped(start.bearings, top.bearings()),
    middle: halfway(start.reading, reading),
  })
}

fn Cascades.remember(edit self, cascade: Cascade) {
  if cascade.birds < fewest_birds { return }
  @biggest = max(@biggest, cascade.birds)
  @recent.push(cascade)
  if @recent.size > most_remembered { _ = @recent.remove(0) }
}

fn flipped(before: [Bearing], after: [Bearing]) -> Int {
  var count = 0
  for bird, bearing in before {
    if gap(bearing, after[bird]) > least_flip { count += 1 }
  }

  count
}

fn halfway(a: Reading, b: Reading) -> Reading {
  Reading { planet: (a.planet + b.planet) / 2.0, northward: (a.northward + b.northward) / 2.0 }
}

expect flipped([0, 0, 350, 10, 180], [90, 91, 20, 190, 0]) == 3
