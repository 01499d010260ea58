// Notices when a patch of birds flips together, and counts them.
import ./bearing { Bearing, gap }
import ./tabletop { Tabletop }
import ./trace { Reading }

// A burst of flapping is over after this many steps without any.
const quiet_steps_to_end = 20

// No burst is counted if it begins within this many steps of a magnet's handling. That's a second.
const steps_after_handling = 120

// A bird has flipped if it ends a burst more than this many degrees from where it began.
const least_flip = 90
const fewest_birds = 5
const most_remembered = 16

// `middle` is halfway along the cascade's step on the chart.
pub data Cascade { birds: Int, middle: Reading }

// A burst has no start, and isn't counted, if it began while the table was settling, or if someone
// forced it with a pressed magnet, with a storm, or by handling a left magnet.
data Burst { start: Start?, quiet_steps: Int = 0 }
data Start { bearings: List<Bearing>, reading: Reading }

pub type Cascades {
  pub readonly recent: List<Cascade> = [],
  pub readonly biggest: Int = 0,
  // A clean chart begins in mid-burst, so that a flurry that's under way isn't counted in part.
  burst: Burst? = Burst { start: none },
  is_settling: Bool,
  // A burst that begins within this many more steps is put down to a left magnet's handling.
  blamed_steps: Int = 0,
}
  // A table that's settling shows no cascade, and has none on the way.
  claim if @is_settling {
    @recent.is_empty() and @biggest == 0 and @burst?.start is none
  }
  // The chart shows no number under five, and none that's bigger than "Biggest cascade".
  claim every cascade in @recent { 5 <= cascade.birds <= @biggest }
  claim @recent.size <= 16 and @recent.is_empty() == (@biggest == 0)
  // Handling a magnet never holds off the counting for more than a second.
  claim 0 <= @blamed_steps <= 120

// This is for a new table, which is settling.
pub fn Cascades.new() -> Cascades {
  claim result.is_settling

  Cascades { is_settling: true }
}

pub fn Cascades.end_settling(edit self) {
  // A burst that's under way stays as it is, and the very next one can count.
  claim identical(self, Cascades { ..old self, is_settling: false })

  @is_settling = false
}

// Forgets the cascades of a table that stays.
pub fn Cascades.clear(edit self) {
  claim @is_settling == old @is_settling and @blamed_steps == old @blamed_steps
  claim @recent.is_empty() and @burst is some(burst) and burst.start is none

  self = Cascades { is_settling: @is_settling, blamed_steps: @blamed_steps }
}

pub fn Cascades.ignore_this_burst(edit self) {
  claim @burst is some(burst) and burst.start is none
  claim identical(self, Cascades { ..old self, burst: @burst })

  @burst = Burst { start: none }
}

// Call this when a magnet is left, removed or brought back, and before each step of a carry.
pub fn Cascades.note_handling(edit self) {
  // A burst that's under way won't count, and goes on for no longer than it would have.
  claim @burst?.start is none and @burst?.quiet_steps == old @burst?.quiet_steps
  claim identical(self, Cascades { ..old self, burst: @burst, blamed_steps: 120 })

  if edit @burst is some(burst) { burst.start = none }
  @blamed_steps = steps_after_handling
}

// Call this after each step.
pub fn Cascades.watch(edit self, top: Tabletop, reading: Reading) {
  // No lull between bursts ends the settling.
  claim @is_settling == old @is_settling

  // A burst that began while the table was settling is never a cascade, even if it ends afterward.
  claim if old @burst is some(under_way) and under_way.start is none {
    @burst?.start is none and identical(@recent, old @recent) and @biggest == old @biggest
  }

  // Nor is one that begins within a second of a magnet's handling.
  claim @blamed_steps == max(old @blamed_steps - 1, 0)
  claim if old @blamed_steps > 0 and old @burst is none { @burst?.start is none }

  // Every other burst is followed from its first step.
  spec is_counting = not (old @is_settling) and old @blamed_steps == 0
  claim if is_counting and old @burst is none and top.flapping_count() > 0 {
    @burst?.start is some(start) and start.bearings == top.bearings()
  }

  // A burst ends at the twentieth step in a row at which no bird turns faster than 4 radians a
  // second. Until then it keeps its start.
  spec is_quiet = not any bird in top.birds { bird.spin.abs() > 4.0 }
  spec is_ending = is_quiet and old @burst is some(under_way) and under_way.quiet_steps >= 19
  claim (@burst is none) == (is_ending or (is_quiet and old @burst is none))
  claim if @burst is some(now) {
    if old @burst is some(before) {
      identical(now.start, before.start)
        and now.quiet_steps == if is_quiet { before.quiet_steps + 1 } else { 0 }
    } else {
      now.quiet_steps == 0
    }
  }

  // A burst that was followed is recorded as it ends, if at least five birds flipped in it, and
  // its number is just those birds. Nothing else is ever recorded.
  spec flips = if is_ending and old @burst?.start is some(start) {
    flips_between(start.bearings, top.bearings())
  } else {
    0
  }

  claim if flips >= 5 {
    is_added(flips, old @recent, @recent) and @biggest == max(old @biggest, flips)
  } else {
    identical(@recent, old @recent) and @biggest == old @biggest
  }

  // No cascade has more birds than the table does.
  claim @biggest <= max(old @biggest, top.birds.size)

  can_count = not @is_settling and @blamed_steps == 0
  if @blamed_steps > 0 { @blamed_steps -= 1 }

  is_busy = top.flapping_count() > 0
  edit burst = @burst else {
    if is_busy {
      start = if can_count { Start { bearings: top.bearings(), reading } } else { none }
      @burst = Burst { start }
    }

    return
  }

  burst.quiet_steps = if is_busy { 0 } else { burst.quiet_steps + 1 }
  if burst.quiet_steps < quiet_steps_to_end { return }
  start = @burst.take()?.start else return
  @remember(Cascade {
    birds: flipped(start.bearings, top.bearings()),
    middle: halfway(start.reading, reading),
  })
}

fn Cascades.remember(edit self, cascade: Cascade) {
  proved require not @is_settling

  if cascade.birds < fewest_birds { return }
  @biggest = max(@biggest, cascade.birds)
  @recent.push(cascade)
  if @recent.size > most_remembered { _ = @recent.remove(0) }
}

fn flipped(before: [Bearing], after: [Bearing]) -> Int {
  claim result == flips_between(before, after)

  var count = 0
  for bird, bearing in before {
    if gap(bearing, after[bird]) > least_flip { count += 1 }
  }

  count
}

fn halfway(a: Reading, b: Reading) -> Reading {
  Reading { planet: (a.planet + b.planet) / 2.0, northward: (a.northward + b.northward) / 2.0 }
}

// How many birds are more than a quarter turn from where they were, whichever way round.
spec fn flips_between(before: [Bearing], after: [Bearing]) -> Int {
  range_list(0, before.size)
    .count(bird => bird < after.size and 90 < (after[bird] - before[bird]).abs() < 270)
}

// The new cascade comes last. The others stay as they were, but for the oldest of a full list.
spec fn is_added(birds: Int, before: [Cascade], after: [Cascade]) -> Bool {
  kept = if before.size < 16 { before } else { before[1..] }
  after.size == kept.size + 1
    and identical(after[..kept.size], kept)
    and after[kept.size].birds == birds
}

expect flipped([0, 0, 350, 10, 180], [90, 91, 20, 190, 0]) == 3
