// Decides when the birds have come to rest, and when the frame loop may stop.
import ./balance { is_balanced }
import ./field { Forces }
import ./tabletop { Tabletop }

// The birds are at rest once none has turned faster than this for a while, if they're balanced too.
const resting_spin = 0.005
const steps_until_rest = 240

pub type Rest {
  // The frame loop stops while this is true.
  pub readonly is_asleep: Bool = false,
  pub readonly has_rested: Bool = false,
  // Both count the steps since a bird last moved. A touch also restarts `calm_steps`, which keeps
  // the loop going, but it doesn't put off the birds' rest unless it moves them.
  calm_steps: Int = 0,
  still_steps: Int = 0,
}
  // The loop never stops on a table that's still settling, or within two seconds of a touch.
  claim if @is_asleep { @has_rested and @calm_steps >= 240 }
  claim 0 <= @calm_steps <= @still_steps
  // Only `watch` can count a step.
  claim every method except [watch] {
    @calm_steps <= old @calm_steps and @still_steps <= old @still_steps
  }
  // Only `judge` can stop the loop, or say that the birds have rested.
  claim every method except [judge] {
    @has_rested == old @has_rested and (old @is_asleep or not @is_asleep)
  }

// This is for a new table.
pub fn Rest.new() -> Rest {
  claim not result.has_rested and result.still_steps == 0

  Rest {}
}

// Call this whenever the forces or the hand change.
pub fn Rest.touch(edit self) {
  claim not @is_asleep and @calm_steps == 0 and @still_steps == old @still_steps

  @is_asleep = false
  @calm_steps = 0
}

// Call this after each step.
pub fn Rest.watch(edit self, top: Tabletop) {
  claim if every bird in top.birds { bird.spin.abs() < 0.005 } {
    @calm_steps == old @calm_steps + 1 and @still_steps == old @still_steps + 1
  } else {
    @still_steps == 0
  }

  if top.birds.all(bird => bird.spin.abs() < resting_spin) {
    @calm_steps += 1
    @still_steps += 1
  } else {
    @start_over()
  }
}

// The loop can only stop between frames, so call this after each. Birds that stir again within the
// frame keep it going, and had only paused.
pub fn Rest.judge(edit self, top: Tabletop, forces: Forces) {
  // The loop stops when the birds have been still and untouched for two seconds and are balanced in
  // these very forces, and at no other time.
  claim @is_asleep == (old @calm_steps >= 240 and is_balanced(top, forces))

  // Their first rest takes the same, except that a touch doesn't matter.
  claim @has_rested == (old @has_rested or (old @still_steps >= 240 and is_balanced(top, forces)))

  // The two seconds start over only if the birds fail the check for balance.
  claim if is_balanced(top, forces) or old @still_steps < 240 {
    @calm_steps == old @calm_steps and @still_steps == old @still_steps
  }

  steps = if @has_rested { @calm_steps } else { @still_steps }
  if steps < steps_until_rest { return }
  if is_balanced(top, forces) {
    @has_rested = true
    @is_asleep = @calm_steps >= steps_until_rest
  } else {
    // Asking is costly, so it isn't done again for another while.
    @start_over()
  }
}

fn Rest.start_over(edit self) { self = Rest { has_rested: @has_rested } }
