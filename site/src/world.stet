// The state of the table, and the loop that moves it.
import ./rules/bird { step_seconds }
import ./rules/field { Forces }
import ./rules/flocks { Flocks }
import ./rules/layout { Layout }
import ./rules/tabletop { Tabletop }

// This table's patches make a good first loop, so everyone starts with it.
const first_seed = 3

// A hidden tab gets no frames, so a longer gap than this counts as this.
const longest_frame_seconds = 0.1

pub var top = Tabletop(Layout(:triangles, first_seed), first_seed)
pub var forces = Forces {}

live neighbors = @top.layout.neighbors()
pub live bearings = @top.bearings()
pub live flocks = Flocks.of(@bearings, @neighbors)

task animate {
  var last_frame = await Window.next_frame()
  var seconds_due = 0.0
  loop {
    now = await Window.next_frame()
    seconds_due += min((now - last_frame) / 1000.0, longest_frame_seconds)
    last_frame = now
    while seconds_due >= step_seconds {
      seconds_due -= step_seconds
      @top.step(@forces)
    }
  }
}
