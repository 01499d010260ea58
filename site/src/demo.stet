// Until someone takes the magnet, it shows what it can do by itself.
import math { tau }
import ./grip
import ./rules/magnet { Magnet }
import ./rules/pattern { table_radius }
import ./rules/vector { Vector }
import ./world

const sweep_milliseconds = 3200.0

// Once the demonstration is over, the hand stays where that left it until a person takes it.
type Phase = playing | over | taken

var phase: Phase = if Window.matches_media("(prefers-reduced-motion: reduce)") {
  :over
} else {
  :playing
}

task play {
  run while @phase == :playing

  await sleep(1500ms)
  start = await Window.next_frame()
  loop {
    progress = (await Window.next_frame() - start) / sweep_milliseconds
    if progress >= 1.0 { break }
    place = Vector { x: 2.0 * progress - 1.0, y: 0.4 * (tau * progress).sin() } * table_radius
    grip.start_at(place, :pressed)
  }

  end()
}

pub fn end() {
  if @phase != :playing { return }
  @phase = :over
  grip.set_hold(:away)
}

pub type Taker = pointer | keys

// Call this before a person moves the hand. A pointer brings a place of its own, but the keys start
// from the middle, with the magnet as it would have been if there had been no demonstration.
pub fn hand_over(taker: Taker) {
  end()
  if @phase == :over and taker == :keys {
    grip.start_at(Vector {}, :away)
    world.set_magnet(Magnet { kind: world.forces.magnet.kind })
  }

  @phase = :taken
}
