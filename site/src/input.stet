// Turns the pointer and the keys into a hand that holds the magnet.
import math { tau }
import ./rules/hand { Hand }
import ./rules/pattern { table_radius }
import ./rules/vector { Vector }

// How far an arrow key moves the magnet.
const key_stride = 20.0

const demo_milliseconds = 3200.0

pub var hand = Hand {}

// Where the magnet was last pressed down.
pub var landing = Vector {}

// The pointer that's pressing the magnet down. Any other finger is ignored until this one lifts.
var presser: Int? = none

// Until someone takes the magnet, it shows what it can do by itself.
var is_demo_on = not Window.matches_media("(prefers-reduced-motion: reduce)")

task demonstrate {
  run while @is_demo_on

  await sleep(1500ms)
  start = await Window.next_frame()
  loop {
    progress = (await Window.next_frame() - start) / demo_milliseconds
    if progress >= 1.0 { break }
    place = Vector { x: 2.0 * progress - 1.0, y: 0.4 * (tau * progress).sin() } * table_radius
    @hand = Hand { place, hold: :pressed }
  }

  end_demo()
}

pub fn end_demo() {
  if @is_demo_on { @hand.hold = :away }
  @is_demo_on = false
}

pub fn press(pointer: Int, place: Vector) {
  if @presser is not none { return }
  end_demo()
  @presser = pointer
  press_at(place)
}

fn press_at(place: Vector) {
  @landing = place
  @hand = Hand.pressing(place)
}

// The frame loop calls this after each step.
pub fn advance() { @hand.advance() }

pub fn move(pointer: Int, place: Vector, can_hover: Bool) {
  if @presser == pointer {
    @hand = Hand { ..@hand, place, hold: :pressed }
  } else if @presser is none and can_hover {
    end_demo()
    @hand = Hand { ..@hand, place, hold: :high }
  }
}

pub fn release(pointer: Int, can_hover: Bool) {
  if @presser != pointer { return }
  @presser = none
  @hand.hold = if can_hover { :high } else { :away }
}

// The pointer or the focus has left the table. A drag carries on beyond the rim.
pub fn leave() {
  if @presser is none { @hand.hold = :away }
}

pub fn nudge(direction: Vector) {
  end_demo()
  @hand.place = (@hand.place + direction * key_stride).limited_to(table_radius)
  if @hand.hold == :away { @hand.hold = :high }
}

pub fn toggle_press() {
  end_demo()
  if @hand.hold == :pressed {
    @hand.hold = :high
  } else {
    // A drag may have left the hand beyond the rim.
    press_at(@hand.place.limited_to(table_radius))
  }
}

pub fn put_away() {
  end_demo()
  @presser = none
  @hand.hold = :away
}

// A button that's let go in another window is never reported.
task let_go {
  loop {
    await Window.wait_for(["blur"])
    put_away()
  }
}
