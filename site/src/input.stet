// Turns the pointer and the keys into a hand that holds the magnet.
import ./rules/hand { Hand }
import ./rules/pattern { table_radius }
import ./rules/vector { Vector }

// How far an arrow key moves the magnet.
const key_stride = 20.0

pub var hand = Hand {}

// Where the magnet was last pressed down.
pub var landing = Vector {}

// The pointer that's pressing the magnet down. Any other finger is ignored until this one lifts.
var presser: Int? = none

pub fn press(pointer: Int, place: Vector) {
  if @presser is not none { return }
  @presser = pointer
  @landing = place
  @hand = Hand { place, hold: :pressed }
}

pub fn move(pointer: Int, place: Vector, can_hover: Bool) {
  if @presser == pointer {
    @hand = Hand { place, hold: :pressed }
  } else if @presser is none and can_hover {
    @hand = Hand { place, hold: :high }
  }
}

pub fn release(pointer: Int, can_hover: Bool) {
  if @presser != pointer { return }
  @presser = none
  @hand.hold = if can_hover { :high } else { :away }
}

// The pointer or the focus has left the table. A drag carries on beyond the rim.
pub fn leave() {
  if @presser is none { @hand.hold = :away }
}

pub fn nudge(direction: Vector) {
  @hand.place = (@hand.place + direction * key_stride).limited_to(table_radius)
  if @hand.hold == :away { @hand.hold = :high }
}

pub fn toggle_press() {
  @hand.hold = if @hand.hold == :pressed { :high } else { :pressed }
  if @hand.hold == :pressed { @landing = @hand.place }
}

pub fn put_away() {
  @presser = none
  @hand.hold = :away
}

// A button that's let go in another window is never reported.
task let_go {
  loop {
    await Window.wait_for(["blur"])
    put_away()
  }
}
