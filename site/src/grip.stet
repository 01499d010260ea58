// The hand, which is where the magnet is being held and how. The demonstration, the pointer and the
// keys move it, and the frame loop makes the magnet follow.
import ./rules/hand { Hand, Hold }
import ./rules/vector { Vector }

pub var hand = Hand {}
pub live is_carrying = @hand.hold == :carrying

// Where the magnet was last pressed down, other than to leave it or to pick one up.
pub var landing = Vector {}

// The pointer that's pressing the magnet down. Any other finger is ignored until this one lifts.
pub var presser: Int? = none

pub fn move_to(place: Vector) { @hand.place = place }
pub fn set_hold(hold: Hold) { @hand.hold = hold }
pub fn set_presser(pointer: Int?) { @presser = pointer }

// Unlike those, this cuts short a tap that's still being felt.
pub fn start_at(place: Vector, hold: Hold) { @hand = Hand { place, hold } }

// An ordinary press is felt however brief it is, and rings the nearest bird.
pub fn land_at(place: Vector) {
  @landing = place
  @hand = Hand.pressing(place)
}

// The press is over at once, since its magnet has left the hand.
pub fn end_press() {
  @presser = none
  start_at(@hand.place, if @hand.hold == :away { :away } else { :high })
}

pub fn put_away() {
  @presser = none
  @hand.hold = :away
}

// The frame loop calls this at each step.
pub fn advance() { @hand.advance() }
