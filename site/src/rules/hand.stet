// Where a person is holding the magnet, and how the magnet follows them.
import ./magnet { Magnet }
import ./vector { Vector }

// The share of the way to the hand that the magnet moves in one step. Because it glides, a quick
// flick still passes over the birds between two of the pointer's positions.
const glide = 0.25

// A tap can be over before the next frame, so every press lasts for at least this many steps.
const shortest_press = 12

// A magnet that's held high only ruffles the birds, so crossing the table doesn't spoil a pattern.
// A hand that's carrying a left magnet has put its own away.
pub table Hold | strength: F64 {
  away         | 0.0
  high         | 0.1
  pressed      | 1.0
  carrying     | 0.0
}

// The magnet stays down for `press_steps_left` more steps, whatever the hold.
pub data Hand { place: Vector = Vector {}, hold: Hold = :away, press_steps_left: Int = 0 }

pub fn Hand.pressing(place: Vector) -> Hand {
  Hand { place, hold: :pressed, press_steps_left: shortest_press }
}

// Call this after each step.
pub fn Hand.advance(edit self) {
  if @press_steps_left > 0 { @press_steps_left -= 1 }
}

pub fn follow(edit magnet: Magnet, hand: Hand) {
  // A new press, or a magnet that's been put away, comes down at the hand and doesn't sweep to it.
  is_new_press = hand.press_steps_left == shortest_press
  if is_new_press or magnet.strength == 0.0 { magnet.place = hand.place }
  glide_toward(edit magnet, hand.place)

  hold = if hand.press_steps_left > 0 { Hold.pressed } else { hand.hold }
  change = (hold.strength - magnet.strength) * glide / 2.0
  magnet.strength = if change.abs() < 0.001 { hold.strength } else { magnet.strength + change }
}

// A magnet that's let go may still be trailing the hand. This is how it is once it has caught up.
pub fn arrived(take magnet: Magnet, place: Vector) -> Magnet {
  while magnet.place != place { glide_toward(edit magnet, place) }
  magnet
}

pub fn glide_toward(edit magnet: Magnet, place: Vector) {
  motion = (place - magnet.place) * glide
  if motion.length() < 0.01 {
    magnet.place = place
  } else {
    magnet.place += motion

    // Like a caster, a comb swings round to point the way that it's going.
    swing = magnet.along.cross(motion).atan2(magnet.along.dot(motion))
    magnet.along = Vector.toward(magnet.along.angle() + swing * min(motion.length() / 20.0, 0.5))
  }
}

test "the magnet ends up exactly where the hand is, and as strong as it's held" {
  hand = Hand { place: Vector { x: -300.0, y: 40.0 }, hold: each(Hold.all) }
  var magnet = Magnet { strength: 0.5 }
  for _ in 0..60 { follow(edit magnet, hand) }
  expect magnet.place == hand.place and magnet.strength == hand.hold.strength
}

test "a magnet that was put away doesn't drag across the table" {
  var magnet = Magnet {}
  follow(edit magnet, Hand { place: Vector { x: 300.0 }, hold: :pressed })
  expect magnet.place == Vector { x: 300.0 } and 0.0 < magnet.strength < 0.5
}

test "a comb turns to point the way that it's dragged, even straight backward" {
  way = each(Vector { x: -1.0 }, Vector { y: 1.0 }, Vector { y: -1.0 })
  var magnet = Magnet { kind: :comb, strength: 1.0 }
  for i in 0..60 {
    follow(edit magnet, Hand { place: way * F64(2 * i), hold: :pressed })
  }

  expect magnet.along.distance_to(way) < 0.05
}
