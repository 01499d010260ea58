// What each move of the pointer and each key means.
import ./demo
import ./grip
import ./handling
import ./rules/left_magnets { is_on_table }
import ./rules/pattern { table_radius }
import ./rules/vector { Vector }

// How far an arrow key moves the magnet.
const key_stride = 20.0

// Where the pointer that's pressing was last seen.
var presser_place = Vector {}

pub fn press(pointer: Int, place: Vector) {
  if grip.presser is not none { return }
  demo.hand_over(:pointer)
  grip.set_presser(pointer)
  @presser_place = place
  if grip.is_carrying {
    // The pointer takes over a carry that Enter began.
    grip.move_to(place)
  } else if not handling.pick_up(place) {
    handling.press_at(place)
  }
}

pub fn move(pointer: Int, place: Vector, can_hover: Bool) {
  if grip.presser == pointer {
    if grip.is_carrying {
      // A magnet that's taken by its edge stays held by its edge, so a mere tap doesn't shift it.
      grip.move_to(grip.hand.place + (place - @presser_place))
    } else {
      grip.move_to(place)
      grip.set_hold(:pressed)
    }

    @presser_place = place
  } else if grip.presser is none and can_hover {
    demo.hand_over(:pointer)
    grip.move_to(place)
    if not grip.is_carrying { grip.set_hold(:high) }
  }
}

pub fn release(pointer: Int, can_hover: Bool) {
  if grip.presser != pointer { return }
  if grip.is_carrying {
    if is_on_table(grip.hand.place) { handling.put_down() } else { handling.remove_carried() }
  } else {
    handling.leave_if_asked()
  }

  grip.set_presser(none)
  grip.set_hold(if can_hover { :high } else { :away })
}

// A touch that's cancelled was never let go, so it leaves nothing.
pub fn cancel_press(pointer: Int) {
  if grip.presser == pointer { put_away() }
}

// The pointer has left the table. A drag or a carry goes on beyond the rim.
pub fn withdraw() {
  if grip.presser is none and not grip.is_carrying { grip.set_hold(:away) }
}

pub fn lose_focus() {
  if grip.is_carrying { put_away() } else { withdraw() }
}

pub fn nudge(direction: Vector) {
  demo.hand_over(:keys)
  grip.move_to((grip.hand.place + direction * key_stride).limited_to(table_radius))
  if grip.hand.hold == :away { grip.set_hold(:high) }
}

pub fn toggle_press() {
  if grip.is_carrying { return }
  demo.hand_over(:keys)
  if grip.hand.hold == :pressed {
    handling.leave_if_asked()
    grip.set_hold(:high)
  } else {
    // A drag may have left the hand beyond the rim.
    handling.press_at(grip.hand.place.limited_to(table_radius))
  }
}

pub fn enter() {
  demo.hand_over(:keys)

  // As for Space, a drag may have left the hand out of sight beyond the rim.
  if grip.hand.hold == :away { grip.move_to(grip.hand.place.limited_to(table_radius)) }
  if grip.is_carrying {
    handling.put_down()
  } else if not handling.pick_up(grip.hand.place) {
    handling.leave()
  }
}

// This is for Esc anywhere on the page, since the focus is often on a button.
pub fn escape() {
  if handling.is_leaving or grip.is_carrying { put_away() }
  handling.cancel_leaving()
}

pub fn put_away() {
  demo.end()
  handling.interrupt_carry()
  grip.put_away()
}

// A button that's let go in another window is never reported.
task let_go {
  loop {
    await Window.wait_for(["blur"])
    put_away()
  }
}
