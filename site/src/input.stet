// Turns the pointer and the keys into a hand that holds the magnet, and handles the left ones.
import ./demo
import ./grip
import ./rules/hand { Hold }
import ./rules/left_magnets { Refusal, is_on_table }
import ./rules/magnet { Magnet }
import ./rules/pattern { table_radius }
import ./rules/vector { Vector }
import ./world

// How far an arrow key moves the magnet.
const key_stride = 20.0

// Where the pointer that's pressing was last seen.
var presser_place = Vector {}

// Only a press that begins after "Leave a magnet" leaves one.
type Leaving = off | with_next_press | with_this_press

var leaving = Leaving.off
pub live is_leaving = @leaving != :off

// Why the last magnet was refused. The count tells one refusal from another for the same reason.
pub var refusal: Refusal? = none
pub var refusal_count = 0
pub var was_bringing_back = false

pub fn press(pointer: Int, place: Vector) {
  if grip.presser is not none { return }
  demo.hand_over(:pointer)
  grip.set_presser(pointer)
  @presser_place = place
  if grip.is_carrying {
    // The pointer takes over a carry that Enter began.
    grip.move_to(place)
  } else if not pick_up(place) {
    press_at(place)
  }
}

fn press_at(place: Vector) {
  @refusal = none
  if @is_leaving {
    // The magnet comes down before the next step, so that even the quickest flick aims a comb.
    @leaving = :with_this_press
    grip.start_at(place, :pressed)
    world.set_magnet(Magnet { ..world.forces.magnet, place, strength: Hold.pressed.strength })
  } else {
    grip.land_at(place)
  }
}

pub fn move(pointer: Int, place: Vector, can_hover: Bool) {
  if grip.presser == pointer {
    if grip.is_carrying {
      // A magnet that's taken by its edge stays held by its edge, so a mere tap doesn't shift it.
      grip.move_to(grip.hand.place + (place - @presser_place))
    } else {
      grip.move_to(place)
      grip.set_hold(:pressed)
    }

    @presser_place = place
  } else if grip.presser is none and can_hover {
    demo.hand_over(:pointer)
    grip.move_to(place)
    if not grip.is_carrying { grip.set_hold(:high) }
  }
}

pub fn release(pointer: Int, can_hover: Bool) {
  if grip.presser != pointer { return }
  if grip.is_carrying {
    if is_on_table(grip.hand.place) { put_down() } else { remove_carried() }
  } else if @leaving == :with_this_press {
    leave_magnet()
  }

  grip.set_presser(none)
  grip.set_hold(if can_hover { :high } else { :away })
}

// A touch that's cancelled was never let go, so it leaves nothing.
pub fn cancel_press(pointer: Int) {
  if grip.presser == pointer { put_away() }
}

// The pointer has left the table. A drag or a carry goes on beyond the rim.
pub fn withdraw() {
  if grip.presser is none and not grip.is_carrying { grip.set_hold(:away) }
}

pub fn lose_focus() {
  if grip.is_carrying { put_away() } else { withdraw() }
}

pub fn nudge(direction: Vector) {
  demo.hand_over(:keys)
  grip.move_to((grip.hand.place + direction * key_stride).limited_to(table_radius))
  if grip.hand.hold == :away { grip.set_hold(:high) }
}

pub fn toggle_press() {
  if grip.is_carrying { return }
  demo.hand_over(:keys)
  if grip.hand.hold == :pressed {
    if @leaving == :with_this_press { leave_magnet() }
    grip.set_hold(:high)
  } else {
    // A drag may have left the hand beyond the rim.
    press_at(grip.hand.place.limited_to(table_radius))
  }
}

pub fn toggle_leaving() {
  @refusal = none
  @leaving = if @is_leaving { :off } else { :with_next_press }
}

pub fn enter() {
  demo.hand_over(:keys)

  // As for Space, a drag may have left the hand out of sight beyond the rim.
  if grip.hand.hold == :away { grip.move_to(grip.hand.place.limited_to(table_radius)) }
  if grip.is_carrying { put_down() } else if not pick_up(grip.hand.place) { leave_magnet() }
}

// This is for Esc anywhere on the page, since the focus is often on a button.
pub fn escape() {
  if @is_leaving or grip.is_carrying { put_away() }
  @leaving = :off
}

fn leave_magnet() {
  @leaving = :off
  report(world.leave_magnet(grip.hand.place))
  if @refusal is none { grip.end_press() }
}

// Returns false if there's no magnet at this place, or if the hand is about to leave one.
fn pick_up(place: Vector) -> Bool {
  if @is_leaving { return false }
  center = world.pick_up(place) else return false
  grip.start_at(center, :carrying)
  @refusal = none
  true
}

fn put_down() {
  report(world.put_down(grip.hand.place))
  grip.end_press()
}

pub fn remove_carried() {
  if not grip.is_carrying { return }
  world.handle_left((edit left) => left.remove_carried())
  grip.end_press()
}

pub fn clear_magnets() {
  if grip.is_carrying { put_away() }
  @refusal = none
  world.handle_left((edit left) => left.clear())
}

// A carried magnet goes back first, so that none of those that return can take its place.
pub fn bring_back() {
  if grip.is_carrying { put_away() }
  report(world.handle_left((edit left) => left.bring_back()), is_bringing_back: true)
}

fn report(answer: Refusal?, is_bringing_back: Bool = false) {
  @refusal = answer
  @was_bringing_back = is_bringing_back
  if answer is not none { @refusal_count += 1 }
}

pub fn put_away() {
  demo.end()
  if grip.is_carrying { world.handle_left((edit left) => left.put_back()) }
  grip.put_away()
}

// A button that's let go in another window is never reported.
task let_go {
  loop {
    await Window.wait_for(["blur"])
    put_away()
  }
}
