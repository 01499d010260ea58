// Turns the pointer and the keys into a hand that holds the magnet, and leaves others on the table.
import math { tau }
import ./rules/hand { Hand }
import ./rules/left_magnets { Refusal }
import ./rules/pattern { table_radius }
import ./rules/vector { Vector }
import ./world

// How far an arrow key moves the magnet.
const key_stride = 20.0

const demo_milliseconds = 3200.0

pub var hand = Hand {}

// Where the magnet was last pressed down, other than to leave it.
pub var landing = Vector {}

// The pointer that's pressing the magnet down. Any other finger is ignored until this one lifts.
var presser: Int? = none

// Only a press that begins after "Leave a magnet" leaves one.
type Leaving = off | with_next_press | with_this_press

var leaving = Leaving.off
pub live is_leaving = @leaving != :off

// Why the last magnet was refused. The count tells one refusal from another for the same reason.
pub var refusal: Refusal? = none
pub var refusal_count = 0

// Until someone takes the magnet, it shows what it can do by itself.
var is_demo_on = not Window.matches_media("(prefers-reduced-motion: reduce)")

task demonstrate {
  run while @is_demo_on

  await sleep(1500ms)
  start = await Window.next_frame()
  loop {
    progress = (await Window.next_frame() - start) / demo_milliseconds
    if progress >= 1.0 { break }
    place = Vector { x: 2.0 * progress - 1.0, y: 0.4 * (tau * progress).sin() } * table_radius
    @hand = Hand { place, hold: :pressed }
  }

  end_demo()
}

pub fn end_demo() {
  if @is_demo_on { @hand.hold = :away }
  @is_demo_on = false
}

pub fn press(pointer: Int, place: Vector) {
  if @presser is not none { return }
  end_demo()
  @presser = pointer
  press_at(place)
}

fn press_at(place: Vector) {
  @refusal = none
  if @is_leaving {
    // The magnet comes down before the next step, so that even the quickest flick aims a comb.
    @leaving = :with_this_press
    @hand = Hand { place, hold: :pressed }
    world.bring_magnet_down(place)
  } else {
    @landing = place
    @hand = Hand.pressing(place)
  }
}

// The frame loop calls this after each step.
pub fn advance() { @hand.advance() }

pub fn move(pointer: Int, place: Vector, can_hover: Bool) {
  if @presser == pointer {
    @hand = Hand { ..@hand, place, hold: :pressed }
  } else if @presser is none and can_hover {
    end_demo()
    @hand = Hand { ..@hand, place, hold: :high }
  }
}

pub fn release(pointer: Int, can_hover: Bool) {
  if @presser != pointer { return }
  if @leaving == :with_this_press { leave_magnet() }
  @presser = none
  @hand.hold = if can_hover { :high } else { :away }
}

// A touch that's cancelled was never let go, so it leaves nothing.
pub fn cancel_press(pointer: Int) {
  if @presser == pointer { put_away() }
}

// The pointer or the focus has left the table. A drag carries on beyond the rim.
pub fn withdraw() {
  if @presser is none { @hand.hold = :away }
}

pub fn nudge(direction: Vector) {
  end_demo()
  @hand.place = (@hand.place + direction * key_stride).limited_to(table_radius)
  if @hand.hold == :away { @hand.hold = :high }
}

pub fn toggle_press() {
  end_demo()
  if @hand.hold == :pressed {
    if @leaving == :with_this_press { leave_magnet() }
    @hand.hold = :high
  } else {
    // A drag may have left the hand beyond the rim.
    press_at(@hand.place.limited_to(table_radius))
  }
}

pub fn toggle_leaving() {
  @refusal = none
  @leaving = if @is_leaving { :off } else { :with_next_press }
}

pub fn enter() {
  end_demo()

  // As for Space, a drag may have left the hand out of sight beyond the rim.
  if @hand.hold == :away { @hand.place = @hand.place.limited_to(table_radius) }
  leave_magnet()
}

// This is for Esc anywhere on the page, since the focus is often on a button.
pub fn escape() {
  if @is_leaving { put_away() }
  @leaving = :off
}

fn leave_magnet() {
  @leaving = :off
  report(world.leave_magnet(@hand.place))
  if @refusal is none { end_press() }
}

// The press is over at once, since its magnet now lies on the table.
fn end_press() {
  @presser = none
  @hand = Hand { place: @hand.place, hold: if @hand.hold == :away { :away } else { :high } }
}

fn report(answer: Refusal?) {
  @refusal = answer
  if answer is not none { @refusal_count += 1 }
}

// Call this when the left magnets are cleared.
pub fn forget_left_magnets() { @refusal = none }

pub fn put_away() {
  end_demo()
  @presser = none
  @hand.hold = :away
}

// A button that's let go in another window is never reported.
task let_go {
  loop {
    await Window.wait_for(["blur"])
    put_away()
  }
}
