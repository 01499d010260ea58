// Turns the pointer and the keys into a hand that holds the magnet, and handles the left ones.
import math { tau }
import ./rules/hand { Hand }
import ./rules/left_magnets { Refusal, is_on_table }
import ./rules/pattern { table_radius }
import ./rules/vector { Vector }
import ./world

// How far an arrow key moves the magnet.
const key_stride = 20.0

const demo_milliseconds = 3200.0

pub var hand = Hand {}
live is_carrying = @hand.hold == :carrying

// Where the magnet was last pressed down, other than to leave it or to pick one up.
pub var landing = Vector {}

// The pointer that's pressing the magnet down. Any other finger is ignored until this one lifts.
var presser: Int? = none
var presser_place = Vector {}

// Only a press that begins after "Leave a magnet" leaves one.
type Leaving = off | with_next_press | with_this_press

var leaving = Leaving.off
pub live is_leaving = @leaving != :off

// Why the last magnet was refused. The count tells one refusal from another for the same reason.
pub var refusal: Refusal? = none
pub var refusal_count = 0
pub var was_bringing_back = false

// Until someone takes the magnet, it shows what it can do by itself.
var is_demo_on = not Window.matches_media("(prefers-reduced-motion: reduce)")

task demonstrate {
  run while @is_demo_on

  await sleep(1500ms)
  start = await Window.next_frame()
  loop {
    progress = (await Window.next_frame() - start) / demo_milliseconds
    if progress >= 1.0 { break }
    place = Vector { x: 2.0 * progress - 1.0, y: 0.4 * (tau * progress).sin() } * table_radius
    @hand = Hand { place, hold: :pressed }
  }

  end_demo()
}

pub fn end_demo() {
  if @is_demo_on { @hand.hold = :away }
  @is_demo_on = false
}

// Until a person has moved the hand, it's wherever the demonstration left it.
var was_moved = false

fn take_by_pointer() {
  end_demo()
  @was_moved = true
}

// The keys start from the middle, as if there had been no demonstration.
fn take_by_key() {
  end_demo()
  if @was_moved { return }
  @was_moved = true
  @hand = Hand {}
  world.reset_magnet()
}

pub fn press(pointer: Int, place: Vector) {
  if @presser is not none { return }
  take_by_pointer()
  @presser = pointer
  @presser_place = place
  if @is_carrying {
    // The pointer takes over a carry that Enter began.
    @hand.place = place
  } else if not pick_up(place) {
    press_at(place)
  }
}

fn press_at(place: Vector) {
  @refusal = none
  if @is_leaving {
    // The magnet comes down before the next step, so that even the quickest flick aims a comb.
    @leaving = :with_this_press
    @hand = Hand { place, hold: :pressed }
    world.bring_magnet_down(place)
  } else {
    @landing = place
    @hand = Hand.pressing(place)
  }
}

// The frame loop calls this after each step.
pub fn advance() { @hand.advance() }

pub fn move(pointer: Int, place: Vector, can_hover: Bool) {
  if @presser == pointer {
    if @is_carrying {
      // A magnet that's taken by its edge stays held by its edge, so a mere tap doesn't shift it.
      @hand.place += place - @presser_place
    } else {
      @hand = Hand { ..@hand, place, hold: :pressed }
    }

    @presser_place = place
  } else if @presser is none and can_hover {
    take_by_pointer()
    @hand = Hand { ..@hand, place, hold: if @is_carrying { :carrying } else { :high } }
  }
}

pub fn release(pointer: Int, can_hover: Bool) {
  if @presser != pointer { return }
  if @is_carrying {
    if is_on_table(@hand.place) { put_down() } else { remove_carried() }
  } else if @leaving == :with_this_press {
    leave_magnet()
  }

  @presser = none
  @hand.hold = if can_hover { :high } else { :away }
}

// A touch that's cancelled was never let go, so it leaves nothing.
pub fn cancel_press(pointer: Int) {
  if @presser == pointer { put_away() }
}

// The pointer has left the table. A drag or a carry goes on beyond the rim.
pub fn withdraw() {
  if @presser is none and not @is_carrying { @hand.hold = :away }
}

pub fn lose_focus() {
  if @is_carrying { put_away() } else { withdraw() }
}

pub fn nudge(direction: Vector) {
  take_by_key()
  @hand.place = (@hand.place + direction * key_stride).limited_to(table_radius)
  if @hand.hold == :away { @hand.hold = :high }
}

pub fn toggle_press() {
  if @is_carrying { return }
  take_by_key()
  if @hand.hold == :pressed {
    if @leaving == :with_this_press { leave_magnet() }
    @hand.hold = :high
  } else {
    // A drag may have left the hand beyond the rim.
    press_at(@hand.place.limited_to(table_radius))
  }
}

pub fn toggle_leaving() {
  @refusal = none
  @leaving = if @is_leaving { :off } else { :with_next_press }
}

pub fn enter() {
  take_by_key()

  // As for Space, a drag may have left the hand out of sight beyond the rim.
  if @hand.hold == :away { @hand.place = @hand.place.limited_to(table_radius) }
  if @is_carrying { put_down() } else if not pick_up(@hand.place) { leave_magnet() }
}

// This is for Esc anywhere on the page, since the focus is often on a button.
pub fn escape() {
  if @is_leaving or @is_carrying { put_away() }
  @leaving = :off
}

fn leave_magnet() {
  @leaving = :off
  report(world.leave_magnet(@hand.place))
  if @refusal is none { end_press() }
}

// Returns false if there's no magnet at this place, or if the hand is about to leave one.
fn pick_up(place: Vector) -> Bool {
  if @is_leaving { return false }
  center = world.pick_up(place) else return false
  @hand = Hand { place: center, hold: :carrying }
  @refusal = none
  true
}

fn put_down() {
  report(world.put_down(@hand.place))
  end_press()
}

pub fn remove_carried() {
  if not @is_carrying { return }
  world.remove_carried()
  end_press()
}

// A carried magnet goes back first, so that none of those that return can take its place.
pub fn bring_back() {
  if @is_carrying { put_away() }
  report(world.bring_back(), is_bringing_back: true)
}

// The press is over at once, since its magnet has left the hand.
fn end_press() {
  @presser = none
  @hand = Hand { place: @hand.place, hold: if @hand.hold == :away { :away } else { :high } }
}

fn report(answer: Refusal?, is_bringing_back: Bool = false) {
  @refusal = answer
  @was_bringing_back = is_bringing_back
  if answer is not none { @refusal_count += 1 }
}

// Call this before the left magnets are cleared.
pub fn forget_left_magnets() {
  if @is_carrying { put_away() }
  @refusal = none
}

pub fn put_away() {
  end_demo()
  if @is_carrying { world.put_back() }
  @presser = none
  @hand.hold = :away
}

// A button that's let go in another window is never reported.
task let_go {
  loop {
    await Window.wait_for(["blur"])
    put_away()
  }
}
