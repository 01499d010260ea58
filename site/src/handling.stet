// What the hand and the buttons do with left magnets, and why the last one was refused.
import ./grip
import ./rules/hand { Hold, arrived }
import ./rules/left_magnets { Refusal }
import ./rules/magnet { Magnet }
import ./rules/vector { Vector }
import ./world

// Only a press that begins after "Leave a magnet" leaves one.
type Leaving = off | with_next_press | with_this_press

var leaving = Leaving.off
pub live is_leaving = @leaving != :off

// Why the last magnet was refused. `repeats` tells a refusal from the one that it replaces.
pub data Refused { reason: Refusal, was_bringing_back: Bool, repeats: Int }

pub var refused: Refused? = none

fn report(refusal: Refusal?, was_bringing_back: Bool = false) {
  repeats = if @refused is some(last) { last.repeats + 1 } else { 0 }
  @refused = refusal.map(reason => Refused { reason, was_bringing_back, repeats })
}

pub fn toggle_leaving() {
  @refused = none
  @leaving = if @is_leaving { :off } else { :with_next_press }
}

pub fn cancel_leaving() { @leaving = :off }

// Presses the hand's own magnet down.
pub fn press_at(place: Vector) {
  @refused = none
  if @is_leaving {
    // The magnet comes down before the next step, so that even the quickest flick aims a comb.
    @leaving = :with_this_press
    grip.start_at(place, :pressed)
    world.set_magnet(Magnet { ..world.forces.magnet, place, strength: Hold.pressed.strength })
  } else {
    grip.land_at(place)
  }
}

// Call this as that press is let go.
pub fn leave_if_asked() {
  if @leaving == :with_this_press { leave() }
}

pub fn leave() {
  @leaving = :off
  magnet = arrived(world.forces.magnet, grip.hand.place)
  report(world.handle_left((edit left) => left.leave(magnet)))
  if @refused is not none { return }
  switch_off_own_magnet()
  grip.end_press()
}

// If the hand's magnet faded out as usual, it would pull as well as the one that takes its place.
fn switch_off_own_magnet() {
  world.set_magnet(Magnet { ..world.forces.magnet, strength: 0.0 })
}

// Returns false if there's no magnet at this place, or if the hand is about to leave one.
pub fn pick_up(place: Vector) -> Bool {
  if @is_leaving { return false }
  world.handle_left((edit left) => left.pick_up(place))
  center = world.forces.left.carry?.magnet.place else return false
  switch_off_own_magnet()
  grip.start_at(center, :carrying)
  @refused = none
  true
}

pub fn put_down() {
  carry = world.forces.left.carry else panic("no magnet is being carried")
  magnet = arrived(carry.magnet, grip.hand.place)
  world.handle_left((edit left) => left.carry_to(grip.hand.place, magnet.along))
  report(world.handle_left((edit left) => left.put_down()))
  grip.end_press()
}

pub fn remove_carried() {
  if not grip.is_carrying { return }
  world.handle_left((edit left) => left.remove_carried())
  grip.end_press()
}

// A magnet that's being carried goes back to where it lay.
pub fn interrupt_carry() {
  if not grip.is_carrying { return }
  world.handle_left((edit left) => left.put_back())
  grip.put_away()
}

// A carried magnet goes back first, so that it's cleared too, and remembered where it lay.
pub fn clear_magnets() {
  interrupt_carry()
  world.handle_left((edit left) => left.clear())
  @refused = none
}

// A carried magnet goes back first, so that none of those that return can take its place.
pub fn bring_back() {
  interrupt_carry()
  report(world.handle_left((edit left) => left.bring_back()), was_bringing_back: true)
}
