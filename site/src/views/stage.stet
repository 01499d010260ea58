// The table and everything on it.
import ../handling
import ../input
import ../rules/vector { Vector }
import ../world
import ./eddies { Eddies }
import ./magnets { HeldMagnet, LeftMagnet }
import ./pigeon { Pigeon, Pose }
import ./rim { Rim, outer_radius }
import ./surface { Grain, Territories }

const view_box = "{-outer_radius} {-outer_radius} {2.0 * outer_radius} {2.0 * outer_radius}"

const keys = "The arrow keys move the magnet, and Space presses it down or lifts it. "
  + "Enter leaves a magnet, picks one up or puts it down, and Delete removes one that you carry."

pub view Stage() {
  <div
    class="stage"
    role="application"
    aria-label="The table"
    aria-description={keys}
    tabindex="0"
    on.pointerdown={
      if event.button == 0 and is_over_table(event) { input.press(event.id, place_of(event)) }
    }
    on.pointermove={input.move(event.id, place_of(event), not event.touch)}
    on.pointerup={input.release(event.id, can_hover(event))}
    on.pointercancel={input.cancel_press(event.id)}
    on.pointerleave={input.withdraw()}
    on.blur={input.lose_focus()}
    on.keydown={handle_key(event)}
  >
    <div class="glow north" style.opacity={max(world.forces.planet, 0.0).round_to(2)}></div>
    <div class="glow south" style.opacity={max(-world.forces.planet, 0.0).round_to(2)}></div>
    <svg viewBox={view_box} aria-hidden="true">
      <Territories layout={world.top.layout} flocks={world.flocks} bearings={world.bearings}/>
    </svg>
    <svg viewBox={view_box} aria-hidden="true">
      <Grain layout={world.top.layout} stubbornness={world.forces.stubbornness}/>
      <Rim/>
      <Ring place={world.top.layout.pins[world.watched].place}/>
    </svg>
    <svg viewBox={view_box} aria-hidden="true">
      <Birds/>
      <Eddies whirlpools={world.whirlpools}/>
      <g>
        for i, magnet in world.forces.left.lying key i { <LeftMagnet magnet={magnet}/> }
        if world.forces.left.carry is some(carry) {
          <LeftMagnet magnet={carry.magnet} is_carried={true}/>
        }
      </g>
      <HeldMagnet magnet={world.forces.magnet}/>
    </svg>
  </div>
}

// This marks the bird that the close-up shows.
view Ring(place: Vector) {
  <circle class="ring" cx={place.x.round_to(1)} cy={place.y.round_to(1)} r="23"/>
}

view Birds() {
  live places = world.top.layout.pins.map(pin => pin.place)
  live poses = world.top.birds.map(Pose.of)

  for i, pose in @poses key i { <Pigeon number={i} place={@places[i]} pose={pose}/> }
}

// The event gives pixels on the screen, and the table may be drawn at any size.
fn place_of(event: PointerEvent) -> Vector {
  from_middle = Vector { x: event.x - event.width / 2.0, y: event.y - event.height / 2.0 }
  from_middle * (2.0 * outer_radius / max(event.width, 1.0))
}

// The table also hears a drag that has left it, and a touch that only just missed it.
fn is_over_table(event: PointerEvent) -> Bool { place_of(event).length() <= outer_radius }

fn can_hover(event: PointerEvent) -> Bool { not event.touch and is_over_table(event) }

fn handle_key(event: KeyEvent) {
  if event.alt or event.ctrl or event.meta { return }
  match event.key {
    "ArrowLeft" => input.nudge(Vector { x: -1.0 })
    "ArrowRight" => input.nudge(Vector { x: 1.0 })
    "ArrowUp" => input.nudge(Vector { y: -1.0 })
    "ArrowDown" => input.nudge(Vector { y: 1.0 })
    " " => if not event.repeat { input.toggle_press() }
    "Enter" => if not event.repeat { input.enter() }
    // A Mac's Delete key is called Backspace.
    "Delete" | "Backspace" => handling.remove_carried()
    "Escape" => input.put_away()
    else => return
  }

  event.prevent_default()
}
