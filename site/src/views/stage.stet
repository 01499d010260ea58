// The table and everything on it.
import ../world
import ./pigeon { Pigeon, Pose }
import ./rim { Rim, outer_radius }
import ./surface { Grain, Territories }

const view_box = "{-outer_radius} {-outer_radius} {2.0 * outer_radius} {2.0 * outer_radius}"

pub view Stage() {
  <div class="stage" role="img" aria-label="The table">
    <svg viewBox={view_box}>
      <Territories layout={world.top.layout} flocks={world.flocks} bearings={world.bearings}/>
    </svg>
    <svg viewBox={view_box}>
      <Grain layout={world.top.layout} stubbornness={world.forces.stubbornness}/>
      <Rim/>
    </svg>
    <svg viewBox={view_box}>
      <Birds/>
    </svg>
  </div>
}

view Birds() {
  live places = world.top.layout.pins.map(pin => pin.place)
  live poses = world.top.birds.map(Pose.of)

  for i, pose in @poses key i { <Pigeon number={i} place={@places[i]} pose={pose}/> }
}
