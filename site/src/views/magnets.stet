// The four magnets, and the buttons that choose between them and leave them on the table.
import ../handling
import ../rules/left_magnets { Refusal, base_radius, is_on_table }
import ../rules/magnet { Kind, Magnet }
import ../world
import ./drawing { point }

table label(kind: Kind) -> Str {
  :lure  => "Lure"
  :shoo  => "Shoo"
  :comb  => "Comb"
  :whirl => "Whirl"
}

table description(kind: Kind) -> Str {
  :lure  => "A south pole. Beaks turn toward it."
  :shoo  => "A north pole. Birds turn their backs on it."
  :comb  => "A bar. Birds end up facing the way you drag."
  :whirl => "A live wire. Birds circle it clockwise."
}

table reason(refusal: Refusal, was_bringing_back: Bool) -> Str {
  :too_many      | false => "One too many: the table holds six."
  :too_many      | true  => "Too many to come back: six at most."
  :too_close     | false => "That's too close to another magnet."
  :too_close     | true  => "Too close to another to come back."
  :off_the_table | _     => "A magnet has to lie inside the rim."
}

pub view MagnetPicker() {
  live chosen = world.forces.magnet.kind

  <section>
    <h2>"Your magnet"</h2>
    <div class="choices" role="group" aria-label="Magnets">
      for kind in Kind.all {
        <button aria-pressed={kind == @chosen} on.click={world.choose_magnet(kind)}>
          <svg viewBox="-46 -46 92 92" aria-hidden="true"><Shape kind={kind}/></svg>
          {label(kind)}
        </button>
      }
    </div>
    <p class="hint">{description(@chosen)}</p>
    <div class="choices">
      <button aria-pressed={handling.is_leaving} on.click={handling.toggle_leaving()}>
        "Leave a magnet"
      </button>
      <button on.click={handling.clear_magnets()}>"Clear magnets"</button>
      <button disabled={world.forces.left.removed.is_empty()} on.click={handling.bring_back()}>
        "Bring back"
      </button>
    </div>
  </section>
}

// This lies on the table's rim, since the panels may have been scrolled out of sight. Each refusal
// is drawn afresh, so that a screen reader hears a repeated one too.
pub view RefusalLine() {
  <p class="refusal" role="status">
    if handling.refused is some(refused) {
      <span key={refused.repeats}>{reason(refused.reason, refused.was_bringing_back)}</span>
    }
  </p>
}

// Only a comb has a way that it points.
fn degrees(magnet: Magnet) -> F64 {
  if magnet.kind == :comb { magnet.along.angle().to_degrees().round() } else { 0.0 }
}

// A left magnet is smaller than the one in hand, and is set in a dark base. It shows its lines of
// force while it's carried, and fades where letting go would remove it.
pub view LeftMagnet(magnet: Magnet, is_carried: Bool = false) {
  <g
    class="left-magnet {magnet.kind.name}"
    class.carried={is_carried}
    class.beyond-rim={not is_on_table(magnet.place)}
    transform="translate({point(magnet.place)}) rotate({degrees(magnet)})"
  >
    if is_carried { <path class="force" d={lines_of_force(magnet.kind)}/> }
    <circle class="base" r={base_radius}/>
    <g transform="scale(0.76)"><Shape kind={magnet.kind}/></g>
  </g>
}

// A magnet that's held high looks larger and fainter, and its lines of force show as it comes down.
pub view HeldMagnet(magnet: Magnet) {
  live scale = 1.2 - 0.2 * magnet.strength

  if magnet.strength > 0.0 {
    <g
      class="magnet {magnet.kind.name}"
      transform="translate({point(magnet.place)}) rotate({degrees(magnet)}) scale({@scale.round_to(2)})"
      opacity={min(magnet.strength * 8.0, 1.0).round_to(2)}
    >
      <path class="force" d={lines_of_force(magnet.kind)} opacity={magnet.strength.round_to(2)}/>
      <Shape kind={magnet.kind}/>
    </g>
  }
}

const spokes =
  "M36 0H110M-36 0H-110M0 36V110M0-36V-110M26 26L78 78M-26 26L-78 78M26-26L78-78M-26-26L-78-78"

const loops = "M42-6C130-90-130-90-42-6M42 6C130 90-130 90-42 6M42-2C260-150-260-150-42-2M42 2C260 150-260 150-42 2"
const circles = "M60 0A60 60 0 1 1 60-1M100 0A100 100 0 1 1 100-1"

table lines_of_force(kind: Kind) -> Str {
  :lure or :shoo => spokes
  :comb          => loops
  :whirl         => circles
}

view Shape(kind: Kind) {
  match kind {
    :lure => <Pole is_north={false}/>
    :shoo => <Pole is_north={true}/>
    :comb => <Bar/>
    :whirl => <Wire/>
  }
}

view Pole(is_north: Bool) {
  <circle class="shadow" cx="2" cy="6" r="33"/>
  <circle class="steel" r="31"/>
  <circle class={if is_north { "north" } else { "south" }} r="25"/>
  <path class="glint" d="M-18-8A20 20 0 0 1-6-19"/>
  <text>
    if is_north { "N" } else { "S" }
  </text>
}

view Bar() {
  <rect class="shadow" x="-44" y="-17" width="90" height="41" rx="8"/>
  <rect class="steel" x="-44" y="-18" width="88" height="36" rx="6"/>
  <path class="south" d="M0-15H-41V15H0Z"/>
  <path class="north" d="M0-15H41V15H0Z"/>
  <text x="-20">"S"</text>
  <text x="20">"N"</text>
}

view Wire() {
  <circle class="shadow" cx="2" cy="6" r="33"/>
  <circle class="steel" r="31"/>
  <circle class="copper" r="25"/>
  <path class="arrow" d="M0 14A14 14 0 1 1 14 0M7-4L14 3L20-5"/>
}
