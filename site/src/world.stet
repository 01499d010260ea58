// The state of the table, and the loop that moves it.
import ./grip
import ./rules/balance { is_balanced }
import ./rules/bird { step_seconds }
import ./rules/cascades { Cascades }
import ./rules/experiment { Experiment }
import ./rules/field { Forces }
import ./rules/flocks { Flocks }
import ./rules/hand { Hold, follow, glide_toward }
import ./rules/layout { Layout }
import ./rules/left_magnets { LeftMagnets }
import ./rules/loops { Loops }
import ./rules/magnet { Kind, Magnet }
import ./rules/pattern { Pattern }
import ./rules/rest { Rest }
import ./rules/storm { Storm }
import ./rules/tabletop { Tabletop }
import ./rules/trace { Reading }
import ./rules/whirlpools { rings }

// This table's patches make a good first loop, so everyone starts with it.
const first_seed = 1
const first_pattern = Pattern.triangles

// A hidden tab gets no frames, so a longer gap than this counts as this.
const longest_frame_seconds = 0.1

var seed = first_seed
pub var pattern = first_pattern
pub var top = Tabletop(Layout(first_pattern, first_seed), first_seed)
pub var forces = Forces {}
pub var loops = Loops()
pub var cascades = Cascades()
var rest = Rest()

// This is the experiment that was chosen, until the pins, temper or left magnets are changed.
pub var lit: Experiment? = none

// The loop never stops with a reversal, a storm or the magnet's glide still to finish.
tested claim if not animate.running {
  @loops.reversal is none
    and not @forces.storm.is_raging()
    and @forces.magnet.place == grip.hand.place
    and @forces.magnet.strength == grip.hand.hold.strength
    and if @forces.left.carry is some(carry) { carry.magnet.place == grip.hand.place }
}

// No magnet is stranded in mid-carry, and the hand never has two.
tested claim (@forces.left.carry is not none) == (grip.hand.hold == :carrying)
tested claim if @forces.left.carry is not none { @forces.magnet.strength == 0.0 }

// No control changes the birds or their fields without waking it.
tested claim if not animate.running { is_balanced(@top, @forces) }

live neighbors = @top.layout.neighbors()
pub live bearings = @top.bearings()
pub live flocks = Flocks.of(@bearings, @neighbors)
live all_rings = rings(@top.layout)
pub live whirlpools = @all_rings.filter_map(ring => ring.whirlpool(@top.layout, @top.birds))
pub live watched = @top.layout.nearest_pin(grip.landing)
pub live reading = Reading { planet: @forces.planet, northward: @top.northward() }

pub fn choose_magnet(kind: Kind) { @forces.magnet.kind = kind }

// The hand's magnet glides after the hand, a step at a time. This changes it at once.
pub fn set_magnet(magnet: Magnet) { @forces.magnet = magnet }

pub fn set_conformity(share: F64) {
  if share != @forces.conformity { @lit = none }
  @forces.conformity = share
}

pub fn set_stubbornness(share: F64) {
  if share != @forces.stubbornness { @lit = none }
  @forces.stubbornness = share
}

// Other files can change the left magnets only through this, which does the bookkeeping.
// Rearranging them puts out the lit experiment. That holds off the cascades too, and so does any
// part of a carry.
pub fn handle_left<T>(handle: fn(edit LeftMagnets) -> T) -> T {
  before = copy @forces.left
  answer = handle(edit @forces.left)
  is_rearranged = not @forces.left.is_arranged_as(before)
  is_carry = before.carry is not none or @forces.left.carry is not none
  if is_rearranged { @lit = none }
  if is_rearranged or is_carry { @cascades.note_handling() }
  answer
}

// Taking hold of the planet's slider takes over from a reversal.
pub fn set_planet(strength: F64) {
  @loops.stop_reversal()
  change_planet(strength)
}

// The field that a table starts with isn't a change, so that's set directly.
fn change_planet(strength: F64) {
  if strength != @forces.planet { @cascades.end_settling() }
  @forces.planet = strength
}

pub fn toggle_reversal() {
  if @loops.reversal is none { @loops.start_reversal() } else { @loops.stop_reversal() }

  // A reversal changes no force until its first step, so `wake` wouldn't start the loop for it.
  @rest.touch()
}

pub fn arrange(chosen: Pattern) {
  @pattern = chosen
  lay_table()
}

pub fn lay_new_table() {
  @seed = Random.below(1_000_000_000)
  lay_table()
}

// Call this once the left magnets have been cleared.
pub fn set_up(experiment: Experiment) {
  // These are part of the new table, so they come first, and it starts with no handling on record.
  handle_left((edit left) => experiment.lay_magnets(edit left))
  @seed = first_seed
  @pattern = experiment.pattern
  lay_table()
  @forces.conformity = experiment.conformity
  @forces.stubbornness = experiment.stubbornness
  @forces.planet = experiment.planet
  @lit = experiment
  if experiment == :cascades { @loops.start_reversal() }
}

// No bird moves to another pin. The old ones go with their pins, and new ones come.
fn lay_table() {
  @top = Tabletop(Layout(@pattern, @seed), @seed)
  @forces.planet = 0.0
  @loops.clear()
  @cascades = Cascades()
  @rest = Rest()
  @lit = none
}

pub fn raise_storm() { @forces.storm = Storm(F64(Random.below(1000))) }

task wake {
  restart on @forces, grip.hand

  @rest.touch()
}

task animate {
  run while not @rest.is_asleep

  var last_frame = await Window.next_frame()
  var seconds_due = 0.0
  loop {
    now = await Window.next_frame()
    seconds_due += min((now - last_frame) / 1000.0, longest_frame_seconds)
    last_frame = now
    while seconds_due >= step_seconds {
      seconds_due -= step_seconds
      step()
    }

    @rest.judge(@top, @forces)
    if @rest.has_rested { @cascades.end_settling() }
  }
}

fn step() {
  follow(edit @forces.magnet, grip.hand)
  advance_carry()
  grip.advance()
  @forces.storm.advance()
  advance_reversal()
  @top.step(@forces)
  @loops.record(@reading)
  is_forced = @forces.magnet.strength > Hold.high.strength or @forces.storm.is_raging()
  if is_forced { @cascades.ignore_this_burst() }
  @cascades.watch(@top, @reading)
  @rest.watch(@top)
}

// A glide rearranges nothing, so this spares each step the copy that `handle_left` would make.
fn advance_carry() {
  carry = @forces.left.carry else return
  var magnet = copy carry.magnet
  glide_toward(edit magnet, grip.hand.place)
  @forces.left.carry_to(magnet.place, magnet.along)
  @cascades.note_handling()
}

fn advance_reversal() {
  if @loops.reversal is none { return }
  if @loops.is_winding_up() { @cascades.clear() }
  var planet = @forces.planet
  @loops.advance(edit planet, @top.flapping_count())
  change_planet(planet)
}
