// The buttons that set up an experiment, and a line on what to look for in it.
import ../controls
import ../rules/experiment { Experiment }
import ../world

table label(experiment: Experiment) -> Str {
  :ripples    => "Ripples"
  :whirlpools => "Whirlpools"
  :cascades   => "Cascades"
  :two_poles  => "Two poles"
}

table advice(experiment: Experiment?) -> Str {
  some(:ripples)    => "Let the flock settle. Then tap the table, and watch a shiver spread."
  some(:whirlpools) => "On a honeycomb, true needles chase each other round the hexagons."
  some(:cascades)   => "As the planet reverses, stubborn patches hold out and then flip at once."
  some(:two_poles)  => "The birds trace the field from one pole to the other. Try moving one."
  none              => "Each of these sets the table up afresh, to show one thing that the birds do."
}

pub view Experiments() {
  <section>
    <h2>"Things to try"</h2>
    <div class="choices" role="group" aria-label="Experiments">
      for experiment in Experiment.all {
        <button aria-pressed={experiment == world.lit} on.click={controls.set_up(experiment)}>
          {label(experiment)}
        </button>
      }
    </div>
    <p class="hint two-lines">{advice(world.lit)}</p>
  </section>
}
