// The buttons that set up an experiment, and a line on what to look for in it.
import ../rules/experiment { Experiment }
import ../world

table label(experiment: Experiment) -> Str {
  :ripples    => "Ripples"
  :whirlpools => "Whirlpools"
  :cascades   => "Cascades"
}

table advice(experiment: Experiment?) -> Str {
  some(:ripples)    => "Let the flock settle. Then tap the table, and watch a shiver spread."
  some(:whirlpools) => "On a honeycomb, true needles chase each other round the hexagons."
  some(:cascades)   => "As the planet reverses, stubborn patches hold out and then flip at once."
  none              => "This table is your own mixture. Pick one of these to start afresh."
}

pub view Experiments() {
  live current = Experiment.all.first_where(it => it.is_set_up(world.pattern, world.forces))

  <section>
    <h2>"Things to try"</h2>
    <div class="choices" role="group" aria-label="Experiments">
      for experiment in Experiment.all {
        <button aria-pressed={experiment == @current} on.click={world.set_up(experiment)}>
          {label(experiment)}
        </button>
      }
    </div>
    <p class="hint two-lines">{advice(@current)}</p>
  </section>
}
