// The planet's controls, with their chart.
import browser
import icons { Icon }
import ../controls
import ../rules/reversal { Leg }
import ../world
import ./chart { Chart }
import ./slider { Slider }

table caption(leg: Leg?) -> Str {
  none               => "Reverse it slowly, and the birds draw a loop."
  some(:winding_up)  => "First the field turns everyone north…"
  some(:going_south) => "Now it swings south. Who will hold out?"
  some(:going_north) => "And back north, by a different road."
  some(:easing_off)  => "The field fades, but the birds remember."
}

// style.css decides in which windows the table stays put while the controls scroll. In the others,
// scrolling to the chart would take the birds out of sight.
fn table_stays_in_sight() -> Bool {
  drawing = document.query_selector(".table") else panic("the page has no table")
  window.get_computed_style(drawing).get_property_value("position") == "sticky"
}

pub view Planet() {
  // A button that starts a reversal can be in sight while the chart isn't.
  task show_chart {
    run while world.loops.reversal is not none
    restart on world.loops.reversals_started

    // Otherwise the second half of a double click would land on some other control.
    await sleep(500ms)
    if table_stays_in_sight() { Window.scroll_into_view("chart") }
  }

  <section>
    <h2>"The planet"</h2>
    <Chart
      trace={world.loops.trace}
      earlier={world.loops.earlier}
      cascades={world.cascades.recent}
      now={world.reading}
    />
    <Slider
      label="Planet's field"
      low="South"
      high="North"
      share={world.forces.planet}
      is_signed={true}
      on.slide={world.set_planet(value)}
    />
    <button class="primary" on.click={controls.toggle_reversal()}>
      if world.loops.reversal is none {
        <Icon name={icons.arrow_left_right}/>
        "Reverse the planet"
      } else {
        <Icon name={icons.square}/>
        "Stop reversing"
      }
    </button>
    <p class="hint" role="status">{caption(world.loops.reversal?.leg)}</p>
  </section>
}
