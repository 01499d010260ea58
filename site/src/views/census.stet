// The figures that sum up the table.
import ../world

pub view Census() {
  live alone = world.flocks.all.count(flock => flock.is_alone())

  <section>
    <h2>"{world.top.birds.size} pigeons"</h2>
    <dl class="figures">
      <Figure label="Flocks" count={world.flocks.all.size}/>
      <Figure label="Largest flock" count={world.flocks.largest_size()}/>
      <Figure label="Flocks of one" count={@alone}/>
      <Figure label="Whirlpools" count={world.whirlpools.size}/>
      <Figure label="Biggest cascade" count={world.cascades.biggest}/>
    </dl>
  </section>
}

view Figure(label: Str, count: Int) {
  <div><dt>{label}</dt><dd>"{count}"</dd></div>
}
