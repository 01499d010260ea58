import ./field { Forces }
import ./layout { Layout }

data Bench { top: Tabletop, cascades: Cascades }

fn Bench.run(edit self, planet: F64, steps: Int) {
  for _ in 0..steps {
    @top.step(Forces { planet })
    @cascades.watch(@top, Reading { planet, northward: @top.northward() })
  }
}

fn new_table() -> Bench {
  Bench { top: Tabletop(Layout(:squares, 1), 1), cascades: Cascades() }
}

fn facing_north() -> Bench {
  var bench = new_table()
  bench.run(1.0, 600)
  bench.cascades.end_settling()
  bench
}

test "new birds that settle down aren't a cascade" {
  expect facing_north().cascades.recent.is_empty()
}

// How long birds that face north take to start flapping, once the planet points south.
fn steps_before_burst() -> Int {
  var probe = facing_north(), steps = 0
  loop {
    probe.run(-1.0, 1)
    if probe.top.flapping_count() > 0 { return steps }
    steps += 1
  }
}

test "a burst counts in full if the settling ends just before it, and not at all if just after" {
  (steps_late, expected) = each((0, 300), (1, 0))
  var bench = new_table()
  bench.run(1.0, 600)
  bench.run(-1.0, steps_before_burst() + steps_late)
  bench.cascades.end_settling()
  bench.run(-1.0, 900)
  expect bench.cascades.biggest == expected
}

test "a sudden reversal is one cascade, of every bird that turned round" {
  var bench = facing_north()
  bench.run(-1.0, 900)
  [cascade] = bench.cascades.recent else panic("there wasn't just one")
  expect cascade.birds == bench.top.birds.count(bird => bird.facing().x < 0.0)
  expect cascade.birds > 280 and bench.cascades.biggest == cascade.birds
  expect cascade.middle.planet == -1.0 and cascade.middle.northward.abs() < 0.1
}

test "a burst that was forced partway through isn't counted" {
  var bench = facing_north()
  bench.run(-1.0, 90)
  expect bench.top.flapping_count() > 0
  bench.cascades.ignore_this_burst()
  bench.run(-1.0, 900)
  expect bench.cascades.biggest == 0
}

test "a burst isn't counted if a magnet is handled partway through it" {
  var bench = facing_north()
  bench.run(-1.0, 90)
  expect bench.top.flapping_count() > 0
  bench.cascades.note_handling()
  bench.run(-1.0, 900)
  expect bench.cascades.biggest == 0
}

test "a burst counts only if it begins more than a second after a magnet was handled" {
  (first_step, expected) = each((120, 0), (121, 300))
  is_chart_cleared = each(false, true)
  var bench = facing_north()
  bench.cascades.note_handling()
  if is_chart_cleared { bench.cascades.clear() }
  bench.run(1.0, first_step - 1 - steps_before_burst())
  bench.run(-1.0, 900)
  expect bench.cascades.biggest == expected
}

test "tiny cascades are left out, and the biggest outlasts the list of recent ones" {
  var cascades = Cascades()
  cascades.end_settling()
  middle = Reading { planet: 0.0, northward: 0.0 }
  for birds in reverse 1..=30 { cascades.remember(Cascade { birds, middle }) }
  expect cascades.biggest == 30
  expect cascades.recent.map(cascade => cascade.birds) == List.filled_by(16, i => 20 - i)
}
