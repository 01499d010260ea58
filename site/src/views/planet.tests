import test_tabs { BrowserTab, becomes_true, css, wait }
import ../rules/trace { Reading }
import ../tests/helpers/acting { walk, walk_and_leave }
import ../tests/helpers/looking { birds, figure, left_magnets, numbers_of, red_numbers }
import ../tests/helpers/opening { open_page, open_table }

with test_tabs

fn drawn_trace(tab: BrowserTab, class: Str = "trace") -> List<Reading> {
  numbers = numbers_of(tab, ".{class}", "d")
  numbers.chunks(2).map(pair => Reading { planet: pair[0] / 125.0, northward: -pair[1] / 85.0 })
}

fn is_reversing(tab: BrowserTab) -> Bool { tab.is_visible("Stop reversing") }

fn wait_for_reversal(tab: BrowserTab) {
  for _ in 0..30 {
    wait(2s)
    if not is_reversing(tab) { return }
  }

  panic("the reversal took over a minute")
}

test "the chart's dot shows the planet's field, and the way that the drawn birds face" {
  set_time_limit(2m)
  tab = open_table()
  tab.type("Planet's field", "-40")
  wait(5s)
  all = birds(tab)
  northward = all.sum(bird => bird.facing().x) / F64(all.size)
  expect northward < -0.3
  expect numbers_of(tab, ".now", "cx") == [-50.0]
  expect numbers_of(tab, ".now", "cy")[0].is_near(-85.0 * northward, 0.5)
}

test "reversing the planet draws a closed loop with steps in it, and leaves the birds facing north" {
  set_time_limit(3m)
  tab = open_table()
  tab.click("Reverse the planet")
  wait_for_reversal(tab)
  expect tab.value("Planet's field") == "0"

  trace = drawn_trace(tab)
  expect trace[0].planet == 1.0 and trace[0].northward > 0.9
  turn = trace.find_where(reading => reading.planet < -0.98) else panic("it never got south")
  expect trace[turn].northward < -0.9

  // The birds hold out: at first they still face north, though the field has turned against them.
  (down, up) = (trace[..turn], trace[turn..])
  expect down.filter(reading => reading.planet > -0.1).all(reading => reading.northward > 0.6)
  expect up.any(reading => reading.planet > 0.1 and reading.northward < -0.6)
  expect trace[trace.size - 1].northward > 0.6

  // A step is a fall of a tenth of the birds while the field hardly moves, after a level stretch.
  var steps = 0, is_falling = false
  for reading in down {
    soon = down.first_where(later => later.planet < reading.planet - 0.025) else break
    fall = reading.northward - soon.northward
    if fall > 0.15 and not is_falling { steps += 1 }
    if fall > 0.15 { is_falling = true } else if fall < 0.06 { is_falling = false }
  }

  expect steps >= 3

  // Nearly every bird flips in some cascade on the way south, and again on the way back.
  sizes = red_numbers(tab).words().list().filter_map(label => label.to_int())
  expect sizes.size >= 6 and 400 < sizes.sum() <= 2 * tab.count(css(".stage .pigeon"))
  expect sizes.max() == figure(tab, "Biggest cascade")
}

test "the line under the planet's button tells of each part of a reversal in turn" {
  set_time_limit(2m)
  tab = open_page()
  tab.click("Cascades")
  var lines = List<Text>()
  for _ in 0..60 {
    line = tab.texts(css(".hint[role=status]"))[0]
    if lines.last() != line { lines.push(line) }
    wait(1s)
  }

  expect lines == [
    "First the field turns everyone north…",
    "Now it swings south. Who will hold out?",
    "And back north, by a different road.",
    "The field fades, but the birds remember.",
    "Reverse it slowly, and the birds draw a loop.",
  ]
}

test "a reversal stops where it is when it's told to, or when the slider is taken" {
  set_time_limit(2m)
  tab = open_table()
  tab.click("Reverse the planet")
  wait(4s)
  tab.click("Stop reversing")
  stopped_at = tab.value("Planet's field")
  wait(1s)
  expect tab.value("Planet's field") == stopped_at and stopped_at != "0"

  tab.click("Reverse the planet")
  wait(300ms)
  expect is_reversing(tab)
  tab.type("Planet's field", "25")
  wait(1s)
  expect not is_reversing(tab) and tab.value("Planet's field") == "25"
}

test "leaving, moving, removing, clearing and bringing back magnets don't stop a reversal" {
  set_time_limit(2m)
  tab = open_page()
  tab.click("Reverse the planet")
  for key in ["enter", "enter", "enter", "enter", "delete", "enter"] {
    walk(tab, 1)
    tab.press(key)
    wait(500ms)
  }

  tab.click("Clear magnets")
  wait(500ms)
  tab.click("Bring back")
  wait(500ms)
  expect tab.is_visible("Stop reversing")
}

test "new pins in the middle of a reversal stop it, and start a clean chart" {
  set_time_limit(2m)
  tab = open_table()
  tab.click("Reverse the planet")
  wait(4s)
  expect drawn_trace(tab).size > 20
  tab.click("Squares")
  wait(1s)
  expect not is_reversing(tab) and tab.value("Planet's field") == "0"
  expect drawn_trace(tab).all(reading => reading.planet == 0.0)
}

test "a cascade's label stands beside its step" {
  set_time_limit(2m)
  tab = open_table()
  tab.type("Planet's field", "100")
  wait(3s)
  tab.type("Planet's field", "-35")
  wait(6s)

  // The step is 35% of the way along an axis of 125, and the label is 5 to its right.
  expect numbers_of(tab, ".cascade:last-of-type", "x")[0].is_near(-38.75, 0.1)
  label_y = numbers_of(tab, ".cascade:last-of-type", "y")[0]
  expect -85.0 < label_y < numbers_of(tab, ".now", "cy")[0]
}

test "the side that the planet points to glows, and the birds face it the right way up" {
  set_time_limit(2m)
  (percent, lit, unlit, scale) =
    each(("100", "north", "south", "1"), ("-100", "south", "north", "-1"))
  tab = open_table()
  tab.type("Planet's field", percent)
  wait(4s)
  expect numbers_of(tab, ".glow.{lit}", "style") == [1.0]
  expect numbers_of(tab, ".glow.{unlit}", "style") == [0.0]
  upright = tab.count(css(".stage .pigeon[transform$='scale(1 {scale})']"))
  expect upright == tab.count(css(".stage .pigeon"))
}

fn has_faint_line(tab: BrowserTab) -> Bool { tab.count(css(".earlier, .legend")) > 0 }

// The birds' last shivers may have added to the dark line, straight up or down, after its end.
fn is_faint_line(tab: BrowserTab, drawn: [Reading]) -> Bool {
  faint = drawn_trace(tab, class: "earlier")
  100 < faint.size <= drawn.size
    and drawn[..faint.size] == faint
    and drawn[faint.size..].all(reading => reading.planet == 0.0)
}

test "a left magnet changes the loop, and the last whole loop stays as a faint line" {
  set_time_limit(5m)
  tab = open_page()
  wait(20s)
  tab.click("Reverse the planet")
  wait_for_reversal(tab)
  first = drawn_trace(tab)
  expect red_numbers(tab) == "88 58 94 48 88 58 94 48" and not has_faint_line(tab)

  walk_and_leave(tab, "Lure", 10)
  wait(20s)
  tab.click("Reverse the planet")
  expect is_faint_line(tab, first) and tab.texts(css(".legend")) == ["earlier loop"]
  wait(50s)
  expect becomes_true(10s, () => not is_reversing(tab))
  second = drawn_trace(tab)
  expect red_numbers(tab) == "24 57 110 10 9 23 68 46 9 17 21"
  expect figure(tab, "Biggest cascade") == 110 and is_faint_line(tab, first)

  // One more patch flips as the field fades, and its burst ends just after the reversal does.
  wait(2s)
  expect red_numbers(tab) == "24 57 110 10 9 23 68 46 9 17 21 24"

  // Neither play with the slider nor a stopped reversal is any part of the faint line.
  tab.type("Planet's field", "-50")
  wait(2s)
  tab.click("Reverse the planet")
  wait(5s)
  is_stopped_by_button = each(true, false)
  if is_stopped_by_button { tab.click("Stop reversing") } else { tab.type("Planet's field", "70") }
  tab.click("Reverse the planet")
  expect is_faint_line(tab, second)

  tab.click("New table")
  expect not has_faint_line(tab) and left_magnets(tab) == ["lure 10 0"]
  tab.click("Reverse the planet")
  expect not has_faint_line(tab)
}

test "Cascades in the middle of a reversal starts afresh, with no faint line" {
  set_time_limit(5m)
  tab = open_page()
  tab.click("Cascades")
  wait_for_reversal(tab)
  tab.click("Reverse the planet")
  expect has_faint_line(tab)
  wait(20s)
  tab.click("Cascades")
  expect not has_faint_line(tab)
  wait_for_reversal(tab)
  expect red_numbers(tab) == "88 58 94 48 88 58 94 48" and not has_faint_line(tab)
}

// This is one of README.md's known limits.
test "at 100% stubbornness two loops differ, though nothing was changed" {
  set_time_limit(5m)
  tab = open_page()
  tab.type("Stubbornness", "100")
  for (pause, first_numbers) in [(20s, "31 27 30 "), (2s, "51 38 33 ")] {
    wait(pause)
    tab.click("Reverse the planet")
    wait(45s)
    expect is_reversing(tab) and becomes_true(1m, () => not is_reversing(tab))
    expect red_numbers(tab).starts_with(first_numbers) and figure(tab, "Biggest cascade") == 58
  }
}

// This measures the text as the browser draws it.
fn expect_readable_numbers(tab: BrowserTab) {
  paper = tab.bounding_box(css(".paper"))
  boxes = tab.bounding_boxes(css(".cascade"))
  for i, box in boxes {
    expect paper.x <= box.x <= paper.x + paper.width - box.width
    expect paper.y <= box.y <= paper.y + paper.height - box.height
    expect not boxes[..i].any(other => other.overlaps(box))
  }
}

test "a loop can be drawn without a magnet and then with it back, and no number covers another" {
  set_time_limit(5m)
  tab = open_page()
  walk_and_leave(tab, "Lure", 10)
  tab.click("Cascades")
  wait_for_reversal(tab)
  first = drawn_trace(tab)
  expect red_numbers(tab) == "88 58 94 48 88 58 94 48"

  tab.click("Bring back")
  wait(20s)
  tab.click("Reverse the planet")
  wait(50s)
  expect becomes_true(10s, () => not is_reversing(tab))
  wait(2s)
  expect red_numbers(tab) == "24 57 110 10 9 23 68 46 9 17 21 24" and is_faint_line(tab, first)
  expect_readable_numbers(tab)

  // The twelfth has the same step as the first, and stands one line above it.
  boxes = tab.bounding_boxes(css(".cascade"))
  expect boxes[11].x.is_near(boxes[0].x, 5.0) and boxes[11].y.is_near(boxes[0].y - 14.5, 1.0)
}

test "a full chart of cascades at the same two steps can all be read" {
  set_time_limit(5m)
  tab = open_table()
  for _ in 0..10 {
    for percent in ["100", "-100"] {
      tab.type("Planet's field", percent)
      wait(3s)
    }
  }

  expect tab.count(css(".cascade")) == 16
  expect_readable_numbers(tab)
}
