// When a new table's settling ends, and what's counted before and after that.
import random
import test_tabs { BrowserTab, css, wait }
import ../rules/pattern { Pattern }
import ./helpers/acting { point_at, walk_and_leave }
import ./helpers/looking { cascades, stage }
import ./helpers/opening { open_page }

with test_tabs

test "a table that settles in several flurries shows no cascade" {
  set_time_limit(2m)
  tab = open_page()
  tab.click(each("Squares", "Scatter", "Whirlpools"))
  wait(20s)
  expect cascades(tab) == ("", 0)
}

test "a mouse that hovers over the rim doesn't end the settling" {
  set_time_limit(2m)
  tab = open_page()
  tab.click("Squares")
  wait(1s)
  point_at(tab, 400.0, 0.0)
  wait(333ms)
  tab.hover(css("h1"))
  wait(20s)
  expect cascades(tab) == ("", 0)
}

test "each of twenty new tables settles without a cascade" {
  set_time_limit(5m)
  tab = open_page()
  tab.click("Whirlpools")
  for _ in 0..20 {
    tab.click("New table")
    wait(30s)
    expect cascades(tab) == ("", 0)
  }
}

test "the planet's slider ends the settling, but the burst that's under way isn't counted" {
  set_time_limit(2m)
  tab = open_page()
  tab.click("Squares")
  wait(500ms)
  tab.type("Planet's field", "100")
  wait(3s)
  tab.type("Planet's field", "-100")
  wait(10s)
  expect cascades(tab) == ("300", 300)
}

test "once the birds have come to rest, a change of temper can set off a cascade" {
  set_time_limit(2m)
  tab = open_page()
  tab.click("Sunflower")
  wait(20s)
  tab.type("Stubbornness", "0")
  wait(20s)
  expect cascades(tab) == ("106", 106)
}

test "the reversal that Cascades starts with has all of its cascades counted" {
  set_time_limit(2m)
  tab = open_page()
  tab.click("Cascades")
  wait(1m)
  expect tab.is_visible("Reverse the planet")
  expect cascades(tab) == ("88 58 94 48 88 58 94 48", 94)
}

test "a reversal ends the settling" {
  set_time_limit(2m)
  tab = open_page()
  tab.click("Squares")
  wait(1s)
  tab.click("Reverse the planet")
  wait(1m)
  expect tab.is_visible("Reverse the planet")
  expect cascades(tab) == ("94 12 185 94 12 185", 185)
}

test "a reversal that's stopped while it winds up has still ended the settling" {
  set_time_limit(2m)
  tab = open_page()
  tab.click("Squares")
  tab.click("Reverse the planet")
  wait(200ms)
  tab.click("Stop reversing")
  wait(4s)
  expect cascades(tab) == ("", 0)
  tab.type("Stubbornness", "0")
  wait(10s)
  expect cascades(tab).1 > 0
}

test "the planet's controls don't end the settling unless they change its field" {
  set_time_limit(2m)
  tab = open_page()
  tab.click("Squares")
  wait(1s)
  is_slider = each(true, false)
  if is_slider {
    tab.fire_event("Planet's field", "input")
  } else {
    tab.double_click("Reverse the planet")
  }

  wait(20s)
  expect tab.value("Planet's field") == "0"
  expect cascades(tab) == ("", 0)
}

test "the field that an experiment starts with doesn't end the settling, but rest under it does" {
  set_time_limit(2m)
  (pause, is_counted) = each((4s, false), (20s, true))
  tab = open_page()
  tab.click("Ripples")

  // The iron catches many birds facing south, and they flip when it lets go.
  tab.type("Stubbornness", "100")
  wait(pause)
  tab.type("Stubbornness", "0")
  wait(20s)
  expect (cascades(tab).1 > 0) == is_counted
}

test "a storm or a pressed magnet doesn't end the settling, but the rest that follows does" {
  set_time_limit(2m)
  (pause, is_counted) = each((4s, false), (30s, true))
  tab = open_page()
  is_storm = each(true, false)
  if is_storm { tab.click("Storm") } else { tab.press_in(stage, "space") }
  wait(1s)
  tab.press_in(stage, "escape")
  wait(pause)
  tab.type("Stubbornness", "0")
  wait(20s)
  expect (cascades(tab).1 > 0) == is_counted
}

test "a touch that moves no bird doesn't put off their rest" {
  set_time_limit(2m)
  tab = open_page()
  tab.click("Sunflower")
  for _ in 0..10 {
    for magnet in ["Shoo", "Lure"] {
      wait(1s)
      tab.click(magnet)
    }
  }

  tab.type("Stubbornness", "0")
  wait(20s)
  expect cascades(tab) == ("106", 106)
}

// After nine seconds these birds have been still for long enough, but they stir again before that
// frame is over.
test "a pause that's too short to stop the loop isn't rest" {
  set_time_limit(2m)
  (pause, is_counted) = each((10s, false), (1m, true))
  tab = open_page()
  tab.type("Conformity", "67")
  tab.type("Stubbornness", "16")
  tab.click("Honeycomb")
  wait(pause)
  tab.type("Conformity", "0")
  wait(20s)
  expect (cascades(tab).1 > 0) == is_counted
}

// Each press of "New table" gives other iron.
fn left_alone(pattern: Pattern, presses: Int, conformity: Int, stubbornness: Int) -> BrowserTab {
  tab = open_page()
  tab.type("Conformity", "{conformity}")
  tab.type("Stubbornness", "{stubbornness}")
  tab.click(pattern.label)
  for _ in 0..presses { tab.click("New table") }
  wait(2m)
  tab
}

// A run takes seconds, so this and the next draw from a few seeds in place of having parameters.
test "a new table that's left alone shows no cascade, whatever its pattern, iron and temper" {
  set_time_limit(5m)
  chosen = each(Pattern.all)
  var rng = random.new(100 * Int(chosen) + each(0..5))
  expect cascades(left_alone(chosen, rng.below(6), rng.below(101), rng.below(101))) == ("", 0)
}

type Disturbance = arrow | space | escape | storm | conformity | stubbornness

test "no magnet, storm or change of temper ends a new table's settling" {
  set_time_limit(5m)
  var rng = random.new(each(0..25))
  tab = open_page()

  // Triangles is there already, so that keeps the table that the page opened with.
  tables = Pattern.all.map(pattern => "{pattern.label}") + ["Ripples", "Whirlpools"]
  tab.click(tables[rng.below(tables.size)])

  // These are over before any new table could come to rest.
  for _ in 0..3 {
    wait(1500ms)
    match Disturbance.all[rng.below(Disturbance.all.size)] {
      :arrow => tab.press_in(stage, "right")
      :space => tab.press_in(stage, "space")
      :escape => tab.press_in(stage, "escape")
      :storm => tab.click("Storm")
      :conformity => tab.type("Conformity", "{rng.below(101)}")
      :stubbornness => tab.type("Stubbornness", "{rng.below(101)}")
    }
  }

  wait(2m)
  expect cascades(tab) == ("", 0)
}

test "nearly true needles on squares, with no iron, settle without a cascade" {
  set_time_limit(5m)
  expect cascades(left_alone(:squares, 2, 5, 0)) == ("", 0)
}

test "a left magnet doesn't end the settling, but the rest around it does" {
  set_time_limit(2m)
  (pause, is_counted) = each((3s, false), (30s, true))
  tab = open_page()
  walk_and_leave(tab, "Lure", 10)
  wait(pause)
  tab.type("Stubbornness", "0")
  wait(20s)
  expect (cascades(tab).1 > 0) == is_counted
}

test "bringing a magnet back doesn't end the settling" {
  set_time_limit(2m)
  (pause, is_counted) = each((3s, false), (30s, true))
  tab = open_page()
  walk_and_leave(tab, "Lure", 10)
  tab.click("Clear magnets")
  tab.click("Bring back")
  wait(pause)
  tab.type("Stubbornness", "0")
  wait(20s)
  expect (cascades(tab).1 > 0) == is_counted
}
