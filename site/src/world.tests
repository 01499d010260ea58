// When a new table's settling ends, and what's counted before and after that.
import random
import test_tabs { BrowserTab, css, wait }
import ./reading { figure, open_page, point_at, stage }
import ./rules/pattern { Pattern }

with test_tabs

// The chart's red numbers in order, and the figure for the biggest cascade.
fn shown(tab: BrowserTab) -> (Text, Int) {
  (tab.texts(css(".cascade")).join(" "), figure(tab, "Biggest cascade"))
}

test "a table that settles in several flurries shows no cascade" {
  set_time_limit(2m)
  tab = open_page()
  tab.click(each("Squares", "Scatter", "Whirlpools"))
  wait(20s)
  expect shown(tab) == ("", 0)
}

test "a mouse that hovers over the rim doesn't end the settling" {
  set_time_limit(2m)
  tab = open_page()
  tab.click("Squares")
  wait(1s)
  point_at(tab, 400.0, 0.0)
  wait(333ms)
  tab.hover(css("h1"))
  wait(20s)
  expect shown(tab) == ("", 0)
}

test "each of twenty new tables settles without a cascade" {
  set_time_limit(5m)
  tab = open_page()
  tab.click("Whirlpools")
  for _ in 0..20 {
    tab.click("New table")
    wait(30s)
    expect shown(tab) == ("", 0)
  }
}

test "the planet's slider ends the settling, but the burst that's under way isn't counted" {
  set_time_limit(2m)
  tab = open_page()
  tab.click("Squares")
  wait(500ms)
  tab.type("Planet's field", "100")
  wait(3s)
  tab.type("Planet's field", "-100")
  wait(10s)
  expect shown(tab) == ("300", 300)
}

test "once the birds have come to rest, a change of temper can set off a cascade" {
  set_time_limit(2m)
  tab = open_page()
  tab.click("Sunflower")
  wait(20s)
  tab.type("Stubbornness", "0")
  wait(20s)
  expect shown(tab) == ("106", 106)
}

test "the reversal that Cascades starts with has all of its cascades counted" {
  set_time_limit(2m)
  tab = open_page()
  tab.click("Cascades")
  wait(1m)
  expect tab.is_visible("Reverse the planet")
  expect shown(tab) == ("88 58 94 48 88 58 94 48", 94)
}

test "a reversal ends the settling" {
  set_time_limit(2m)
  tab = open_page()
  tab.click("Squares")
  wait(1s)
  tab.click("Reverse the planet")
  wait(1m)
  expect tab.is_visible("Reverse the planet")
  expect shown(tab) == ("94 12 185 94 12 185", 185)
}

// Each press of "New table" gives other iron.
fn left_alone(pattern: Pattern, presses: Int, conformity: Int, stubbornness: Int) -> BrowserTab {
  tab = open_page()
  tab.type("Conformity", "{conformity}")
  tab.type("Stubbornness", "{stubbornness}")
  tab.click(pattern.label)
  for _ in 0..presses { tab.click("New table") }
  wait(2m)
  tab
}

// A run takes seconds, so this and the next draw from a few seeds in place of having parameters.
test "a new table that's left alone shows no cascade, whatever its pattern, iron and temper" {
  set_time_limit(5m)
  chosen = each(Pattern.all)
  var rng = random.new(100 * Int(chosen) + each(0..5))
  expect shown(left_alone(chosen, rng.below(6), rng.below(101), rng.below(101))) == ("", 0)
}

test "no magnet, storm or change of temper ends a new table's settling" {
  set_time_limit(5m)
  var rng = random.new(each(0..25))
  tab = open_page()

  // Triangles is there already, so that keeps the table that the page opened with.
  tables = Pattern.all.map(pattern => "{pattern.label}") + ["Ripples", "Whirlpools"]
  tab.click(tables[rng.below(tables.size)])

  // These are over before any new table could come to rest.
  for _ in 0..3 {
    wait(1500ms)
    match rng.below(6) {
      0 => tab.press_in(stage, "right")
      1 => tab.press_in(stage, "space")
      2 => tab.press_in(stage, "escape")
      3 => tab.click("Storm")
      4 => tab.type("Conformity", "{rng.below(101)}")
      else => tab.type("Stubbornness", "{rng.below(101)}")
    }
  }

  wait(2m)
  expect shown(tab) == ("", 0)
}

test "nearly true needles on squares, with no iron, settle without a cascade" {
  set_time_limit(5m)
  expect shown(left_alone(:squares, 2, 5, 0)) == ("", 0)
}
