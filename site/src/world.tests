// When a new table's settling ends, and what's counted before and after that.
import test_tabs { BrowserTab, css, wait }
import ./reading { figure, open_page, point_at, stage }
import ./rules/pattern { Pattern }

with test_tabs

// The chart's red numbers in order, and the figure for the biggest cascade.
fn shown(tab: BrowserTab) -> (Text, Int) {
  (tab.texts(css(".cascade")).join(" "), figure(tab, "Biggest cascade"))
}

test "a table that settles in several flurries shows no cascade" {
  set_time_limit(2m)
  tab = open_page()
  tab.click(each("Squares", "Scatter", "Whirlpools"))
  wait(20s)
  expect shown(tab) == ("", 0)
}

test "a mouse that hovers over the rim doesn't end the settling" {
  set_time_limit(2m)
  tab = open_page()
  tab.click("Squares")
  wait(1s)
  point_at(tab, 400.0, 0.0)
  wait(333ms)
  tab.hover(css("h1"))
  wait(20s)
  expect shown(tab) == ("", 0)
}

test "each of twenty new tables settles without a cascade" {
  set_time_limit(5m)
  tab = open_page()
  tab.click("Whirlpools")
  for _ in 0..20 {
    tab.click("New table")
    wait(30s)
    expect shown(tab) == ("", 0)
  }
}

test "the planet's slider ends the settling, but the burst that's under way isn't counted" {
  set_time_limit(2m)
  tab = open_page()
  tab.click("Squares")
  wait(500ms)
  tab.type("Planet's field", "100")
  wait(3s)
  tab.type("Planet's field", "-100")
  wait(10s)
  expect shown(tab) == ("300", 300)
}

test "once the birds have come to rest, a change of temper can set off a cascade" {
  set_time_limit(2m)
  tab = open_page()
  tab.click("Sunflower")
  wait(20s)
  tab.type("Stubbornness", "0")
  wait(20s)
  expect shown(tab) == ("106", 106)
}

test "the reversal that Cascades starts with has all of its cascades counted" {
  set_time_limit(2m)
  tab = open_page()
  tab.click("Cascades")
  wait(1m)
  expect tab.is_visible("Reverse the planet")
  expect shown(tab) == ("88 58 94 48 88 58 94 48", 94)
}

test "a reversal ends the settling" {
  set_time_limit(2m)
  tab = open_page()
  tab.click("Squares")
  wait(1s)
  tab.click("Reverse the planet")
  wait(1m)
  expect tab.is_visible("Reverse the planet")
  expect shown(tab) == ("94 12 185 94 12 185", 185)
}

type Percent = Int where 0 <= it <= 100

// Each press of "New table" gives other iron.
type Presses = Int where 0 <= it <= 5

test "a new table that's left alone shows no cascade, whatever its pattern, iron and temper" (
  pattern: Pattern,
  presses: Presses,
  conformity: Percent,
  stubbornness: Percent,
) {
  set_time_limit(5m)
  tab = open_page()
  tab.type("Conformity", "{conformity}")
  tab.type("Stubbornness", "{stubbornness}")
  tab.click(pattern.label)
  for _ in 0..presses { tab.click("New table") }
  wait(2m)
  expect shown(tab) == ("", 0)
}

type Opening = first_table | pattern(Pattern) | ripples | whirlpools
type Touch = hover | press | put_away | storm | conformity(Percent) | stubbornness(Percent)

// These come a second and a half apart, so they're over before any new table could come to rest.
type Touches = List<Touch> where it.size <= 3

test "no magnet, storm or change of temper ends a new table's settling" (
  opening: Opening,
  touches: Touches,
) {
  set_time_limit(5m)
  tab = open_page()
  match opening {
    :first_table => {}
    :pattern(pattern) => tab.click(pattern.label)
    :ripples => tab.click("Ripples")
    :whirlpools => tab.click("Whirlpools")
  }

  for touch in touches {
    wait(1500ms)
    match touch {
      :hover => tab.press_in(stage, "right")
      :press => tab.press_in(stage, "space")
      :put_away => tab.press_in(stage, "escape")
      :storm => tab.click("Storm")
      :conformity(percent) => tab.type("Conformity", "{percent}")
      :stubbornness(percent) => tab.type("Stubbornness", "{percent}")
    }
  }

  wait(2m)
  expect shown(tab) == ("", 0)
}
