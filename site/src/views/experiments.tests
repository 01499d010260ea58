import test_tabs { BrowserTab, css, wait }
import ../rules/vector { Vector }
import ../tests/helpers/acting { walk, walk_and_leave }
import ../tests/helpers/looking { birds, figure, left_magnets, lit_experiments, magnet_row, stage }
import ../tests/helpers/opening { open_page, open_table }

with test_tabs

test "in Ripples the birds make one flock, and a tap in the middle reaches the rim" {
  set_time_limit(2m)
  tab = open_table()
  tab.click("Ripples")
  wait(10s)
  expect figure(tab, "Flocks") == 1
  before = birds(tab)
  tab.press_in(stage, "space")
  wait(200ms)
  tab.press("escape")
  wait(600ms)
  after = birds(tab)
  expect any i, bird in after {
    bird.place.length() > 340.0 and bird.facing().dot(before[i].facing()) < 0.98
  }
}

test "Whirlpools has dozens of them, turning both ways" {
  set_time_limit(2m)
  tab = open_table()
  tab.click("Whirlpools")
  wait(8s)
  expect figure(tab, "Whirlpools") == tab.count(css(".whirlpool")) >= 24
  expect 5 < tab.count(css(".whirlpool[transform$='-1)']")) < figure(tab, "Whirlpools") - 5
}

test "Cascades brings back the first table, and starts to reverse the planet" {
  set_time_limit(2m)
  tab = open_table()
  grain = tab.attribute(css(".grain"), "d")
  tab.click("Whirlpools")
  tab.click("New table")
  tab.double_click("Cascades")
  expect tab.attribute(css(".grain"), "d") == grain
  expect tab.is_visible("Stop reversing")
  expect tab.value("Conformity") == "90" and tab.value("Stubbornness") == "50"
}

// The field of a north pole, which is 42 above the pins. Only its shape matters here.
fn away_from(pole: Vector, pin: Vector) -> Vector {
  (pin - pole) / pin.distance_to(pole).hypot(42.0).pow(3.0)
}

test "in Two poles the birds come to rest along the two magnets' field" {
  set_time_limit(2m)
  tab = open_page()
  walk_and_leave(tab, "Whirl", 9)
  tab.click("Two poles")
  wait(20s)
  all = birds(tab)
  wait(10s)
  expect birds(tab) == all and figure(tab, "Biggest cascade") == 0

  row = all.filter(bird => bird.place.y == 0.0)
  expect row.count(bird => bird.place.x.abs() < 200.0 and bird.facing().x > 0.99) == 9
  expect row.count(bird => bird.place.x.abs() > 200.0 and bird.facing().x < -0.99) == 10
  for bird in all {
    field = away_from(Vector { x: -200.0 }, bird.place) - away_from(Vector { x: 200.0 }, bird.place)
    expect bird.facing().dot(field) > 10.0.to_radians().cos() * field.length()
  }

  expect lit_experiments(tab) == ["Two poles"]
  tab.click("Squares")
  expect left_magnets(tab) == ["lure 10 0", "shoo -10 0"] and lit_experiments(tab).is_empty()
  tab.click("Ripples")
  expect left_magnets(tab).is_empty()
}

test "an experiment is lit only by choosing it, and not by matching its settings" {
  set_time_limit(2m)
  tab = open_page()
  expect lit_experiments(tab).is_empty()
  tab.type("Conformity", "100")
  tab.type("Stubbornness", "0")
  expect lit_experiments(tab).is_empty()
  for name in ["Two poles", "Ripples", "Whirlpools", "Cascades"] {
    tab.click(name)
    expect lit_experiments(tab) == [name]
  }

  // There are none to clear.
  tab.click("Clear magnets")
  expect lit_experiments(tab) == ["Cascades"]
}

// Picks up the magnet under the hand, carries it, presses a key, and brings the hand back.
fn carry(tab: BrowserTab, north: Int, key: Str) {
  tab.press_in(stage, "enter")
  walk(tab, north)
  tab.press(key)
  walk(tab, -north)
}

type Change = new_table | conformity | stubbornness | leaving | moving | removing | clearing

test "an experiment stays lit until the pins, temper or left magnets are changed" {
  set_time_limit(2m)
  tab = open_page()
  tab.click("Two poles")
  for name in ["Triangles", "Comb", "Storm", "Reverse the planet"] { tab.click(name) }
  walk_and_leave(tab, "Lure", 7)
  walk(tab, 3)
  carry(tab, 2, "escape")
  carry(tab, 0, "enter")
  carry(tab, -18, "enter")
  expect lit_experiments(tab) == ["Two poles"]

  match each(Change.all) {
    :new_table => tab.click("New table")
    :conformity => for percent in ["99", "100"] { tab.type("Conformity", percent) }
    :stubbornness => tab.type("Stubbornness", "1")
    :leaving => walk_and_leave(tab, "Lure", 5)
    :moving => carry(tab, 1, "enter")
    :removing => carry(tab, 0, "delete")
    :clearing => tab.click("Clear magnets")
  }

  expect lit_experiments(tab).is_empty()
}

test "the planet's slider leaves an experiment lit, and other pins zero it but keep the temper" {
  set_time_limit(2m)
  tab = open_page()
  tab.click("Ripples")
  tab.type("Planet's field", "-50")
  expect lit_experiments(tab) == ["Ripples"]
  tab.click("Triangles")
  expect lit_experiments(tab) == ["Ripples"] and tab.value("Planet's field") == "-50"
  tab.click("Squares")
  expect lit_experiments(tab).is_empty() and tab.value("Planet's field") == "0"
  expect tab.value("Conformity") == "100" and tab.value("Stubbornness") == "0"
}

test "a magnet that an experiment cleared comes back, wakes the birds and puts out the light" {
  set_time_limit(2m)
  tab = open_page()
  walk_and_leave(tab, "Whirl", 10)
  tab.click("Ripples")
  wait(20s)
  resting = birds(tab)
  wait(5s)
  expect birds(tab) == resting and lit_experiments(tab) == ["Ripples"]
  tab.click("Bring back")
  wait(1s)
  expect birds(tab) != resting
    and magnet_row(tab) == "45% at 270"
    and lit_experiments(tab).is_empty()
  wait(20s)
  expect figure(tab, "Biggest cascade") == 0
}

test "an experiment stays lit if no magnet has room to come back" {
  set_time_limit(2m)
  tab = open_page()
  walk_and_leave(tab, "Whirl", 9)
  tab.click("Two poles")
  tab.click("Bring back")
  expect left_magnets(tab) == ["lure 10 0", "shoo -10 0"] and lit_experiments(tab) == ["Two poles"]
}
