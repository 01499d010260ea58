import test_tabs { BrowserTab, css, wait }
import ../tests/helpers/looking { birds, numbers_of, ring_place, stage }
import ../tests/helpers/opening { open_table }

with test_tabs

fn arrow_tip(tab: BrowserTab, part: Str) -> Vector {
  [_, _, x, y, ..] = numbers_of(tab, ".arrow.from-{part}", "d") else return Vector {}
  Vector { x, y }
}

test "among free copycats who face south, the fields are the planet's and four neighbors'" {
  set_time_limit(2m)
  tab = open_table()
  tab.click("Squares")
  tab.type("Stubbornness", "0")
  tab.type("Conformity", "100")
  tab.type("Planet's field", "-60")
  wait(8s)

  // Each neighbor gives 30%, and the planet's arrow is a third as long as the combined one.
  expect tab.texts(css(".part dt")) == ["Neighbors", "Iron grain", "Planet", "Magnet", "Combined"]
  expect tab.texts(css(".part dd")) == ["120%", "0%", "60%", "0%", "180%"]
  expect arrow_tip(tab, "planet") == Vector { x: -18.0 }
  expect numbers_of(tab, ".from-planet .way path", "transform")[0].abs() == 180.0
  expect tab.texts(css(".doing")) == ["It faces south, in a flock of {birds(tab).size}."]
}

test "pressing rings the nearest bird, whose arrows add up to the way that it faces" {
  set_time_limit(2m)
  tab = open_table()
  tab.click("Squares")
  tab.type("Planet's field", "90")
  for key in ["left", "left", "left", "down"] { tab.press_in(stage, key) }
  tab.press("space")
  for _ in 0..4 { tab.press("up") }
  wait(6s)
  ring = ring_place(tab)
  expect ring == Vector { x: -60.0, y: 20.0 }

  parts = ["neighbors", "iron", "planet", "magnet"].map(part => arrow_tip(tab, part))
  combined = arrow_tip(tab, "combined")
  expect parts[3].y < -20.0
  expect (Vector.average(parts) * 4.0).distance_to(combined) < 5.0
  bird = birds(tab).first_where(bird => bird.place == ring) else panic("the ring is empty")
  expect bird.facing().dot(combined) > 0.99 * combined.length()
  expect numbers_of(tab, ".closeup .pigeon", "transform")[2] == bird.degrees
}

test "the ring finds a bird in any pattern, even from the rim" {
  set_time_limit(2m)
  tab = open_table()
  for _ in 0..25 { tab.press_in(stage, "down") }
  tab.press("space")
  for pattern in ["Sunflower", "Scatter"] {
    tab.click(pattern)
    expect ring_place(tab).y > 340.0
    ring = ring_place(tab)
    expect birds(tab).any(bird => bird.place == ring)
  }
}
