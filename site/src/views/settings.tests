import test_tabs { css, wait }
import ../tests/helpers/looking { DrawnBird, birds, flapping }
import ../tests/helpers/opening { open_table }

with test_tabs

fn nearest_pins(all: [DrawnBird]) -> Int {
  middle = all.min_by(bird => bird.place.length()) else panic("there are no birds")
  all.count(bird => 0.0 < bird.place.distance_to(middle.place) < 45.0)
}

test "a pattern's button lays the pins out that way" {
  set_time_limit(2m)
  (name, expected) = each(("Squares", 4), ("Honeycomb", 3))
  tab = open_table()
  tab.click(name)
  expect tab.texts(css("[aria-label=Patterns] [aria-pressed=true]")) == [name]
  expect nearest_pins(birds(tab)) == expected
}

test "choosing the pattern that's already there leaves the birds alone" {
  set_time_limit(2m)
  tab = open_table()
  tab.click("Triangles")
  wait(300ms)
  expect flapping(tab) == 0
  tab.click("Sunflower")
  wait(300ms)
  expect flapping(tab) > 50
}

test "a new table has a new scatter and new iron" {
  set_time_limit(2m)
  tab = open_table()
  tab.click("Scatter")
  grain = tab.attribute(css(".grain"), "d")
  tab.click("New table")
  expect tab.attribute(css(".grain"), "d") != grain
  expect tab.texts(css("[aria-label=Patterns] [aria-pressed=true]")) == ["Scatter"]
}

test "free birds on squares face the same way as their neighbors only if they're copycats" {
  set_time_limit(2m)
  (conformity, is_alike) = each(("0", false), ("100", true))
  tab = open_table()
  tab.type("Stubbornness", "0")
  tab.type("Conformity", conformity)
  expect tab.texts(css(".left .slider b")) == ["{conformity}%", "0%"]
  tab.click("Squares")
  wait(6s)

  // The pins are listed a row at a time, so most birds stand beside the one before them.
  all = birds(tab)
  alike = List
    .filled_by(all.size - 1, i => all[i].facing().dot(all[i + 1].facing()))
    .count(it => it > 0.8)
  expect (alike > all.size * 3 / 4) == is_alike
}
