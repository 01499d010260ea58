import test_tabs { BrowserTab, css, wait }
import ../rules/vector { Vector }
import ../tests/helpers/looking {
  DrawnBird, birds, figure, numbers_in, numbers_of, ring_place, stage,
}
import ../tests/helpers/opening { open_table }

with test_tabs

// A territory's path has a clockwise outline for each of its cells.
fn is_inside(place: Vector, outline: Str) -> Bool {
  corners = numbers_in(outline).chunks(2).map(pair => Vector { x: pair[0], y: pair[1] })
  corners.size > 2 and every i, corner in corners {
    (corners[(i + 1) % corners.size] - corner).cross(place - corner) >= 0.0
  }
}

fn birds_on(tab: BrowserTab, territory: Str, all: [DrawnBird]) -> List<DrawnBird> {
  path = tab.attribute(territory, "d") else panic("a territory has no outline")
  path.split('Z').list().flat_map(cell => all.filter(bird => is_inside(bird.place, cell)))
}

test "each bird stands on one flock's ground, among birds that agree, and the census counts them" {
  set_time_limit(2m)
  tab = open_table()
  all = birds(tab)
  ring = ring_place(tab)
  var sizes = List<Int>(), placed = List<DrawnBird>()
  for i in 0..tab.count(css(".flock")) {
    territory = css(".flock:nth-child({i + 1})")
    flock = birds_on(tab, territory, all)
    sizes.push(flock.size)
    placed.extend(flock)

    // The close-up tells of the flock that the ringed bird is in.
    if flock.any(bird => bird.place == ring) {
      expect tab.has_text(css(".doing"), "in a flock of {flock.size}.")
    }

    // The drawing rounds a heading to half a degree, and a bearing is rounded to a whole one.
    expect every a in flock {
      every b in flock { a.facing().dot(b.facing()) > 31.5.to_radians().cos() }
    }

    // The color is the rim's color for the way that the flock faces.
    if flock.size > 1 {
      hue = numbers_in(tab.attribute(territory, "fill") else "")[2]
      expect flock[0].facing().dot(Vector.toward((hue - 35.0).to_radians()))
        > 16.0.to_radians().cos()
    }
  }

  expect all.all(bird => placed.count(other => other == bird) == 1)
  expect tab.is_visible("{all.size} pigeons")
  expect figure(tab, "Flocks") == sizes.size
  expect figure(tab, "Largest flock") == sizes.max()
  expect figure(tab, "Flocks of one") == sizes.count(size => size == 1)
  expect figure(tab, "Flocks of one") == tab.count(css(".flock.alone")) > 0
}

test "a storm or a pressed magnet isn't a cascade, but a flip by the planet is" {
  set_time_limit(2m)
  tab = open_table()

  // Until the birds have come to rest, nothing would be counted anyway.
  wait(15s)
  tab.click("Storm")
  wait(4s)
  tab.press_in(stage, "space")
  wait(1s)
  tab.press("escape")
  wait(4s)
  expect figure(tab, "Biggest cascade") == 0

  tab.type("Planet's field", "100")
  wait(4s)
  tab.type("Planet's field", "-100")
  wait(4s)
  expect figure(tab, "Biggest cascade") == birds(tab).count(bird => bird.facing().x < 0.0)
}

test "the whirl makes a clockwise whirlpool under it, which is marked and counted" {
  set_time_limit(2m)
  tab = open_table()
  tab.click("Whirl")
  tab.type("Stubbornness", "0")
  tab.click("Squares")
  tab.press_in(stage, "space")
  wait(8s)
  expect figure(tab, "Whirlpools") == 1
  expect numbers_of(tab, ".whirlpool", "transform") == [0.0, 0.0, 1.0, 1.0]

  tab.press("escape")
  tab.type("Planet's field", "100")
  wait(8s)
  expect figure(tab, "Whirlpools") == 0 and tab.count(css(".whirlpool")) == 0
}

test "a border is drawn between two neighbors only if they're in different flocks" {
  set_time_limit(2m)
  tab = open_table()
  tab.click("Squares")
  wait(3s)
  all = birds(tab)
  var flocks = List<List<DrawnBird>>()
  for i in 0..tab.count(css(".flock")) {
    flocks.push(birds_on(tab, css(".flock:nth-child({i + 1})"), all))
  }

  // On squares, neighbors are 40 apart, and the border between them passes halfway.
  borders = numbers_of(tab, ".borders", "d")
    .chunks(4)
    .map(ends => Vector { x: ends[0] + ends[2], y: ends[1] + ends[3] } / 2.0)
  expect borders.size > 50
  for flock in flocks {
    for bird in flock.filter(bird => bird.place.length() < 300.0) {
      for other in all.filter(other => other.place.distance_to(bird.place) == 40.0) {
        expect borders.has((bird.place + other.place) / 2.0) == not flock.has(other)
      }
    }
  }
}
