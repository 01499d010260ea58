// Moving and pressing the hand's magnet, by mouse, finger and keys.
import test_tabs { BrowserTab, becomes_true, css, open_tab, wait }
import ./tests/helpers/acting { point_at }
import ./tests/helpers/looking {
  DrawnBird, birds, is_magnet_pressed, magnet_place, numbers_of, pixel, stage,
}
import ./tests/helpers/opening { open_page, open_table }

with test_tabs

fn is_near(place: Vector?, x: F64, y: F64) -> Bool {
  (place else return false).distance_to(Vector { x, y }) < 3.0
}

test "the birds beside a magnet turn as its description says, and stay on their pins" {
  set_time_limit(2m)
  (name, turn) = each(("Lure", 180.0), ("Shoo", 0.0), ("Whirl", 90.0))
  tab = open_table()
  places = birds(tab).map(bird => bird.place)
  tab.click(name)
  for _ in 0..3 { tab.press_in(stage, "up") }
  tab.press("space")
  wait(4s)

  after = birds(tab)
  expect after.map(bird => bird.place) == places
  magnet = Vector { y: -60.0 }
  near = after.filter(bird => 25.0 < bird.place.distance_to(magnet) < 60.0)
  expect near.size >= 4
  for bird in near {
    expected = Vector.toward((bird.place - magnet).angle() + turn.to_radians())
    expect bird.facing().dot(expected) > 0.9
  }
}

test "the arrow keys move the magnet as far as the rim, Space presses it, and Escape puts it away" {
  set_time_limit(2m)
  tab = open_table()
  expect magnet_place(tab) is none
  tab.press_in(stage, "right")
  tab.press("down")
  tab.press("down")
  wait(1s)
  expect is_near(magnet_place(tab), 20.0, 40.0) and not is_magnet_pressed(tab)

  tab.press("space")
  tab.press("up")
  tab.press("up")
  for _ in 0..30 { tab.press("left") }
  wait(1s)
  expect is_near(magnet_place(tab), -410.0, 0.0) and is_magnet_pressed(tab)

  tab.press("escape")
  wait(1s)
  expect magnet_place(tab) is none
}

test "the magnet is put away when the focus leaves the table" {
  set_time_limit(2m)
  tab = open_table()
  tab.press_in(stage, "space")
  wait(1s)
  expect is_magnet_pressed(tab)
  tab.press("tab")
  wait(1s)
  expect magnet_place(tab) is none
}

test "a mouse holds the magnet high, presses it down, and takes it away" {
  set_time_limit(2m)
  tab = open_table()
  point_at(tab, -200.0, 100.0)
  wait(600ms)
  expect is_near(magnet_place(tab), -200.0, 100.0) and not is_magnet_pressed(tab)

  tab.pointer_down()
  point_at(tab, 150.0, -50.0)
  wait(600ms)
  expect is_near(magnet_place(tab), 150.0, -50.0) and is_magnet_pressed(tab)

  tab.pointer_up()
  wait(600ms)
  expect is_near(magnet_place(tab), 150.0, -50.0) and not is_magnet_pressed(tab)

  tab.hover(css("h1"))
  wait(600ms)
  expect magnet_place(tab) is none
}

test "a drag that ends off the table puts the magnet away" {
  set_time_limit(2m)
  tab = open_table()
  point_at(tab, 0.0, 0.0)
  tab.pointer_down()
  point_at(tab, -500.0, 0.0)
  wait(600ms)
  expect is_magnet_pressed(tab)
  tab.pointer_up()
  wait(600ms)
  expect magnet_place(tab) is none
}

test "a second finger doesn't steal the magnet, and an interrupted touch lets go of it" {
  set_time_limit(2m)
  tab = open_table()
  (first, second) = (pixel(tab, -100.0, 0.0), pixel(tab, 200.0, 0.0))
  tab.finger_down(stage, first.x, first.y)
  tab.finger_down(stage, second.x, second.y, finger: 2)
  tab.finger_move(stage, second.x, second.y + 30.0, finger: 2)
  tab.finger_up(finger: 2)
  wait(600ms)
  expect is_near(magnet_place(tab), -100.0, 0.0) and is_magnet_pressed(tab)

  tab.cancel_touch()
  wait(600ms)
  expect magnet_place(tab) is none
}

// Drags the magnet along the middle of the table, from its north end to its south end.
fn sweep_south(tab: BrowserTab, is_pressed: Bool) {
  for _ in 0..20 { tab.press_in(stage, "right") }
  if is_pressed { tab.press("space") }
  for _ in 0..20 {
    tab.press("left")
    tab.press("left")
    wait(100ms)
  }

  tab.press("escape")
  wait(3s)
}

test "a comb leaves the birds facing the way that it was dragged, but not if it's held high" {
  set_time_limit(2m)
  is_pressed = each(true, false)
  tab = open_table()
  tab.type("Planet's field", "100")
  wait(2s)
  tab.type("Planet's field", "0")
  tab.click("Comb")
  sweep_south(tab, is_pressed)

  lane = birds(tab).filter(bird => bird.place.y.abs() < 45.0 and bird.place.x.abs() < 300.0)
  turned = lane.count(bird => bird.facing().x < 0.0)
  expect lane.size > 35
  expect if is_pressed { turned >= lane.size * 9 / 10 } else { turned == 0 }
}

// How many birds are more than 20 degrees from where they were.
fn startled(before: [DrawnBird], after: [DrawnBird]) -> Int {
  List
    .filled_by(before.size, i => before[i].facing().dot(after[i].facing()))
    .count(agreement => agreement < 20.0.to_radians().cos())
}

test "a tap that's over before the next frame still starts a ripple" {
  set_time_limit(2m)
  tab = open_page()
  tab.click("Ripples")
  wait(10s)
  before = birds(tab)
  tab.tap(stage)
  wait(300ms)
  expect startled(before, birds(tab)) >= 20
}

// The lines of force show as strongly as the magnet pulls, which is 0.1 if it's held high.
fn is_magnet_down(tab: BrowserTab) -> Bool {
  tab.count(css(".force")) == 1 and numbers_of(tab, ".force", "opacity")[0] > 0.5
}

type Device = finger | mouse | keyboard

test "every press is felt, however brief it is and however slow the screen" {
  set_time_limit(5m)
  (frame_rate, duration) = each((144, 0ms), (60, 10ms), (10, 40ms))
  device = each(Device.all)
  tab = open_page()
  tab.click("Ripples")
  wait(10s)
  tab.set_frame_rate(frame_rate)
  before = birds(tab)
  match device {
    :finger => {
      at = pixel(tab, 0.0, 0.0)
      tab.finger_down(stage, at.x, at.y)
      wait(duration)
      tab.finger_up()
    }
    :mouse => {
      point_at(tab, 0.0, 0.0)
      tab.pointer_down()
      wait(duration)
      tab.pointer_up()
    }
    :keyboard => {
      tab.press_in(stage, "space")
      wait(duration)
      tab.press("space")
    }
  }

  expect becomes_true(300ms, () => is_magnet_down(tab))
  wait(300ms)
  expect startled(before, birds(tab)) >= 20 and not is_magnet_down(tab)
}

test "two quick taps at opposite ends don't drag the magnet across the middle" {
  set_time_limit(2m)
  tab = open_table()
  tab.set_frame_rate(60)
  (first, second) = (pixel(tab, -300.0, 0.0), pixel(tab, 300.0, 0.0))
  tab.finger_down(stage, first.x, first.y)
  wait(100ms)
  tab.finger_up()
  wait(100ms)
  tab.finger_down(stage, second.x, second.y)
  wait(20ms)
  expect is_near(magnet_place(tab), 300.0, 0.0)
}

type Earlier = demonstrating | hovering | pressed_by_space | tapped

test "a press brings the magnet down where it's made, wherever the magnet was" {
  set_time_limit(5m)
  tab = open_tab("/")
  (there, here) = (pixel(tab, -300.0, 50.0), pixel(tab, 250.0, -100.0))
  match each(Earlier.all) {
    :demonstrating => wait(1500ms)
    :hovering => point_at(tab, -300.0, 50.0)
    :pressed_by_space => tab.press_in(stage, "space")
    :tapped => {
      tab.finger_down(stage, there.x, there.y)
      wait(100ms)
      tab.finger_up()
    }
  }

  wait(200ms)
  expect magnet_place(tab) is some(place) and place.x < 10.0
  tab.finger_down(stage, here.x, here.y)
  wait(20ms)
  expect is_near(magnet_place(tab), 250.0, -100.0)
}

// The table keeps the focus after this.
fn drag_off_to(tab: BrowserTab, x: F64, y: F64) {
  point_at(tab, 0.0, 0.0)
  tab.pointer_down()
  point_at(tab, x, y)
  tab.pointer_up()
  wait(600ms)
}

test "Space presses the magnet at the rim after a drag has ended beyond it" {
  set_time_limit(2m)
  tab = open_page()
  drag_off_to(tab, -800.0, 0.0)
  tab.press("space")
  wait(600ms)
  expect is_near(magnet_place(tab), -410.0, 0.0) and is_magnet_pressed(tab)
}

test "every key that brings the magnet out brings it onto the table, wherever a drag left it" {
  set_time_limit(5m)
  tab = open_page()
  for key in ["left", "right", "up", "down", "space"] {
    for (x, y) in [(-700.0, 100.0), (450.0, -450.0)] {
      drag_off_to(tab, x, y)
      expect magnet_place(tab) is none
      tab.press(key)
      wait(300ms)
      expect magnet_place(tab) is some(place) and place.length() < 410.1
    }
  }
}
