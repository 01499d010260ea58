// Leaving magnets on the table, and how they pull from there.
import test_tabs { wait }
import ../rules/vector { Vector }
import ./helpers/acting { drag, point_at, slide, walk, walk_and_leave }
import ./helpers/looking {
  birds, figure, is_leaving, is_magnet_pressed, left_magnets, magnet_row, numbers_of, refusal,
  ring_place, stage, too_close,
}
import ./helpers/opening { open_page, open_touch_screen }

with test_tabs

test "the Magnet row shows the sum of the left magnets" {
  set_time_limit(2m)
  (second, sum) = each(("Shoo", "91% at 0"), ("Lure", "0%"))
  tab = open_page()
  walk_and_leave(tab, "Lure", 10)
  expect magnet_row(tab) == "45% at 0"
  walk_and_leave(tab, second, -20)
  expect magnet_row(tab) == sum
}

test "a pressed magnet pulls just once as it's left, and the next one in hand adds to it" {
  set_time_limit(2m)
  tab = open_page()
  tab.press("space")
  walk(tab, 10)
  wait(1s)
  expect magnet_row(tab) == "45% at 0"
  tab.press("enter")
  expect magnet_row(tab) == "45% at 0"
  wait(1s)
  expect magnet_row(tab) == "50% at 0"
}

test "leaving a whirl wakes the birds, and so does clearing it, and neither is a cascade" {
  set_time_limit(2m)
  tab = open_page()
  wait(20s)
  walk_and_leave(tab, "Whirl", 10)
  wait(20s)
  expect magnet_row(tab) == "45% at 270"
  (circling, whirl) = (birds(tab), Vector { x: 200.0 })
  near = circling.filter(bird => 25.0 < bird.place.distance_to(whirl) < 80.0)
  expect near.size >= 8 and every bird in near {
    Vector.toward((bird.place - whirl).angle()).cross(bird.facing()) > 0.9
  }

  tab.click("Clear magnets")
  wait(20s)
  expect birds(tab) != circling and left_magnets(tab).is_empty()
  expect magnet_row(tab) == "0%" and figure(tab, "Biggest cascade") == 0
}

test "a magnet is refused if it's too close, or one too many, but any of six can be moved" {
  set_time_limit(2m)
  tab = open_page()
  walk_and_leave(tab, "Lure", 0)
  walk_and_leave(tab, "Lure", 4)
  expect refusal(tab) == too_close and left_magnets(tab) == ["lure 0 0"]
  for (north, east) in [(1, 0), (5, 0), (-20, 0), (10, 10), (0, -20)] {
    walk_and_leave(tab, "Lure", north, east: east)
    expect refusal(tab) == ""
  }

  walk_and_leave(tab, "Lure", 15, east: 10)
  expect refusal(tab) == "One too many: the table holds six."
  expect left_magnets(tab)
    == ["lure -10 0", "lure 0 -10", "lure 0 0", "lure 0 10", "lure 10 0", "lure 5 0"]

  (north, east) = each((0, 0), (5, 0), (10, 0), (-10, 0), (0, 10), (0, -10))
  others = left_magnets(tab).filter(it => it != "lure {north} {east}")
  walk(tab, north - 15, east: east)
  tab.press("enter")
  walk(tab, 15 - north, east: -east)
  tab.press("enter")
  expect left_magnets(tab) == (others + ["lure 15 0"]).sorted() and refusal(tab) == ""
}

test "the button makes just the next drag leave a magnet, and that doesn't move the ring" {
  set_time_limit(2m)
  tab = open_page()
  tab.click("Leave a magnet")
  tab.click("Shoo")
  expect is_leaving(tab)
  drag(tab, -5.0, 10.0)
  expect left_magnets(tab) == ["shoo 10 0"] and not is_leaving(tab)

  tab.click("Leave a magnet")
  drag(tab, 10.0, 10.0)
  expect refusal(tab) == too_close
  tab.click("Leave a magnet")
  drag(tab, -5.0, -21.0)
  expect refusal(tab) == "A magnet has to lie inside the rim." and ring_place(tab) == Vector {}

  drag(tab, -5.0, -10.0)
  expect left_magnets(tab) == ["shoo 10 0"] and refusal(tab) == "" and ring_place(tab) != Vector {}
}

type Canceling = button_again | escape_on_button | escape_in_drag

test "the button again cancels, and so does Esc, on the button or in mid-drag" {
  set_time_limit(2m)
  way = each(Canceling.all)
  tab = open_page()
  tab.click("Leave a magnet")
  if way == :button_again { tab.click("Leave a magnet") }
  if way == :escape_on_button { tab.press_in("Leave a magnet", "escape") }
  point_at(tab, 100.0, 0.0)
  tab.pointer_down()
  if way == :escape_in_drag { tab.press("escape") }
  tab.pointer_up()
  expect left_magnets(tab).is_empty() and not is_leaving(tab)
}

test "the button stays on through an experiment and a new table" {
  set_time_limit(2m)
  tab = open_page()
  for name in ["Leave a magnet", "Ripples", "New table"] { tab.click(name) }
  expect is_leaving(tab)
}

test "a press by Space leaves a magnet too, but only after the button" {
  set_time_limit(2m)
  is_asked = each(true, false)
  tab = open_page()
  if is_asked { tab.click("Leave a magnet") }
  tab.press_in(stage, "space")
  walk(tab, 3)
  tab.press("space")
  expect left_magnets(tab).join("") == if is_asked { "lure 3 0" } else { "" }
}

test "a comb that a finger leaves points the way that it was dragged, however quickly" {
  set_time_limit(2m)
  tab = open_touch_screen(390, 800, is_motion_reduced: false)
  tab.set_frame_rate(10)
  tab.tap("Comb")
  tab.tap("Leave a magnet")

  // A cancelled touch doesn't use up the button's press.
  slide(tab, 10.0, 15.0)
  tab.cancel_touch()
  slide(tab, 5.0, -5.0)
  wait(each(0ms, 500ms))
  tab.finger_up()
  expect left_magnets(tab) == ["comb -5 0"]
  expect numbers_of(tab, ".left-magnet", "transform")[2].abs() == 180.0

  slide(tab, 10.0, -12.0)
  wait(600ms)
  expect is_magnet_pressed(tab)
  tab.finger_up()
  expect left_magnets(tab) == ["comb -5 0"]
}

test "new tables keep the left magnets, and each thing to try clears them" {
  set_time_limit(2m)
  tab = open_page()
  walk_and_leave(tab, "Whirl", 3)
  tab.click("Squares")
  tab.click("New table")
  expect left_magnets(tab) == ["whirl 3 0"]
  tab.click(each("Ripples", "Whirlpools", "Cascades"))
  expect left_magnets(tab).is_empty()
}
