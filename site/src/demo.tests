// The opening demonstration, and taking the magnet over from it.
import test_tabs { BrowserTab, css, open_blank_tab, wait }
import ./tests/helpers/acting { point_at, walk_and_leave }
import ./tests/helpers/looking {
  is_magnet_pressed, left_magnets, magnet_place, magnet_row, numbers_of, pixel, stage,
}
import ./tests/helpers/opening { open_page, watch_for }

with test_tabs

test "the magnet crosses the table once by itself, and then goes away" {
  set_time_limit(2m)
  tab = watch_for(2200ms)
  expect (magnet_place(tab)?.x else 0.0) < -200.0 and is_magnet_pressed(tab)
  wait(2100ms)
  expect (magnet_place(tab)?.x else 0.0) > 200.0
  wait(2s)
  expect magnet_place(tab) is none
}

test "the demonstration's magnet fades where it ends, and doesn't sweep back" {
  set_time_limit(2m)
  tab = watch_for(4500ms)
  tab.set_frame_rate(60)
  expect magnet_place(tab) is not none
  always(() => (magnet_place(tab)?.x else 410.0) > 250.0, () => wait(1s))
  expect magnet_place(tab) is none
}

test "there's no demonstration for someone who has asked for less motion" {
  set_time_limit(2m)
  tab = open_blank_tab()
  tab.set_reduced_motion(true)
  tab.visit("/")
  tab.set_frame_rate(10)
  wait(2200ms)
  expect tab.count(css(".pigeon")) > 250 and magnet_place(tab) is none
}

test "a key takes the magnet over from the demonstration, and so does a reversal" {
  set_time_limit(2m)
  is_key = each(true, false)
  tab = watch_for(2s)
  if is_key { tab.press_in(stage, "up") } else { tab.click("Reverse the planet") }
  wait(1s)
  held = magnet_place(tab)
  expect (held is not none) == is_key and not is_magnet_pressed(tab)
  wait(3s)
  expect magnet_place(tab) == held
}

test "the demonstration goes on through a storm and a change of magnet" {
  set_time_limit(2m)
  tab = watch_for(2500ms)
  tab.click("Storm")
  tab.click("Whirl")
  wait(1s)
  expect tab.count(css(".magnet.whirl")) == 1 and is_magnet_pressed(tab)
}

test "any button that lays a table ends the demonstration, but the pattern that's there doesn't" {
  set_time_limit(2m)
  button = each("Squares", "New table", "Ripples", "Triangles")
  tab = watch_for(2500ms)
  tab.click(button)
  wait(1s)
  expect (magnet_place(tab) is none) == (button != "Triangles")
}

test "the keys start from the middle once the demonstration has finished" {
  set_time_limit(2m)
  tab = watch_for(6s)
  walk_and_leave(tab, "Comb", 0, east: 10)
  expect left_magnets(tab) == ["comb 0 10"] and magnet_row(tab) == "18% at 90"
}

test "Enter in mid-demonstration leaves a magnet in the middle" {
  set_time_limit(2m)
  tab = watch_for(3s)
  tab.press_in(stage, "enter")
  expect numbers_of(tab, ".left-magnet.lure", "transform") == [0.0, 0.0, 0.0]
}

// Where the hand's comb and any left one are, and how they point, after each key.
fn combs_after(tab: BrowserTab, keys: [Str]) -> List<List<F64>> {
  tab.click("Comb")
  var drawn = List<List<F64>>()
  for key in keys {
    tab.press_in(stage, key)
    wait(100ms)
    for selector in [".magnet", ".left-magnet"] {
      if tab.count(css(selector)) == 1 { drawn.push(numbers_of(tab, selector, "transform")) }
    }
  }

  drawn
}

type Ending = by_itself | escape | reversal | new_table | first_key

test "however the demonstration ends, the keys do just what they'd have done without it" {
  set_time_limit(5m)
  keys = each(["enter", "left"], ["space", "enter"], ["up", "enter"])
  expected = combs_after(open_page(), keys)
  expect expected.size >= 2
  tab = watch_for(2500ms)
  match each(Ending.all) {
    :by_itself => wait(4s)
    :escape => tab.press_in(stage, "escape")
    :reversal => tab.click("Reverse the planet")
    :new_table => tab.click("New table")
    :first_key => {}
  }

  expect combs_after(tab, keys) == expected
}

test "the keys go on from wherever a pointer has moved the hand since the demonstration" {
  set_time_limit(2m)
  tab = watch_for(2s)
  is_mouse = each(true, false)
  if is_mouse {
    point_at(tab, -200.0, 100.0)
  } else {
    at = pixel(tab, -200.0, 100.0)
    tab.finger_down(stage, at.x, at.y)
    tab.finger_up()
  }

  tab.press_in(stage, "right")
  tab.press("enter")
  expect left_magnets(tab) == ["lure -9 5"]
}
