// Picking up a left magnet, and then putting it down, sending it back or removing it.
import random
import test_tabs { BrowserTab, css, wait }
import ../rules/vector { Vector }
import ./helpers/acting { drag, slide, walk, walk_and_leave }
import ./helpers/looking {
  is_carrying, is_magnet_pressed, left_magnets, lure_and_shoo, magnet_place, magnet_row, numbers_of,
  pixel, refusal, ring_place, stage, too_close,
}
import ./helpers/opening { open_page }

with test_tabs

// These are a person's own magnets, and not poles. The hand ends up at the lure, with the whirl
// chosen.
fn open_with_lure_and_shoo() -> BrowserTab {
  tab = open_page()
  walk_and_leave(tab, "Shoo", -10)
  walk_and_leave(tab, "Lure", 20)
  tab.click("Whirl")
  tab
}

test "a carried magnet keeps its kind, pulls once from where it is, and goes back if interrupted" {
  set_time_limit(2m)
  tab = open_with_lure_and_shoo()
  tab.press_in(stage, "enter")
  expect is_carrying(tab) and magnet_row(tab) == "91% at 0"
  walk(tab, -5)
  tab.press("space")
  wait(20s)

  // The lure gives 152% from there, and the shoo 45%.
  expect left_magnets(tab) == ["lure 5 0", "shoo -10 0"] and magnet_row(tab) == "198% at 0"
  tab.press(each("escape", "tab"))
  expect left_magnets(tab) == lure_and_shoo
    and magnet_row(tab) == "91% at 0"
    and not is_carrying(tab)
  expect tab.attribute("Whirl", "aria-pressed") == "true"
}

test "a left comb keeps its way if it's only lifted, and swings round if it's carried" {
  set_time_limit(2m)
  tab = open_page()
  walk_and_leave(tab, "Comb", 0)
  for (east, degrees) in [(0, 0.0), (15, 90.0), (0, 90.0)] {
    tab.press("enter")
    walk(tab, 0, east: east)
    tab.press("enter")
    expect numbers_of(tab, ".left-magnet", "transform")[2] == degrees
  }
}

test "a dragged magnet goes back from a refused place, stays at a good one, and goes beyond the rim" {
  set_time_limit(2m)
  tab = open_with_lure_and_shoo()
  drag(tab, 10.0, -8.0)
  expect left_magnets(tab) == lure_and_shoo and refusal(tab) == too_close

  // It's taken by its edge here.
  drag(tab, 11.5, 11.5)
  expect left_magnets(tab) == lure_and_shoo and refusal(tab) == ""
  drag(tab, 11.5, 16.5)
  expect left_magnets(tab) == ["lure 15 0", "shoo -10 0"]

  drag(tab, 15.0, 21.0)
  expect left_magnets(tab) == ["shoo -10 0"] and refusal(tab) == "" and ring_place(tab) == Vector {}
}

test "Delete removes only a carried magnet, and Enter at the rim doesn't remove it" {
  set_time_limit(2m)
  tab = open_with_lure_and_shoo()
  tab.press_in(stage, "delete")
  tab.press("enter")
  walk(tab, 15, east: 3)
  tab.press("enter")
  expect left_magnets(tab) == ["lure 20 3", "shoo -10 0"]

  tab.key_down("enter")
  tab.key_repeat("enter")
  tab.key_up("enter")
  tab.press(each("delete", "backspace"))
  expect left_magnets(tab) == ["shoo -10 0"]
}

test "a sweep passes over left magnets, and a cancelled touch puts one back from beyond the rim" {
  set_time_limit(2m)
  tab = open_with_lure_and_shoo()
  slide(tab, 15.0, -10.0)
  wait(600ms)
  expect is_magnet_pressed(tab) and not is_carrying(tab)
  tab.finger_up()

  slide(tab, 10.0, 22.0)
  wait(600ms)
  expect left_magnets(tab) == ["lure 22 0", "shoo -10 0"] and magnet_place(tab) is none
  tab.cancel_touch()
  expect left_magnets(tab) == lure_and_shoo
}

test "clearing the magnets takes the one that a finger is carrying too" {
  set_time_limit(2m)
  tab = open_with_lure_and_shoo()
  slide(tab, 10.0, 5.0)
  tab.focus("Clear magnets")
  expect is_carrying(tab)
  tab.press("enter")
  tab.finger_up()
  wait(200ms)
  expect left_magnets(tab).is_empty() and magnet_place(tab) is none
}

// The page's own tested claims are checked after each of these steps too.
test "a finger and the keys at once never lose a magnet, or crowd the table" {
  set_time_limit(5m)
  var rng = random.new(each(0..4)), is_touching = false
  tab = open_with_lure_and_shoo()
  for _ in 0..80 {
    at = pixel(tab, 100.0 * F64(rng.below(5) - 2), 0.0)
    match rng.below(10) {
      0..=3 if not is_touching => {
        tab.finger_down(stage, at.x, at.y)
        is_touching = true
      }
      0..=1 => tab.finger_move(stage, at.x, at.y)
      2..=3 => {
        if rng.below(3) == 0 { tab.cancel_touch() } else { tab.finger_up() }
        is_touching = false
      }
      4 => tab.press_in("Leave a magnet", "enter")
      5 => wait(100ms)
      else => tab.press_in(stage, ["enter", "enter", "space", "escape"][rng.below(4)])
    }

    expect tab.count(css(".left-magnet.lure")) == 1 and tab.count(css(".left-magnet.shoo")) == 1

    // The hand only ever goes to five places.
    expect tab.count(css(".left-magnet")) <= 5
  }
}
