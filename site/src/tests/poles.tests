// Removing only the poles of "Two poles" never forgets a person's own magnets.
import test_tabs
import ./helpers/acting { drag, walk, walk_and_leave }
import ./helpers/looking { left_magnets, lure_and_shoo, magnet_row, refusal, stage }
import ./helpers/opening { open_page }

with test_tabs

test "the poles of Two poles don't push a comb out of memory, however they're cleared" {
  set_time_limit(2m)
  tab = open_page()
  walk_and_leave(tab, "Comb", 0, east: 10)
  tab.click("Two poles")
  tab.click("Two poles")
  tab.click(each("Ripples", "Clear magnets"))
  tab.click("Bring back")
  expect left_magnets(tab) == ["comb 0 10"] and magnet_row(tab) == "18% at 90"
  expect tab.is_disabled("Bring back")
}

test "removing the poles, even after a move, makes room for the magnets that wait" {
  set_time_limit(2m)
  tab = open_page()
  for (north, east) in [(-10, -10), (10, 0), (10, 0), (-20, 20), (10, 0), (10, 0)] {
    walk_and_leave(tab, "Whirl", north, east: east)
  }

  whirls = left_magnets(tab)
  tab.click("Two poles")
  tab.click("Bring back")
  expect left_magnets(tab)
    == lure_and_shoo + ["whirl -10 -10", "whirl -10 10", "whirl 0 -10", "whirl 10 -10"]
  expect refusal(tab) == "Too many to come back: six at most."

  drag(tab, 10.0, 15.0)
  drag(tab, 15.0, 22.0)
  drag(tab, -10.0, -22.0)
  tab.click("Bring back")
  expect whirls.size == 6 and left_magnets(tab) == whirls and tab.is_disabled("Bring back")
}

test "the poles come back if no other magnet is remembered" {
  set_time_limit(2m)
  tab = open_page()
  for name in ["Two poles", "Clear magnets", "Bring back"] { tab.click(name) }
  expect left_magnets(tab) == lure_and_shoo and magnet_row(tab) == "91% at 0"
}

test "clearing another magnet along with the poles forgets the removal before it" {
  set_time_limit(2m)
  tab = open_page()
  walk_and_leave(tab, "Comb", 0, east: 10)
  tab.click("Two poles")
  walk_and_leave(tab, "Whirl", 0, east: -20)
  tab.click("Clear magnets")
  tab.click("Bring back")
  expect left_magnets(tab) == lure_and_shoo + ["whirl 0 -10"] and tab.is_disabled("Bring back")
}

test "the poles are still poles once they've come back, and a lure that's left in their place isn't" {
  set_time_limit(2m)
  tab = open_page()
  for name in ["Two poles", "Clear magnets", "Bring back"] { tab.click(name) }
  walk_and_leave(tab, "Whirl", 0)
  for key in ["enter", "delete", "escape"] { tab.press(key) }
  tab.click("Clear magnets")
  tab.click("Bring back")
  expect left_magnets(tab) == ["whirl 0 0"]

  tab.click("Clear magnets")
  walk_and_leave(tab, "Lure", 10)
  tab.click("Clear magnets")
  tab.click("Bring back")
  expect left_magnets(tab) == ["lure 10 0"] and tab.is_disabled("Bring back")
}

test "a pole that waits is forgotten when one's own magnet is removed from its place" {
  set_time_limit(2m)
  tab = open_page()
  tab.click("Two poles")
  walk(tab, 10)
  for key in ["enter", "delete"] { tab.press(key) }
  walk_and_leave(tab, "Whirl", 0)
  tab.click("Bring back")
  expect left_magnets(tab) == ["shoo -10 0", "whirl 10 0"]
  expect refusal(tab) == "Too close to another to come back."

  for key in ["enter", "delete", "escape"] { tab.press_in(stage, key) }
  tab.click("Bring back")
  expect left_magnets(tab) == ["shoo -10 0", "whirl 10 0"] and tab.is_disabled("Bring back")
  expect magnet_row(tab) == "64% at 315"
}
