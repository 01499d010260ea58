// Which bursts count as cascades while left magnets are handled.
import test_tabs { wait }
import ./helpers/acting { walk_and_leave }
import ./helpers/looking { cascades, stage }
import ./helpers/opening { open_page }

with test_tabs

test "leaving or clearing a magnet is no cascade, but one around a magnet that lies still counts" {
  set_time_limit(2m)
  tab = open_page()
  wait(20s)
  walk_and_leave(tab, "Shoo", 10)
  wait(10s)
  tab.click("Clear magnets")
  wait(10s)
  walk_and_leave(tab, "Lure", 0)
  wait(10s)
  expect cascades(tab) == ("", 0)
  tab.type("Planet's field", "-100")
  wait(5s)
  expect cascades(tab).1 > 50
}

test "clearing the magnets holds off the counting only if there were some" {
  set_time_limit(2m)
  has_magnet = each(true, false)
  tab = open_page()
  if has_magnet { walk_and_leave(tab, "Lure", 10) }
  wait(20s)
  tab.click("Clear magnets")
  tab.type("Planet's field", "-100")
  wait(5s)
  expect (cascades(tab).1 == 0) == has_magnet
}

test "no burst counts while a magnet is carried, even if it's held still" {
  set_time_limit(2m)
  is_carried = each(true, false)
  tab = open_page()
  walk_and_leave(tab, "Lure", 10)
  tab.click("Reverse the planet")
  if is_carried { tab.press_in(stage, "enter") }
  wait(20s)
  expect (cascades(tab).1 == 0) == is_carried
}

test "no burst counts if it begins within a second of a carry's end, however that ends" {
  set_time_limit(2m)
  (key, pause, is_counted) = each(
    ("enter", 0s, false),
    ("escape", 0s, false),
    ("delete", 0s, false),
    ("escape", 1100ms, true),
  )

  tab = open_page()
  walk_and_leave(tab, "Lure", 10)
  tab.press("enter")
  wait(20s)
  tab.press(key)
  wait(pause)
  tab.type("Planet's field", "-100")
  wait(5s)
  expect (cascades(tab).1 > 0) == is_counted
}

test "bringing a magnet back holds off the counting for a second, unless it has no room" {
  set_time_limit(2m)
  (has_room, pause, is_counted) = each((true, 0s, false), (true, 5s, true), (false, 0s, true))
  tab = open_page()
  walk_and_leave(tab, "Lure", 10)
  tab.click("Clear magnets")
  if not has_room { walk_and_leave(tab, "Lure", 0) }
  wait(20s)
  tab.click("Bring back")
  wait(pause)
  tab.type("Planet's field", "-100")
  wait(5s)
  expect (cascades(tab).1 > 0) == is_counted
}
