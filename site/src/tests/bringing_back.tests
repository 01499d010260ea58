// What "Bring back" remembers, and how it brings that back. poles.tests has the rule for poles.
import test_tabs { css, wait }
import ../rules/vector { Vector }
import ./helpers/acting { drag, slide, walk, walk_and_leave }
import ./helpers/looking {
  is_carrying, left_magnets, lure_and_shoo, magnet_row, numbers_of, refusal, ring_place,
}
import ./helpers/opening { open_page }

with test_tabs

test "Bring back undoes Clear magnets, and is disabled until then and afterward" {
  set_time_limit(2m)
  tab = open_page()
  expect tab.is_disabled("Bring back")
  walk_and_leave(tab, "Lure", 10)
  walk_and_leave(tab, "Shoo", -20)
  expect tab.is_disabled("Bring back")
  tab.click("Clear magnets")
  expect magnet_row(tab) == "0%"
  is_clicked = each(true, false)
  if is_clicked { tab.click("Bring back") } else { tab.press_in("Bring back", "enter") }
  expect left_magnets(tab) == lure_and_shoo and magnet_row(tab) == "91% at 0"
  expect tab.is_disabled("Bring back") and refusal(tab) == ""
}

test "the keyboard reaches Bring back, and keeps its place once that's disabled" {
  set_time_limit(2m)
  tab = open_page()
  tab.click("Two poles")
  tab.press_in("Clear magnets", "space")
  tab.press("tab")
  expect tab.is_focused("Bring back")
  tab.press("space")
  wait(200ms)
  expect left_magnets(tab) == ["lure 10 0", "shoo -10 0"]
  tab.press("tab")
  expect tab.is_focused("Ripples")
}

test "a magnet that was dragged beyond the rim comes back, and the chosen kind and the ring stay" {
  set_time_limit(2m)
  tab = open_page()
  tab.click("Two poles")
  expect tab.is_disabled("Bring back")
  drag(tab, 10.0, 22.0)
  tab.click("Whirl")
  tab.click("Bring back")
  wait(1s)
  expect left_magnets(tab) == lure_and_shoo and magnet_row(tab) == "91% at 0"
  expect tab.attribute("Whirl", "aria-pressed") == "true" and ring_place(tab) == Vector {}
}

test "a comb that was carried off and deleted comes back pointing as it lay" {
  set_time_limit(2m)
  tab = open_page()
  tab.click("Comb")
  for _ in 0..10 {
    walk(tab, 0, east: 1)
    wait(100ms)
  }

  tab.press("enter")
  expect numbers_of(tab, ".left-magnet", "transform") == [0.0, 200.0, 90.0]
  tab.press("enter")
  walk(tab, 5)
  wait(1s)
  expect numbers_of(tab, ".left-magnet", "transform")[2] < 45.0
  tab.press("delete")
  tab.press("escape")
  tab.click("Bring back")
  wait(1s)
  expect numbers_of(tab, ".left-magnet.comb", "transform") == [0.0, 200.0, 90.0]
  expect magnet_row(tab) == "18% at 90"
}

test "an empty clearing, a newer magnet, a carry that goes back and a new table forget nothing" {
  set_time_limit(2m)
  tab = open_page()
  walk_and_leave(tab, "Lure", 10)
  tab.click("Clear magnets")
  tab.click("Clear magnets")
  walk_and_leave(tab, "Shoo", -20)
  tab.press("enter")
  tab.press("escape")
  tab.click(each("New table", "Squares"))
  tab.type("Conformity", "40")
  grain = tab.attribute(css(".grain"), "d")
  tab.click("Bring back")
  expect left_magnets(tab) == lure_and_shoo
  expect tab.attribute(css(".grain"), "d") == grain and tab.value("Conformity") == "40"
}

test "only the latest removal is brought back" {
  set_time_limit(2m)
  tab = open_page()
  tab.click("Two poles")
  for north in [10, -20] {
    walk(tab, north)
    tab.press("enter")
    tab.press("delete")
  }

  tab.press("escape")
  tab.click("Bring back")
  wait(1s)
  expect left_magnets(tab) == ["shoo -10 0"] and magnet_row(tab) == "45% at 0"
  expect tab.is_disabled("Bring back")
}

test "a magnet that's being carried goes back first, so that none can come back into its place" {
  set_time_limit(2m)
  tab = open_page()
  walk_and_leave(tab, "Whirl", 10)
  tab.click("Two poles")
  slide(tab, 10.0, 0.0)
  wait(600ms)
  tab.focus("Bring back")
  expect is_carrying(tab)
  tab.press("enter")
  tab.finger_up()
  expect left_magnets(tab) == lure_and_shoo and not is_carrying(tab)
  expect refusal(tab) == "Too close to another to come back."

  drag(tab, 10.0, 0.0)
  tab.click("Bring back")
  expect left_magnets(tab) == ["lure 0 0", "shoo -10 0", "whirl 10 0"] and refusal(tab) == ""
}

test "a seventh magnet doesn't come back, and a line says why" {
  set_time_limit(2m)
  tab = open_page()
  walk(tab, -15, east: 10)
  for _ in 0..5 { walk_and_leave(tab, "Comb", 5) }
  tab.click("Two poles")
  tab.click("Bring back")
  expect left_magnets(tab)
    == ["comb -10 10", "comb -5 10", "comb 0 10", "comb 5 10"] + lure_and_shoo
  expect refusal(tab) == "Too many to come back: six at most."
  expect not tab.is_disabled("Bring back")

  walk_and_leave(tab, "Comb", 0)
  expect refusal(tab) == "One too many: the table holds six."
}

test "a refusal stays through a storm and new pins, and goes at Leave a magnet or an experiment" {
  set_time_limit(2m)
  tab = open_page()
  for name in ["Two poles", "Two poles"] { tab.click(name) }
  for name in ["Bring back", "Storm", "Squares"] {
    tab.click(name)
    expect refusal(tab) == "Too close to another to come back."
  }

  tab.click("Leave a magnet")
  expect refusal(tab) == ""
  tab.click("Leave a magnet")
  tab.click("Bring back")
  expect refusal(tab) == "Too close to another to come back."
  tab.click("Ripples")
  expect refusal(tab) == "" and left_magnets(tab).is_empty() and tab.is_enabled("Bring back")
}
