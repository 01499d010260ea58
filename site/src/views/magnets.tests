import random
import test_tabs { BrowserTab, css, wait }
import ../rules/vector { Vector }
import ../tests/helpers/acting { point_at, walk, walk_and_leave }
import ../tests/helpers/looking {
  birds, figure, is_magnet_pressed, left_magnets, magnet_place, magnet_row, numbers_of, pixel,
  ring_place, stage,
}
import ../tests/helpers/opening { open_page, open_touch_screen }

with test_tabs

const too_close = "That's too close to another magnet."

fn refusal(tab: BrowserTab) -> Text { tab.texts(css(".refusal[role=status]")).join("") }
fn is_leaving(tab: BrowserTab) -> Bool { tab.attribute("Leave a magnet", "aria-pressed") == "true" }

fn is_carrying(tab: BrowserTab) -> Bool { tab.count(css(".carried")) > 0 }

// These places are in arrow presses north of the middle.
fn drag(tab: BrowserTab, from: F64, to: F64) {
  point_at(tab, 20.0 * from, 0.0)
  tab.pointer_down()
  point_at(tab, 20.0 * to, 0.0)
  tab.pointer_up()
}

// The finger stays down.
fn slide(tab: BrowserTab, from: F64, to: F64) {
  (start, end) = (pixel(tab, 20.0 * from, 0.0), pixel(tab, 20.0 * to, 0.0))
  tab.finger_down(stage, start.x, start.y)
  tab.finger_move(stage, end.x, end.y)
}

test "the Magnet row shows the sum of the left magnets" {
  set_time_limit(2m)
  (second, sum) = each(("Shoo", "91% at 0"), ("Lure", "0%"))
  tab = open_page()
  walk_and_leave(tab, "Lure", 10)
  expect magnet_row(tab) == "45% at 0"
  walk_and_leave(tab, second, -20)
  expect magnet_row(tab) == sum
}

test "a pressed magnet pulls just once as it's left, and the next one in hand adds to it" {
  set_time_limit(2m)
  tab = open_page()
  tab.press("space")
  walk(tab, 10)
  wait(1s)
  expect magnet_row(tab) == "45% at 0"
  tab.press("enter")
  expect magnet_row(tab) == "45% at 0"
  wait(1s)
  expect magnet_row(tab) == "50% at 0"
}

test "a magnet is refused if it's too close, or one too many, but any of six can be moved" {
  set_time_limit(2m)
  tab = open_page()
  walk_and_leave(tab, "Lure", 0)
  walk_and_leave(tab, "Lure", 4)
  expect refusal(tab) == too_close and left_magnets(tab) == ["lure 0 0"]
  for (north, east) in [(1, 0), (5, 0), (-20, 0), (10, 10), (0, -20)] {
    walk_and_leave(tab, "Lure", north, east: east)
    expect refusal(tab) == ""
  }

  walk_and_leave(tab, "Lure", 15, east: 10)
  expect refusal(tab) == "One too many: the table holds six."
  expect left_magnets(tab)
    == ["lure -10 0", "lure 0 -10", "lure 0 0", "lure 0 10", "lure 10 0", "lure 5 0"]

  (north, east) = each((0, 0), (5, 0), (10, 0), (-10, 0), (0, 10), (0, -10))
  others = left_magnets(tab).filter(it => it != "lure {north} {east}")
  walk(tab, north - 15, east: east)
  tab.press("enter")
  walk(tab, 15 - north, east: -east)
  tab.press("enter")
  expect left_magnets(tab) == (others + ["lure 15 0"]).sorted() and refusal(tab) == ""
}

test "leaving a whirl wakes the birds, and so does clearing it, and neither is a cascade" {
  set_time_limit(2m)
  tab = open_page()
  wait(20s)
  walk_and_leave(tab, "Whirl", 10)
  wait(20s)
  expect magnet_row(tab) == "45% at 270"
  (circling, whirl) = (birds(tab), Vector { x: 200.0 })
  near = circling.filter(bird => 25.0 < bird.place.distance_to(whirl) < 80.0)
  expect near.size >= 8 and every bird in near {
    Vector.toward((bird.place - whirl).angle()).cross(bird.facing()) > 0.9
  }

  tab.click("Clear magnets")
  wait(20s)
  expect birds(tab) != circling and left_magnets(tab).is_empty()
  expect magnet_row(tab) == "0%" and figure(tab, "Biggest cascade") == 0
}

test "the button makes just the next drag leave a magnet, and that doesn't move the ring" {
  set_time_limit(2m)
  tab = open_page()
  tab.click("Leave a magnet")
  tab.click("Shoo")
  expect is_leaving(tab)
  drag(tab, -5.0, 10.0)
  expect left_magnets(tab) == ["shoo 10 0"] and not is_leaving(tab)

  tab.click("Leave a magnet")
  drag(tab, 10.0, 10.0)
  expect refusal(tab) == too_close
  tab.click("Leave a magnet")
  drag(tab, -5.0, -21.0)
  expect refusal(tab) == "A magnet has to lie inside the rim." and ring_place(tab) == Vector {}

  drag(tab, -5.0, -10.0)
  expect left_magnets(tab) == ["shoo 10 0"] and refusal(tab) == "" and ring_place(tab) != Vector {}
}

type Canceling = button_again | escape_on_button | escape_in_drag

test "the button again cancels, and so does Esc, on the button or in mid-drag" {
  set_time_limit(2m)
  way = each(Canceling.all)
  tab = open_page()
  tab.click("Leave a magnet")
  if way == :button_again { tab.click("Leave a magnet") }
  if way == :escape_on_button { tab.press_in("Leave a magnet", "escape") }
  point_at(tab, 100.0, 0.0)
  tab.pointer_down()
  if way == :escape_in_drag { tab.press("escape") }
  tab.pointer_up()
  expect left_magnets(tab).is_empty() and not is_leaving(tab)
}

test "a press by Space leaves a magnet too, but only after the button" {
  set_time_limit(2m)
  is_asked = each(true, false)
  tab = open_page()
  if is_asked { tab.click("Leave a magnet") }
  tab.press_in(stage, "space")
  walk(tab, 3)
  tab.press("space")
  expect left_magnets(tab).join("") == if is_asked { "lure 3 0" } else { "" }
}

test "a comb that a finger leaves points the way that it was dragged, however quickly" {
  set_time_limit(2m)
  tab = open_touch_screen(390, 800, is_motion_reduced: false)
  tab.set_frame_rate(10)
  tab.tap("Comb")
  tab.tap("Leave a magnet")

  // A cancelled touch doesn't use up the button's press.
  slide(tab, 10.0, 15.0)
  tab.cancel_touch()
  slide(tab, 5.0, -5.0)
  wait(each(0ms, 500ms))
  tab.finger_up()
  expect left_magnets(tab) == ["comb -5 0"]
  expect numbers_of(tab, ".left-magnet", "transform")[2].abs() == 180.0

  slide(tab, 10.0, -12.0)
  wait(600ms)
  expect is_magnet_pressed(tab)
  tab.finger_up()
  expect left_magnets(tab) == ["comb -5 0"]
}

test "new tables keep the left magnets, and each thing to try clears them" {
  set_time_limit(2m)
  tab = open_page()
  walk_and_leave(tab, "Whirl", 3)
  tab.click("Squares")
  tab.click("New table")
  expect left_magnets(tab) == ["whirl 3 0"]
  tab.click(each("Ripples", "Whirlpools", "Cascades"))
  expect left_magnets(tab).is_empty()
}

// "Two poles" lays its poles in these same places.
const lure_and_shoo: List<Text> = ["lure 10 0", "shoo -10 0"]

// These are a person's own magnets, and not poles. The hand ends up at the lure, with the whirl
// chosen.
fn open_with_lure_and_shoo() -> BrowserTab {
  tab = open_page()
  walk_and_leave(tab, "Shoo", -10)
  walk_and_leave(tab, "Lure", 20)
  tab.click("Whirl")
  tab
}

test "a carried magnet keeps its kind, pulls once from where it is, and goes back if interrupted" {
  set_time_limit(2m)
  tab = open_with_lure_and_shoo()
  tab.press_in(stage, "enter")
  expect is_carrying(tab) and magnet_row(tab) == "91% at 0"
  walk(tab, -5)
  tab.press("space")
  wait(20s)

  // The lure gives 152% from there, and the shoo 45%.
  expect left_magnets(tab) == ["lure 5 0", "shoo -10 0"] and magnet_row(tab) == "198% at 0"
  tab.press(each("escape", "tab"))
  expect left_magnets(tab) == lure_and_shoo
    and magnet_row(tab) == "91% at 0"
    and not is_carrying(tab)
  expect tab.attribute("Whirl", "aria-pressed") == "true"
}

test "a dragged magnet goes back from a refused place, stays at a good one, and goes beyond the rim" {
  set_time_limit(2m)
  tab = open_with_lure_and_shoo()
  drag(tab, 10.0, -8.0)
  expect left_magnets(tab) == lure_and_shoo and refusal(tab) == too_close

  // It's taken by its edge here.
  drag(tab, 11.5, 11.5)
  expect left_magnets(tab) == lure_and_shoo and refusal(tab) == ""
  drag(tab, 11.5, 16.5)
  expect left_magnets(tab) == ["lure 15 0", "shoo -10 0"]

  drag(tab, 15.0, 21.0)
  expect left_magnets(tab) == ["shoo -10 0"] and refusal(tab) == "" and ring_place(tab) == Vector {}
}

test "Delete removes only a carried magnet, and Enter at the rim doesn't remove it" {
  set_time_limit(2m)
  tab = open_with_lure_and_shoo()
  tab.press_in(stage, "delete")
  tab.press("enter")
  walk(tab, 15, east: 3)
  tab.press("enter")
  expect left_magnets(tab) == ["lure 20 3", "shoo -10 0"]

  tab.key_down("enter")
  tab.key_repeat("enter")
  tab.key_up("enter")
  tab.press(each("delete", "backspace"))
  expect left_magnets(tab) == ["shoo -10 0"]
}

test "a sweep passes over left magnets, and a cancelled touch puts one back from beyond the rim" {
  set_time_limit(2m)
  tab = open_with_lure_and_shoo()
  slide(tab, 15.0, -10.0)
  wait(600ms)
  expect is_magnet_pressed(tab) and not is_carrying(tab)
  tab.finger_up()

  slide(tab, 10.0, 22.0)
  wait(600ms)
  expect left_magnets(tab) == ["lure 22 0", "shoo -10 0"] and magnet_place(tab) is none
  tab.cancel_touch()
  expect left_magnets(tab) == lure_and_shoo
}

test "clearing the magnets takes the one that a finger is carrying too" {
  set_time_limit(2m)
  tab = open_with_lure_and_shoo()
  slide(tab, 10.0, 5.0)
  tab.focus("Clear magnets")
  expect is_carrying(tab)
  tab.press("enter")
  tab.finger_up()
  wait(200ms)
  expect left_magnets(tab).is_empty() and magnet_place(tab) is none
}

// The page's own tested claims are checked after each of these steps too.
test "a finger and the keys at once never lose a magnet, or crowd the table" {
  set_time_limit(5m)
  var rng = random.new(each(0..4)), is_touching = false
  tab = open_with_lure_and_shoo()
  for _ in 0..80 {
    at = pixel(tab, 100.0 * F64(rng.below(5) - 2), 0.0)
    match rng.below(10) {
      0..=3 if not is_touching => {
        tab.finger_down(stage, at.x, at.y)
        is_touching = true
      }
      0..=1 => tab.finger_move(stage, at.x, at.y)
      2..=3 => {
        if rng.below(3) == 0 { tab.cancel_touch() } else { tab.finger_up() }
        is_touching = false
      }
      4 => tab.press_in("Leave a magnet", "enter")
      5 => wait(100ms)
      else => tab.press_in(stage, ["enter", "enter", "space", "escape"][rng.below(4)])
    }

    expect tab.count(css(".left-magnet.lure")) == 1 and tab.count(css(".left-magnet.shoo")) == 1

    // The hand only ever goes to five places.
    expect tab.count(css(".left-magnet")) <= 5
  }
}

test "a left comb keeps its way if it's only lifted, and swings round if it's carried" {
  set_time_limit(2m)
  tab = open_page()
  walk_and_leave(tab, "Comb", 0)
  for (east, degrees) in [(0, 0.0), (15, 90.0), (0, 90.0)] {
    tab.press("enter")
    walk(tab, 0, east: east)
    tab.press("enter")
    expect numbers_of(tab, ".left-magnet", "transform")[2] == degrees
  }
}

test "Bring back undoes Clear magnets, and is disabled until then and afterward" {
  set_time_limit(2m)
  tab = open_page()
  expect tab.is_disabled("Bring back")
  walk_and_leave(tab, "Lure", 10)
  walk_and_leave(tab, "Shoo", -20)
  expect tab.is_disabled("Bring back")
  tab.click("Clear magnets")
  expect magnet_row(tab) == "0%"
  is_clicked = each(true, false)
  if is_clicked { tab.click("Bring back") } else { tab.press_in("Bring back", "enter") }
  expect left_magnets(tab) == lure_and_shoo and magnet_row(tab) == "91% at 0"
  expect tab.is_disabled("Bring back") and refusal(tab) == ""
}

test "a magnet that was dragged beyond the rim comes back, and the chosen kind and the ring stay" {
  set_time_limit(2m)
  tab = open_page()
  tab.click("Two poles")
  expect tab.is_disabled("Bring back")
  drag(tab, 10.0, 22.0)
  tab.click("Whirl")
  tab.click("Bring back")
  wait(1s)
  expect left_magnets(tab) == lure_and_shoo and magnet_row(tab) == "91% at 0"
  expect tab.attribute("Whirl", "aria-pressed") == "true" and ring_place(tab) == Vector {}
}

test "a comb that was carried off and deleted comes back pointing as it lay" {
  set_time_limit(2m)
  tab = open_page()
  tab.click("Comb")
  for _ in 0..10 {
    walk(tab, 0, east: 1)
    wait(100ms)
  }

  tab.press("enter")
  expect numbers_of(tab, ".left-magnet", "transform") == [0.0, 200.0, 90.0]
  tab.press("enter")
  walk(tab, 5)
  wait(1s)
  expect numbers_of(tab, ".left-magnet", "transform")[2] < 45.0
  tab.press("delete")
  tab.press("escape")
  tab.click("Bring back")
  wait(1s)
  expect numbers_of(tab, ".left-magnet.comb", "transform") == [0.0, 200.0, 90.0]
  expect magnet_row(tab) == "18% at 90"
}

test "an empty clearing, a newer magnet, a carry that goes back and a new table forget nothing" {
  set_time_limit(2m)
  tab = open_page()
  walk_and_leave(tab, "Lure", 10)
  tab.click("Clear magnets")
  tab.click("Clear magnets")
  walk_and_leave(tab, "Shoo", -20)
  tab.press("enter")
  tab.press("escape")
  tab.click(each("New table", "Squares"))
  tab.type("Conformity", "40")
  grain = tab.attribute(css(".grain"), "d")
  tab.click("Bring back")
  expect left_magnets(tab) == lure_and_shoo
  expect tab.attribute(css(".grain"), "d") == grain and tab.value("Conformity") == "40"
}

test "only the latest removal is brought back" {
  set_time_limit(2m)
  tab = open_page()
  tab.click("Two poles")
  for north in [10, -20] {
    walk(tab, north)
    tab.press("enter")
    tab.press("delete")
  }

  tab.press("escape")
  tab.click("Bring back")
  wait(1s)
  expect left_magnets(tab) == ["shoo -10 0"] and magnet_row(tab) == "45% at 0"
  expect tab.is_disabled("Bring back")
}

test "a magnet that's being carried goes back first, so that none can come back into its place" {
  set_time_limit(2m)
  tab = open_page()
  walk_and_leave(tab, "Whirl", 10)
  tab.click("Two poles")
  slide(tab, 10.0, 0.0)
  wait(600ms)
  tab.focus("Bring back")
  expect is_carrying(tab)
  tab.press("enter")
  tab.finger_up()
  expect left_magnets(tab) == lure_and_shoo and not is_carrying(tab)
  expect refusal(tab) == "Too close to another to come back."

  drag(tab, 10.0, 0.0)
  tab.click("Bring back")
  expect left_magnets(tab) == ["lure 0 0", "shoo -10 0", "whirl 10 0"] and refusal(tab) == ""
}

test "a seventh magnet doesn't come back, and a line says why" {
  set_time_limit(2m)
  tab = open_page()
  walk(tab, -15, east: 10)
  for _ in 0..5 { walk_and_leave(tab, "Comb", 5) }
  tab.click("Two poles")
  tab.click("Bring back")
  expect left_magnets(tab)
    == ["comb -10 10", "comb -5 10", "comb 0 10", "comb 5 10"] + lure_and_shoo
  expect refusal(tab) == "Too many to come back: six at most."
  expect not tab.is_disabled("Bring back")

  walk_and_leave(tab, "Comb", 0)
  expect refusal(tab) == "One too many: the table holds six."
}

test "the poles of Two poles don't push a comb out of memory, however they're cleared" {
  set_time_limit(2m)
  tab = open_page()
  walk_and_leave(tab, "Comb", 0, east: 10)
  tab.click("Two poles")
  tab.click("Two poles")
  tab.click(each("Ripples", "Clear magnets"))
  tab.click("Bring back")
  expect left_magnets(tab) == ["comb 0 10"] and magnet_row(tab) == "18% at 90"
  expect tab.is_disabled("Bring back")
}

test "removing the poles, even after a move, makes room for the magnets that wait" {
  set_time_limit(2m)
  tab = open_page()
  for (north, east) in [(-10, -10), (10, 0), (10, 0), (-20, 20), (10, 0), (10, 0)] {
    walk_and_leave(tab, "Whirl", north, east: east)
  }

  whirls = left_magnets(tab)
  tab.click("Two poles")
  tab.click("Bring back")
  expect left_magnets(tab)
    == lure_and_shoo + ["whirl -10 -10", "whirl -10 10", "whirl 0 -10", "whirl 10 -10"]
  expect refusal(tab) == "Too many to come back: six at most."

  drag(tab, 10.0, 15.0)
  drag(tab, 15.0, 22.0)
  drag(tab, -10.0, -22.0)
  tab.click("Bring back")
  expect whirls.size == 6 and left_magnets(tab) == whirls and tab.is_disabled("Bring back")
}

test "the poles come back if no other magnet is remembered" {
  set_time_limit(2m)
  tab = open_page()
  for name in ["Two poles", "Clear magnets", "Bring back"] { tab.click(name) }
  expect left_magnets(tab) == lure_and_shoo and magnet_row(tab) == "91% at 0"
}

test "clearing another magnet along with the poles forgets the removal before it" {
  set_time_limit(2m)
  tab = open_page()
  walk_and_leave(tab, "Comb", 0, east: 10)
  tab.click("Two poles")
  walk_and_leave(tab, "Whirl", 0, east: -20)
  tab.click("Clear magnets")
  tab.click("Bring back")
  expect left_magnets(tab) == lure_and_shoo + ["whirl 0 -10"] and tab.is_disabled("Bring back")
}

test "the poles are still poles once they've come back, and a lure that's left in their place isn't" {
  set_time_limit(2m)
  tab = open_page()
  for name in ["Two poles", "Clear magnets", "Bring back"] { tab.click(name) }
  walk_and_leave(tab, "Whirl", 0)
  for key in ["enter", "delete", "escape"] { tab.press(key) }
  tab.click("Clear magnets")
  tab.click("Bring back")
  expect left_magnets(tab) == ["whirl 0 0"]

  tab.click("Clear magnets")
  walk_and_leave(tab, "Lure", 10)
  tab.click("Clear magnets")
  tab.click("Bring back")
  expect left_magnets(tab) == ["lure 10 0"] and tab.is_disabled("Bring back")
}
