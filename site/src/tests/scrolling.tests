// Nothing answers to a touch on blank space, or on a control that's scrolled behind the table.
import test_tabs { BrowserTab, css }
import ./helpers/acting { scroll, tap_window, walk_and_leave }
import ./helpers/looking { left_magnets, lit_experiments, scrolled, stage }
import ./helpers/opening { open_touch_screen }

with test_tabs

// The controls scroll under the table in these windows.
const upright_phones = [(320, 550), (390, 664), (600, 900)]

fn middle_height(tab: BrowserTab, target: Str) -> F64 {
  box = tab.bounding_box(target)
  box.y + box.height / 2.0
}

// All that the controls and the close-up say, and where the left magnets are. No time passes
// between two steps of a test, so only a step can change it.
fn all_shown(tab: BrowserTab) -> (Text, List<Text>) { (tab.screen(), left_magnets(tab)) }

test "a tap beside the table doesn't choose a thing to try that has scrolled behind it" {
  set_time_limit(2m)
  (width, height) = each((390, 664), (600, 700))
  tab = open_touch_screen(width, height)
  walk_and_leave(tab, "Lure", 10)

  // The table moves too at first, until it reaches the top.
  for _ in 0..2 {
    scroll(tab, middle_height(tab, "Ripples") - middle_height(tab, stage))
  }

  level = middle_height(tab, stage)
  expect middle_height(tab, "Ripples").is_near(level, 1.0)

  // No part of the list shows beside the table or above it.
  (drawing, backdrop) = (tab.bounding_box(stage), tab.bounding_box(css(".backdrop")))
  expect backdrop.x <= 0.0 and backdrop.x + backdrop.width >= F64(width)
  expect backdrop.y <= 0.0 and backdrop.y + backdrop.height >= drawing.y + drawing.height

  for x in [19, width - 19, width - 19] { tap_window(tab, F64(x), level) }
  expect left_magnets(tab) == ["lure 10 0"] and lit_experiments(tab).is_empty()
  expect tab.is_disabled("Bring back")
}

test "no control that's behind the table answers to a finger or a mouse" {
  set_time_limit(5m)
  (width, height) = each(upright_phones)
  tab = open_touch_screen(width, height)
  walk_and_leave(tab, "Lure", 10)
  before = all_shown(tab)
  scroll(tab, 200.0)
  level = middle_height(tab, stage)
  controls = tab.bounding_boxes(css("section :is(button, input):first-of-type"))
  rows = controls.map(box => box.y + box.height / 2.0 + scrolled(tab))
  expect rows.size >= 8
  for row in rows {
    scroll(tab, row - scrolled(tab) - level)
    tap_window(tab, F64(width) - 16.0, level)
    tab.point_at(css("html"), 16.0, level + scrolled(tab))
    tab.pointer_down()
    tab.pointer_up()
    expect all_shown(tab) == before
  }
}

// A browser hands a touch that only just misses something to that thing.
test "a touch on the blank space just outside the rim presses no magnet" {
  set_time_limit(2m)
  (width, height) = each((390, 664), (844, 390))
  tab = open_touch_screen(width, height)
  is_asked_to_leave = each(true, false)
  if is_asked_to_leave { tab.tap("Leave a magnet") }
  before = all_shown(tab)
  drawing = tab.bounding_box(stage)
  for gap in [2.0, 5.0, 8.0] {
    for x in [drawing.x - gap, drawing.x + drawing.width + gap] {
      tap_window(tab, x, middle_height(tab, stage))
      expect all_shown(tab) == before
    }
  }
}

test "Tab brings each control out from behind the table, forward or backward" {
  set_time_limit(5m)
  (width, height) = each(upright_phones)
  tab = open_touch_screen(width, height)
  tab.focus("Lure")
  for key in ["tab", "shift+tab"] {
    // This reaches "Reverse the planet", which is the last.
    for _ in 0..18 {
      tab.press(key)
      (drawing, control) = (tab.bounding_box(stage), tab.bounding_box(css(":focus")))
      expect drawing.y + drawing.height + 8.0 <= control.y <= F64(height) - control.height + 1.0
    }
  }

  expect tab.is_focused("Lure")
}
