// Helpers that use the page as a person would.
import test_tabs { BrowserTab, css }
import ./looking { pixel, scrolled, stage }

pub fn scroll(tab: BrowserTab, pixels: F64) { tab.scroll_by(css("html"), 0.0, pixels) }

// Taps whatever is at this point of the window, without scrolling.
pub fn tap_window(tab: BrowserTab, x: F64, y: F64) {
  tab.finger_down(css("html"), x, y + scrolled(tab))
  tab.finger_up()
}

pub fn point_at(tab: BrowserTab, x: F64, y: F64) {
  at = pixel(tab, x, y)
  tab.point_at(stage, at.x, at.y)
}

// Moves the hand by this many arrow presses.
pub fn walk(tab: BrowserTab, north: Int, east: Int = 0) {
  tab.focus(stage)
  for _ in 0..north.abs() {
    tab.press(if north > 0 { "right" } else { "left" })
  }

  for _ in 0..east.abs() {
    tab.press(if east > 0 { "down" } else { "up" })
  }
}

// Walks on from where the hand is, leaves a magnet there, and puts the hand's magnet away.
pub fn walk_and_leave(tab: BrowserTab, kind: Str, north: Int, east: Int = 0) {
  tab.click(kind)
  walk(tab, north, east: east)
  tab.press("enter")
  tab.press("escape")
}

// These places are in arrow presses north of the middle.
pub fn drag(tab: BrowserTab, from: F64, to: F64) {
  point_at(tab, 20.0 * from, 0.0)
  tab.pointer_down()
  point_at(tab, 20.0 * to, 0.0)
  tab.pointer_up()
}

// This is `drag` by a finger, which stays down.
pub fn slide(tab: BrowserTab, from: F64, to: F64) {
  (start, end) = (pixel(tab, 20.0 * from, 0.0), pixel(tab, 20.0 * to, 0.0))
  tab.finger_down(stage, start.x, start.y)
  tab.finger_move(stage, end.x, end.y)
}
