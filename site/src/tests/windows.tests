// What's in sight, in windows of each size.
import test_tabs { BoundingBox, BrowserTab, css, open_tab, wait }
import ./helpers/acting { scroll }
import ./helpers/looking { left_magnets, lit_experiments, scrolled, stage }
import ./helpers/opening { open_page, open_touch_screen }

with test_tabs

fn is_in_window(box: BoundingBox, width: Int, height: Int) -> Bool {
  0.0 <= box.x <= F64(width) - box.width and 0.0 <= box.y <= F64(height) - box.height
}

test "the page fits a phone, a tablet and a laptop, with the whole table on the first screen" {
  set_time_limit(2m)
  (width, height) = each((360, 740), (820, 1180), (1024, 700), (1366, 768))
  tab = open_tab("/")
  tab.resize(width, height)
  expect not tab.overflows_horizontally(css("html"))
  drawing = tab.bounding_box("The table")
  expect drawing.width > 300.0 and drawing.y >= 0.0 and drawing.y + drawing.height <= F64(height)
  for panel in tab.bounding_boxes(css("section")) {
    expect not panel.overlaps(drawing) and panel.x + panel.width <= F64(width)
  }
}

test "the whole table is on the first screen of a laptop, below the browser's own bars" {
  set_time_limit(2m)
  tab = open_tab("/")
  tab.resize(1366, 625)
  drawing = tab.bounding_box("The table")
  expect drawing.y >= 0.0 and drawing.y + drawing.height <= 625.0
}

// Every layout gets short windows and tall ones.
test "the table and its corner buttons are all on the first screen, in a window of any shape" {
  set_time_limit(5m)
  tab = open_tab("/")
  tab.set_frame_rate(1)
  var cut_off = List<(Int, Int)>()
  for width in [320, 568, 667, 700, 1149, 1150, 1920] {
    for height in [320, 480, 560, 660, 1300] {
      tab.resize(width, height)
      boxes = tab.bounding_boxes(css(".stage, .corner"))
      if not boxes.all(box => is_in_window(box, width, height)) { cut_off.push((width, height)) }
    }
  }

  expect cut_off == []
}

// A reversal is running, and the whole table and the whole chart are in the window. The chart is
// below the table or beside it, with a gap, and the backdrop doesn't cover it.
fn shows_reversal(tab: BrowserTab, width: Int, height: Int, wider_than: F64 = 0.0) -> Bool {
  (drawing, chart) = (tab.bounding_box(stage), tab.bounding_box(css(".chart")))
  gap = max(chart.y - drawing.y - drawing.height, chart.x - drawing.x - drawing.width)
  tab.is_visible("Stop reversing")
    and [drawing, chart].all(box => is_in_window(box, width, height) and box.width > wider_than)
    and gap >= 8.0
    and not tab.bounding_boxes(css(".backdrop")).any(box => box.overlaps(chart))
    and not tab.overflows_horizontally(css("html"))
}

test "a phone shows the whole table and the whole chart during a reversal, however it was scrolled" {
  set_time_limit(2m)
  (button, pixels) =
    each(("Reverse the planet", 1.0), ("Reverse the planet", 600.0), ("Cascades", 800.0))
  tab = open_touch_screen(390, 800, is_motion_reduced: false)
  tab.scroll_by(css("h1"), 0.0, pixels)
  tab.tap(button)
  wait(3s)
  expect shows_reversal(tab, 390, 800, wider_than: 350.0)
}

test "on a phone, a tap brings the magnets back, and the table and chart still fit together" {
  set_time_limit(2m)
  tab = open_touch_screen(390, 800, is_motion_reduced: false)
  tab.tap("Two poles")
  tab.tap("Clear magnets")
  expect left_magnets(tab).is_empty()
  tab.tap("Bring back")
  expect left_magnets(tab) == ["lure 10 0", "shoo -10 0"]
  expect not tab.overflows_horizontally(css("html"))
  tab.tap("Reverse the planet")
  wait(3s)
  expect shows_reversal(tab, 390, 800, wider_than: 350.0)
}

test "starting a reversal brings the table and the chart into sight, on small screens too" {
  set_time_limit(2m)
  (width, height) = each((320, 550), (360, 640), (375, 553), (600, 700), (844, 390), (1024, 768))
  tab = open_touch_screen(width, height)
  tab.tap(each("Cascades", "Reverse the planet"))
  wait(3s)
  expect shows_reversal(tab, width, height)
}

test "the page stays where it is for both halves of a double click on Cascades" {
  set_time_limit(2m)
  tab = open_page()
  tab.resize(1024, 768)
  tab.click("Cascades")
  wait(300ms)
  expect scrolled(tab) == 0.0
  tab.pointer_down()
  tab.pointer_up()
  wait(1s)
  expect scrolled(tab) > 100.0 and shows_reversal(tab, 1024, 768)
  expect lit_experiments(tab) == ["Cascades"]
}

// These are the corners of the two ranges that README.md promises, and the sizes on either side of
// each change of layout within them.
const covered_windows = [
  (320, 550), (320, 900), (549, 550), (599, 600), (600, 900), (360, 559), (360, 560),
  (740, 360), (740, 739), (1149, 360), (1149, 1148), (1150, 360), (1150, 1149), (2560, 1300),
]

// Reversals follow each other quickly here, so most start while the last is still winding up.
test "every reversal brings the table and the chart into sight, in all the windows that are covered" {
  set_time_limit(5m)
  (button, pixels) =
    each(("Cascades", -5000.0), ("Cascades", 5000.0), ("Reverse the planet", 5000.0))
  tab = open_page()
  tab.set_frame_rate(2)
  var cut_off = List<(Int, Int)>()
  for (width, height) in covered_windows {
    tab.resize(width, height)
    if not tab.is_visible(button) { tab.click("Stop reversing") }
    tab.focus(button)
    scroll(tab, pixels)
    tab.press("enter")
    wait(1s)
    if not shows_reversal(tab, width, height) { cut_off.push((width, height)) }
  }

  expect cut_off == []
}

// These are just outside the windows in which the table stays put.
test "a reversal doesn't scroll the page where that would take the table out of sight" {
  set_time_limit(2m)
  (width, height) = each((375, 549), (620, 700), (699, 400), (740, 741))
  tab = open_page()
  tab.resize(width, height)
  tab.focus("Cascades")
  scroll(tab, -5000.0)
  tab.press("enter")
  wait(1s)
  expect tab.is_visible("Stop reversing") and scrolled(tab) == 0.0
  expect not is_in_window(tab.bounding_box(css(".chart")), width, height)
}

test "a small phone shows why a magnet can't come back" {
  set_time_limit(2m)
  tab = open_touch_screen(320, 640)
  for name in ["Two poles", "Two poles", "Bring back"] { tab.tap(name) }
  line = css(".refusal span", text: "Too close to another to come back.")
  expect is_in_window(tab.bounding_box(line), 320, 640)
}

test "a refusal's line is in sight in all the windows that are covered, however they're scrolled" {
  set_time_limit(5m)
  tab = open_page()
  for name in ["Two poles", "Two poles", "Bring back"] { tab.click(name) }
  var cut_off = List<(Int, Int)>()
  for (width, height) in covered_windows {
    tab.resize(width, height)
    for pixels in [-5000.0, 5000.0] {
      scroll(tab, pixels)
      line = tab.bounding_box(css(".refusal span"))
      if not is_in_window(line, width, height) { cut_off.push((width, height)) }
      expect not tab.bounding_boxes(css(".corner")).any(button => button.overlaps(line))
    }
  }

  expect cut_off == []
}
