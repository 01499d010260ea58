// Helpers that open the page for a test. Few frames are drawn, to keep the tests quick.
import test_tabs { BrowserTab, open_blank_tab, open_tab, wait }
import ./looking { stage }

// Opens the page, and leaves it alone. Its demonstration runs from 1.5 to 4.7 seconds.
pub fn watch_for(time: Duration) -> BrowserTab {
  tab = open_tab("/")
  tab.set_frame_rate(10)
  wait(time)
  tab
}

// Opens the page without its demonstration.
pub fn open_page() -> BrowserTab {
  tab = open_tab("/")
  tab.press_in(stage, "escape")
  tab.set_frame_rate(10)
  tab
}

// Opens the page, and waits out the birds' first flurry. They aren't at rest yet.
pub fn open_table() -> BrowserTab {
  tab = open_page()
  wait(4s)
  tab
}

// Opens the page on a touch screen. With reduced motion, it has no demonstration.
pub fn open_touch_screen(width: Int, height: Int, is_motion_reduced: Bool = true) -> BrowserTab {
  tab = open_blank_tab()
  tab.add_touch_screen()
  tab.set_reduced_motion(is_motion_reduced)
  tab.resize(width, height)
  tab.visit("/")
  tab.set_frame_rate(4)
  tab
}
