// Helpers that open the page for a test.
import test_tabs { BrowserTab, open_blank_tab, open_tab, wait }
import ./looking { stage }

// Opens the page without its demonstration. Few frames are drawn, to keep the tests quick.
pub fn open_page() -> BrowserTab {
  tab = open_tab("/")
  tab.press_in(stage, "escape")
  tab.set_frame_rate(10)
  tab
}

// Opens the page, and waits out the birds' first flurry. They aren't at rest yet.
pub fn open_table() -> BrowserTab {
  tab = open_page()
  wait(4s)
  tab
}

// Opens the page on a touch screen, also without its demonstration.
pub fn open_touch_screen(width: Int, height: Int) -> BrowserTab {
  tab = open_blank_tab()
  tab.add_touch_screen()
  tab.set_reduced_motion(true)
  tab.resize(width, height)
  tab.visit("/")
  tab.set_frame_rate(4)
  tab
}
