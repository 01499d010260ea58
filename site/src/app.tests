// The page as a whole.
import test_tabs { css, open_tab, role, wait }

with test_tabs

test "the page opens on hundreds of pigeons, which flap and then settle" {
  set_time_limit(2m)
  tab = open_tab("/")
  expect tab.count(css(".stage .pigeon")) > 250
  wait(500ms)
  expect tab.count(css(".wing.raised")) > 20
  tab.set_frame_rate(10)
  wait(9s)
  expect tab.count(css(".wing.raised")) == 0
}

test "the explanation opens and closes" {
  set_time_limit(2m)
  tab = open_tab("/")
  tab.click("How it works")
  expect tab.has_text(role(:dialog), "within 15° of that leader")
  expect tab.has_text(role(:dialog), "Enter leaves a magnet, picks one up or puts it down.")
  expect tab.has_text(role(:dialog), "“Bring back” undoes the latest removal")
  expect tab.has_text(role(:dialog), "If the table is full, moving won't help")
  expect tab.has_text(role(:dialog), "Removing one of your own magnets forgets those that wait.")
  tab.click("Back to the birds")
  expect tab.count(role(:dialog)) == 0
}

test "random clicks and keys don't break the page" {
  set_time_limit(2m)
  tab = open_tab("/")
  tab.set_frame_rate(4)
  tab.run_random_steps(40)
  expect tab.count(css(".stage .pigeon")) > 250
}
