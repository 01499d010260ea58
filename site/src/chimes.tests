import test_tabs { open_tab, wait }

expect pitch(180) == 293.7 and pitch(0) == 987.8 and pitch(90) == pitch(270)
expect loudness(1) < loudness(20) < loudness(300) <= 0.1

test "the chimes are off until they're asked for, and play through a storm" with test_tabs {
  set_time_limit(2m)
  tab = open_tab("/")
  tab.set_frame_rate(10)
  expect tab.attribute("Chimes", "aria-pressed") == "false"
  tab.click("Chimes")
  tab.click("Storm")
  wait(1s)
  expect tab.attribute("Chimes", "aria-pressed") == "true"
  tab.click("Chimes")
  expect tab.attribute("Chimes", "aria-pressed") == "false"
}
