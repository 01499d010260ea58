import test_tabs { css, open_tab, wait }

with test_tabs

test "the page opens on hundreds of pigeons, which flap and then settle" {
  tab = open_tab("/")
  expect tab.count(css(".pigeon")) > 250
  wait(500ms)
  expect tab.count(css(".wing.raised")) > 20
  tab.set_frame_rate(10)
  wait(9s)
  expect tab.count(css(".wing.raised")) == 0
}
