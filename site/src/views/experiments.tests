import test_tabs { BrowserTab, css, wait }
import ../reading { birds, figure, open_table, stage }

with test_tabs

fn current(tab: BrowserTab) -> List<Text> {
  tab.texts(css("[aria-label=Experiments] [aria-pressed=true]"))
}

test "in Ripples the birds make one flock, and a tap in the middle reaches the rim" {
  set_time_limit(2m)
  tab = open_table()
  tab.click("Ripples")
  wait(10s)
  expect figure(tab, "Flocks") == 1
  before = birds(tab)
  tab.press_in(stage, "space")
  wait(200ms)
  tab.press("escape")
  wait(600ms)
  after = birds(tab)
  expect any i, bird in after {
    bird.place.length() > 340.0 and bird.facing().dot(before[i].facing()) < 0.98
  }
}

test "Whirlpools has dozens of them, turning both ways" {
  set_time_limit(2m)
  tab = open_table()
  tab.click("Whirlpools")
  wait(8s)
  expect figure(tab, "Whirlpools") == tab.count(css(".whirlpool")) >= 24
  expect 5 < tab.count(css(".whirlpool[transform$='-1)']")) < figure(tab, "Whirlpools") - 5
}

test "Cascades brings back the first table, and starts to reverse the planet" {
  set_time_limit(2m)
  tab = open_table()
  grain = tab.attribute(css(".grain"), "d")
  tab.click("Whirlpools")
  tab.click("New table")
  tab.double_click("Cascades")
  expect tab.attribute(css(".grain"), "d") == grain
  expect tab.is_visible("Stop reversing")
  expect tab.value("Conformity") == "90" and tab.value("Stubbornness") == "50"
}

test "an experiment is lit for as long as its settings are in place" {
  set_time_limit(2m)
  tab = open_table()
  expect current(tab) == ["Cascades"]
  tab.type("Conformity", "100")
  expect current(tab).is_empty()
  tab.type("Stubbornness", "0")
  expect current(tab) == ["Ripples"]
}
