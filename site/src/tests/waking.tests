// The frame loop stops only on birds that would stay still, and every control wakes it.
import test_tabs { wait }
import ./helpers/looking { birds, flapping, stage }
import ./helpers/opening { open_page, open_table }

with test_tabs

// These birds face so exactly north that they take some seconds to start falling.
test "the loop doesn't stop on birds that are teetering against the planet" {
  set_time_limit(2m)
  tab = open_page()
  tab.click("Ripples")
  tab.type("Planet's field", "50")
  wait(15s)
  expect birds(tab).all(bird => bird.facing().x > 0.99)
  tab.type("Planet's field", "-2")
  wait(40s)
  expect birds(tab).count(bird => bird.facing().x > -0.99) == 0
}

// The slider keeps the loop going, so the birds line up with the planet to the last digit.
test "free birds follow the planet south, however long it has held them north" {
  set_time_limit(2m)
  tab = open_page()
  tab.click("Ripples")
  for notch in 1..=25 {
    tab.type("Planet's field", "{4 * notch}")
    wait(1s)
  }

  tab.type("Planet's field", "-100")
  wait(10s)
  expect birds(tab).count(bird => bird.facing().x > -0.99) == 0
}

type Control = conformity | stubbornness | planet | reversal

test "each control that changes a field wakes the loop" {
  set_time_limit(2m)
  tab = open_page()
  wait(20s)
  before = birds(tab)
  match each(Control.all) {
    :conformity => tab.type("Conformity", "40")
    :stubbornness => tab.type("Stubbornness", "10")
    :planet => tab.type("Planet's field", "30")
    :reversal => tab.click("Reverse the planet")
  }

  wait(1s)
  expect birds(tab) != before
}

test "a table that has come to rest wakes up for the magnet" {
  set_time_limit(2m)
  tab = open_table()
  wait(20s)
  before = birds(tab)
  tab.press_in(stage, "space")
  wait(1s)
  expect birds(tab) != before
}

test "a storm wakes a table that's at rest" {
  set_time_limit(2m)
  tab = open_table()
  wait(15s)
  tab.click("Storm")
  wait(200ms)
  expect flapping(tab) > 100
}
