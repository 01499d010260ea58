// A finger sets a slider only if it isn't scrolling.
import test_tabs { BrowserTab, css, wait }
import ../tests/helpers/acting { scroll }
import ../tests/helpers/looking { lit_experiments, red_numbers, scrolled }
import ../tests/helpers/opening { open_touch_screen }

with test_tabs

// Puts a finger on a slider, this share of the way along it, and moves it by `x` and `y` pixels.
// The finger stays down. The result is how far the page had scrolled when it landed.
fn swipe(tab: BrowserTab, slider: Str, share: F64, x: F64, y: F64) -> F64 {
  box = tab.bounding_box(slider)
  scroll(tab, box.y - 580.0)
  tab.finger_down(slider, box.width * share, box.height / 2.0)
  before = scrolled(tab)
  tab.finger_move(slider, box.width * share + x, box.height / 2.0 + y)
  before
}

test "a swipe that scrolls leaves a slider, a reversal and a lit experiment alone" {
  set_time_limit(5m)
  tab = open_touch_screen(390, 800)
  tab.set_frame_rate(10)
  tab.tap("Cascades")
  wait(10s)
  for slider in ["Planet's field", "Conformity"] {
    before = swipe(tab, slider, 0.25, 0.0, -100.0)
    tab.finger_up()
    expect scrolled(tab) > before + 50.0 and tab.is_visible("Stop reversing")
  }

  expect tab.value("Conformity") == "90" and lit_experiments(tab) == ["Cascades"]
  wait(50s)
  expect tab.is_visible("Reverse the planet")
  expect red_numbers(tab) == "88 58 94 48 88 58 94 48"

  _ = swipe(tab, "Conformity", 0.9, -0.9 * tab.bounding_box("Conformity").width, 0.0)
  tab.finger_up()
  expect tab.texts(css(".left .slider b")) == ["0%", "50%"] and lit_experiments(tab).is_empty()
}

test "no swipe that scrolls changes anything, whichever slider it starts on and however it slants" {
  set_time_limit(5m)
  (slider, key, percent) = each(
    ("Planet's field", "right", "16%"),
    ("Conformity", "left", "99%"),
    ("Stubbornness", "right", "1%"),
  )
  tab = open_touch_screen(390, 800)
  tab.tap("Ripples")
  shown = tab.screen()
  for (share, x, y) in [
    (0.25, 0.0, -80.0), (0.5, 80.0, 80.0), (0.98, -70.0, -80.0), (0.02, 0.0, 40.0),
  ] {
    before = swipe(tab, slider, share, x, y)
    expect tab.screen() == shown
    tab.finger_up()
    expect scrolled(tab) != before and tab.screen() == shown
  }

  // The keys go on from where the slider stood.
  tab.press_in(slider, key)
  expect tab.texts(css(".slider b")).has(percent)
}

fn stubbornness(tab: BrowserTab) -> Text { tab.texts(css(".left .slider b"))[1] }

type Gesture = tap | drag | mouse

test "a tap, a sideways drag and the mouse each set a slider, even after a swipe that scrolled" {
  set_time_limit(5m)
  tab = open_touch_screen(390, 800)
  _ = swipe(tab, "Stubbornness", 0.5, 0.0, 60.0)
  tab.finger_up()
  box = tab.bounding_box("Stubbornness")
  match each(Gesture.all) {
    :tap => {
      tab.finger_down("Stubbornness", 2.0, box.height / 2.0)
      tab.finger_up()
    }
    :drag => {
      // The birds follow a drag before it ends.
      _ = swipe(tab, "Stubbornness", 0.2, 0.8 * box.width, 30.0)
      expect stubbornness(tab) == "100%"
      tab.finger_move("Stubbornness", 2.0, -60.0)
      tab.finger_up()
    }
    :mouse => {
      tab.point_at("Stubbornness", box.width - 2.0, box.height / 2.0)
      tab.pointer_down()
      expect stubbornness(tab) == "100%"
      tab.point_at("Stubbornness", 2.0, -60.0)
      tab.pointer_up()
    }
  }

  expect stubbornness(tab) == "0%" and tab.value("Stubbornness") == "0"
}
