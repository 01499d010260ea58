// Helpers that read back what the page shows. None of them changes it.
import test_tabs { BrowserTab, css }
import ../../rules/vector { Vector }

pub const stage = "The table"

// The drawing is this many units across, from rim to rim.
const stage_units = 912.0

pub data DrawnBird { place: Vector, degrees: F64 }

pub fn scrolled(tab: BrowserTab) -> F64 { -tab.bounding_box(css("html")).y }

pub fn lit_experiments(tab: BrowserTab) -> List<Text> {
  tab.texts(css("[aria-label=Experiments] [aria-pressed=true]"))
}

// The numbers in an attribute, such as a transform or a path.
pub fn numbers_in(text: Str) -> List<F64> {
  var spaced = ""
  for c in text.bytes {
    spaced.push(if c.is_digit() or c is '.' | '-' { c } else { ' ' })
  }

  spaced.words().list().filter_map(word => word.to_float())
}

pub fn numbers_of(tab: BrowserTab, selector: Str, attribute: Str) -> List<F64> {
  numbers_in(tab.attribute(css(selector), attribute) else panic("{selector} has no {attribute}"))
}

pub fn birds(tab: BrowserTab) -> List<DrawnBird> {
  var found = List<DrawnBird>()
  for i in 0..tab.count(css(".stage .pigeon")) {
    numbers = numbers_of(tab, ".stage .pigeon:nth-child({i + 1})", "transform")
    found.push(DrawnBird { place: Vector { x: numbers[0], y: numbers[1] }, degrees: numbers[2] })
  }

  found
}

pub fn DrawnBird.facing(self) -> Vector { Vector.toward(@degrees.to_radians()) }

pub fn flapping(tab: BrowserTab) -> Int { tab.count(css(".stage .wing.raised")) }

pub fn magnet_place(tab: BrowserTab) -> Vector? {
  if tab.count(css(".magnet")) == 0 { return none }
  numbers = numbers_of(tab, ".magnet", "transform")
  Vector { x: numbers[0], y: numbers[1] }
}

pub fn ring_place(tab: BrowserTab) -> Vector {
  Vector { x: numbers_of(tab, ".ring", "cx")[0], y: numbers_of(tab, ".ring", "cy")[0] }
}

pub fn is_magnet_pressed(tab: BrowserTab) -> Bool { tab.count(css(".force[opacity='1']")) == 1 }

// Where a place on the table is, in pixels from the corner of its drawing.
pub fn pixel(tab: BrowserTab, x: F64, y: F64) -> Vector {
  width = tab.bounding_box(stage).width
  Vector { x: x / stage_units + 0.5, y: y / stage_units + 0.5 } * width
}

// The number that the census shows with this label.
pub fn figure(tab: BrowserTab, label: Str) -> Int {
  at = tab.texts(css(".figures dt")).find(label) else panic("there's no figure for {label}")
  tab.texts(css(".figures dd"))[at].to_int() else panic("{label} isn't a number")
}

// The chart's red numbers, oldest first, as in "88 58 94".
pub fn red_numbers(tab: BrowserTab) -> Text { tab.texts(css(".cascade")).join(" ") }

// The red numbers, and the figure for the biggest cascade.
pub fn cascades(tab: BrowserTab) -> (Text, Int) {
  (red_numbers(tab), figure(tab, "Biggest cascade"))
}

// The magnets that have been left, as in "lure 10 0": how many arrow presses north, and then east.
pub fn left_magnets(tab: BrowserTab) -> List<Text> {
  List
    .filled_by(tab.count(css(".left-magnet")), i => {
      selector = ".left-magnet:nth-child({i + 1})"
      kind = ["lure", "shoo", "comb", "whirl"].filter(it => tab.count(css("{selector}.{it}")) == 1)
      presses =
        numbers_of(tab, selector, "transform").map(it => (it / 20.0).round().to_int_clamped())
      "{kind[0]} {presses[0]} {presses[1]}"
    })
    .sorted()
}

// The close-up's "Magnet" row, and its arrow's bearing if it has one.
pub fn magnet_row(tab: BrowserTab) -> Text {
  strength = tab.texts(css(".from-magnet dd"))[0]
  if tab.count(css(".from-magnet .way path")) == 0 { return strength }
  degrees = numbers_of(tab, ".from-magnet .way path", "transform")[0]
  "{strength} at {degrees.to_int_clamped().floor_mod(360)}"
}

pub fn is_leaving(tab: BrowserTab) -> Bool {
  tab.attribute("Leave a magnet", "aria-pressed") == "true"
}

pub fn is_carrying(tab: BrowserTab) -> Bool { tab.count(css(".carried")) > 0 }

pub fn refusal(tab: BrowserTab) -> Text { tab.texts(css(".refusal[role=status]")).join("") }

pub const too_close = "That's too close to another magnet."

// What `left_magnets` gives for "Two poles", or for a person's own magnets in the same places.
pub const lure_and_shoo: List<Text> = ["lure 10 0", "shoo -10 0"]
