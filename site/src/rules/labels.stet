// Finds room on the chart for its red numbers, so that none covers another.
import ./vector { Vector }

// The chart's paper reaches this far each way from its middle, in the chart's own units.
pub const paper = Vector { x: 135.0, y: 95.0 }

// A spot is measured in tenths of those units, from that middle.
const paper_half_width = tenths(paper.x)
const paper_half_height = tenths(paper.y)

// These leave room for a wide font, and for a space that keeps two numbers from reading as one.
const digit_width = 80
const space = 30
const height = 140

// The patch of paper that a number takes.
pub data Spot { left: Int, top: Int, width: Int }

fn width_of(number: Int) -> Int { "{number}".size * digit_width + space }

// The spot for a number whose text runs right from `anchor`, or else left. That's in the chart's
// own units, and halfway up the text.
pub fn Spot.new(number: Int, anchor: Vector, runs_right: Bool) -> Spot {
  width = width_of(number)
  left = tenths(anchor.x) - inset(width, runs_right)
  Spot { left, top: tenths(anchor.y) - height / 2, width }
}

pub fn Spot.anchor(self, runs_right: Bool) -> Vector {
  Vector { x: F64(@left + inset(@width, runs_right)), y: F64(@top + height / 2) } / 10.0
}

fn inset(width: Int, runs_right: Bool) -> Int {
  if runs_right { space / 2 } else { width - space / 2 }
}

fn tenths(length: F64) -> Int {
  (length * 10.0).round().to_int() else panic("that's no length")
}

fn are_apart(a: Spot, b: Spot) -> Bool {
  claim result
    == (max(a.left, b.left) >= min(a.left + a.width, b.left + b.width)
      or (a.top - b.top).abs() >= 140)

  max(a.left, b.left) >= min(a.left + a.width, b.left + b.width) or (a.top - b.top).abs() >= height
}

fn is_on_paper(spot: Spot) -> Bool {
  claim result == (-1350 <= spot.left <= 1350 - spot.width and -950 <= spot.top <= 950 - 140)

  -paper_half_width <= spot.left <= paper_half_width - spot.width
    and -paper_half_height <= spot.top <= paper_half_height - height
}

fn is_free(spot: Spot, taken: [Spot]) -> Bool {
  is_on_paper(spot) and taken.all(other => are_apart(other, spot))
}

// Each number gets the free spot that's nearest to the one it wants. The earlier ones choose first,
// so a new number never makes the others jump.
pub fn spread(wanted: [Spot]) -> List<Spot> {
  // Every number is shown at its full width, on the paper and clear of all the others.
  claim result.size == wanted.size
  claim every i, spot in result { spot.width == wanted[i].width and is_on_paper(spot) }
  claim every later in 0..result.size {
    every earlier in 0..later { are_apart(result[earlier], result[later]) }
  }

  // A number is shifted only if it has to be.
  claim every i, spot in wanted {
    if is_free(spot, result[..i]) { result[i] == spot }
  }

  var taken = List<Spot>()
  for spot in wanted { taken.push(nearest_free(spot, taken)) }
  taken
}

fn nearest_free(wanted: Spot, taken: [Spot]) -> Spot {
  claim result.width == wanted.width and is_free(result, taken)
  claim if is_free(wanted, taken) { result == wanted }

  if is_free(wanted, taken) { return wanted }

  // In each direction, the nearest either hasn't moved or has just got past another number.
  lefts = [wanted.left] + taken.flat_map(it => [it.left - wanted.width, it.left + it.width])
  tops = [wanted.top] + taken.flat_map(it => [it.top - height, it.top + height])
  lefts
      .flat_map(left => tops.map(top => Spot { ..wanted, left, top }))
      .filter(spot => is_free(spot, taken))
      .min_by(spot => (spot.left - wanted.left).pow(2) + (spot.top - wanted.top).pow(2))
    else panic("the chart has no room for a number")
}
