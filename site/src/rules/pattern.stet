// Where the pins stand. The table is round, and its middle is the origin.
import math { pi, tau }
import random { Rng }
import ./vector { Vector }

pub const table_radius = 410.0

// Every pattern gives a pin about this much room each way, so they all have about 300 pins.
pub const spacing = 40.0

// No pin stands further out than this, so that its bird clears the rim.
const outermost = table_radius - 19.0

// This many rows and columns on each side of the middle are enough to cover the table.
const half_grid = 16

const least_scatter_gap = 31.5
const scatter_attempts = 6000

pub table Pattern | label: Str {
  squares         | "Squares"
  honeycomb       | "Honeycomb"
  triangles       | "Triangles"
  sunflower       | "Sunflower"
  scatter         | "Scatter"
}

pub fn Pattern.pins(self, edit rng: Rng) -> List<Vector> {
  places = match self {
    :squares => squares()
    :honeycomb => honeycomb()
    :triangles => triangles()
    :sunflower => sunflower()
    :scatter => scatter(edit rng)
  }

  places.filter(place => place.length() <= outermost)
}

// A place that's picked evenly from all those where a pin may stand.
pub fn random_place(edit rng: Rng) -> Vector {
  Vector.toward(tau * rng.float()) * (outermost * rng.float().sqrt())
}

fn grid() -> List<(Int, Int)> {
  var crossings = List<(Int, Int)>()
  for row in -half_grid..=half_grid {
    for column in -half_grid..=half_grid { crossings.push((column, row)) }
  }

  crossings
}

fn squares() -> List<Vector> {
  grid().map(((column, row)) => Vector { x: F64(column) + 0.5, y: F64(row) + 0.5 } * spacing)
}

// A place on a grid of equal triangles, whose sides are 1 long.
fn slanted(column: Int, row: Int) -> Vector {
  Vector { x: F64(column) + F64(row) / 2.0, y: F64(row) * 0.75.sqrt() }
}

fn triangles() -> List<Vector> {
  grid().map(((column, row)) => slanted(column, row) * (spacing * 1.075))
}

// A honeycomb is a grid of triangles without the pin at the middle of each hexagon.
fn honeycomb() -> List<Vector> {
  grid()
    .filter(((column, row)) => (column - row) % 3 != 0)
    .map(((column, row)) => slanted(column, row) * (spacing * 0.88))
}

// Each seed of a sunflower is turned from the last by the golden angle.
fn sunflower() -> List<Vector> {
  golden_angle = pi * (3.0 - 5.0.sqrt())
  List.filled_by(300, seed => {
    Vector.toward(F64(seed) * golden_angle) * (spacing * ((F64(seed) + 0.7) / pi).sqrt())
  })
}

// Pins are thrown at the table, and one is kept if it leaves room for the birds around it.
fn scatter(edit rng: Rng) -> List<Vector> {
  var pins = List<Vector>()
  for _ in 0..scatter_attempts {
    place = random_place(edit rng)
    if pins.all(pin => pin.distance_to(place) >= least_scatter_gap) { pins.push(place) }
  }

  pins
}
