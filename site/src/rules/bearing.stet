// A heading in whole degrees, as a compass would be read. Flocks are decided on these.

// Clockwise from north.
pub type Bearing = Int where 0 <= it < 360

const compass_points: List<Text> = [
  "north", "north-east", "east", "south-east", "south", "south-west", "west", "north-west",
]

pub fn from_radians(angle: F64) -> Bearing {
  // A heading is rounded to the nearest degree, and one that rounds to 360 is north.
  spec degrees = angle * 57.29577951308232
  claim if 0.0 <= angle <= 6.2832 {
    (F64(result) - degrees).abs() <= 0.500001 or (result == 0 and degrees >= 359.499999)
  }

  angle.to_degrees().round().to_int_clamped().floor_mod(360)
}

// The number of degrees between two bearings, the short way round.
pub fn gap(a: Bearing, b: Bearing) -> Int {
  claim 0 <= result <= 180
  claim (a + result) % 360 == b or (b + result) % 360 == a

  min((a - b).abs(), 360 - (a - b).abs())
}

pub fn compass_point(bearing: Bearing) -> Str { compass_points[(bearing + 22) / 45 % 8] }

expect gap(355, 5) == 10
expect from_radians(6.28) == 0 and from_radians(-1.5708) == 270 and from_radians(0.51) == 29
expect compass_point(22) == "north" and compass_point(23) == "north-east"
expect compass_point(337) == "north-west" and compass_point(338) == "north"
