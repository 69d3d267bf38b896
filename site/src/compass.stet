// The sixteen points of the compass, clockwise from north.
import math { pi }

pub table Heading | words: Str {
  n               | "north"
  nne             | "north-northeast"
  ne              | "northeast"
  ene             | "east-northeast"
  e               | "east"
  ese             | "east-southeast"
  se              | "southeast"
  sse             | "south-southeast"
  s               | "south"
  ssw             | "south-southwest"
  sw              | "southwest"
  wsw             | "west-southwest"
  w               | "west"
  wnw             | "west-northwest"
  nw              | "northwest"
  nnw             | "north-northwest"
}

const point_count = 16
const radians_per_point = 2.0 * pi / F64(point_count)

// The point that's nearest to an angle, which is measured clockwise from north.
pub fn nearest(radians: F64) -> Heading {
  Heading.n.turned((radians / radians_per_point).round().to_int_clamped(-point_count, point_count))
}

pub fn Heading.radians(self) -> F64 { F64(Int(self)) * radians_per_point }

pub fn Heading.turned(self, points: Int) -> Heading {
  Heading.all[(Int(self) + points).floor_mod(point_count)]
}

pub fn Heading.opposite(self) -> Heading { @turned(point_count / 2) }

expect nearest(pi / 2.0) == :e and nearest(-0.3) == :nnw and nearest(-0.1) == :n
expect Heading.wsw.opposite() == :ene and Heading.n.turned(-2) == :nw
