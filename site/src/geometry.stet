// Points in the plane, with y pointing down the page, which is south.
//
// Worlds are made with these functions, so their answers are frozen, as layout/frozen.stet
// explains.
import vectors
import ./compass { Heading }

pub type Point = vectors.Vec2<F64>

pub fn point(x: F64, y: F64) -> Point { vectors.vec2(x, y) }

pub fn distance(a: Point, b: Point) -> F64 { (b - a).length() }

// A step of one unit, at an angle that's measured clockwise from north.
pub fn toward(radians: F64) -> Point { point(radians.sin(), -radians.cos()) }

pub fn heading(from: Point, to: Point) -> Heading {
  compass.nearest((to.x - from.x).atan2(from.y - to.y))
}

pub fn center(points: [Point]) -> Point {
  require not points.is_empty()

  point(points.sum(p => p.x), points.sum(p => p.y)) / F64(points.size)
}

// The top left and bottom right corners of the box round some points.
pub fn bounds(points: [Point]) -> (Point, Point) {
  var low = points[0], high = points[0]
  for at in points { (low, high) = (low.min(at), high.max(at)) }
  (low, high)
}

// The point between `from` and `to` that's nearest to `target`.
pub fn nearest_on(from: Point, to: Point, target: Point) -> Point {
  span = to - from
  if span.length() == 0.0 { return from }
  from.mix(to, ((target - from).dot(span) / span.length_squared()).clamp(0.0, 1.0))
}

// Whether two lines cross, other than at an end.
pub fn do_cross(a: Point, b: Point, c: Point, d: Point) -> Bool {
  (b - a).cross(c - a) * (b - a).cross(d - a) < 0.0
    and (d - c).cross(a - c) * (d - c).cross(b - c) < 0.0
}

// Moves two points along the line between them, a share of the way to being `length` apart.
pub fn pull(edit points: [Point], a: Int, b: Int, length: F64, share: F64) {
  gap = points[b] - points[a]
  direction = gap.normalize() else point(1.0, 0.0)
  shift = direction * ((gap.length() - length) * share / 2.0)
  points[a] += shift
  points[b] -= shift
}

// Turns the line from one point to another a share of the way toward a heading.
pub fn swing(edit points: [Point], from: Int, to: Int, wanted: Heading, share: F64) {
  gap = points[to] - points[from]
  shift = (toward(wanted.radians()) * gap.length() - gap) * share / 2.0
  points[to] += shift
  points[from] -= shift
}

expect heading(point(5.0, 5.0), point(5.0, 0.0)) == :n
expect heading(point(5.0, 5.0), point(0.0, 10.0)) == :sw

test "a step toward a heading has that heading" (wanted: Heading) {
  expect heading(point(0.0, 0.0), toward(wanted.radians())) == wanted
}

test "a full pull gives the length, even to points that start in the same spot" {
  var points = [point(1.0, 1.0), point(1.0, 1.0)]
  pull(edit points, 0, 1, 4.0, 1.0)
  expect points == [point(-1.0, 1.0), point(3.0, 1.0)]
}
