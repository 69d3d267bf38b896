// Bends the plane like a rubber sheet that's held by pins. The method is moving least squares: each
// point is shifted, turned and scaled in the way that best suits the pins that are nearest to it.
import ./geometry { Point, point }

pub data Pin { from: Point, to: Point }

// Pins that are within about this distance of a point have an equal say, which prevents creases.
const softness = 42.0

pub fn bend(pins: [Pin], at: Point) -> Point {
  var weights = 0.0, from = point(0.0, 0.0), to = point(0.0, 0.0)
  for pin in pins {
    weight = influence(pin, at)
    weights += weight
    from += pin.from * weight
    to += pin.to * weight
  }

  (from_center, to_center) = (from / weights, to / weights)
  var turn = point(0.0, 0.0), spread = 0.0
  for pin in pins {
    weight = influence(pin, at)
    (was, now) = (pin.from - from_center, pin.to - to_center)
    turn += point(was.dot(now), was.cross(now)) * weight
    spread += was.length_squared() * weight
  }

  to_center + (at - from_center).rotate(turn / spread)
}

fn influence(pin: Pin, at: Point) -> F64 {
  reach = (pin.from - at).length_squared() + softness * softness
  1.0 / (reach * reach)
}

fn square_pins(move: fn(Point) -> Point) -> List<Pin> {
  corners = [point(0.0, 0.0), point(400.0, 0.0), point(400.0, 400.0), point(0.0, 400.0)]
  corners.map(from => Pin { from, to: move(from) })
}

test "pins that move together carry the whole sheet with them" (x: i16, y: i16) {
  at = point(F64(x), F64(y)) / 20.0
  pins = square_pins(corner => corner.perpendicular() * 2.0 + 7.0)
  expect geometry.distance(bend(pins, at), at.perpendicular() * 2.0 + 7.0) < 0.01
}

test "a pin that moves alone drags what's near it, and leaves what's far" {
  pins = square_pins(corner => if corner == point(0.0, 0.0) { point(-100.0, 0.0) } else { corner })
  expect bend(pins, point(10.0, 10.0)).x < -80.0
  expect geometry.distance(bend(pins, point(390.0, 390.0)), point(390.0, 390.0)) < 3.0
}
