// Turns points into SVG's paths and transforms.
import ./geometry { Point }

pub fn pair(at: Point) -> Text { "{at.x.to_fixed(1)} {at.y.to_fixed(1)}" }

pub fn translate(at: Point) -> Text { "translate({pair(at)})" }

pub fn line(points: [Point]) -> Text { "M" + points.map(pair).join("L") }

pub fn lines(all: [List<Point>]) -> Text { all.map(points => line(points)).join("") }

pub fn outlines(all: [List<Point>]) -> Text { all.map(points => line(points) + "Z").join("") }

// Outlines whose corners are cut, for a close view.
pub fn rounded_outlines(all: [List<Point>]) -> Text {
  var path = ""
  for points in all {
    path.add("M{pair(points[points.size - 1].mix(points[0], 0.5))}")
    for i, at in points {
      path.add("Q{pair(at)} {pair(at.mix(points[(i + 1) % points.size], 0.5))}")
    }

    path.add("Z")
  }

  path
}

// One path that repeats a small shape, which is written in relative steps, at each of these points.
pub fn stamps(points: [Point], shape: Str) -> Text {
  points.map(at => "M{pair(at)}{shape}").join("")
}

// A road bows a little to one side, and by the same share on the map as on the ground.
pub data Curve { from: Point, bend: Point, to: Point }

pub fn road_curve(road: Int, from: Point, to: Point) -> Curve {
  bow = [0.08, -0.06, 0.04, -0.08, 0.06][road % 5]
  Curve { from, bend: from.mix(to, 0.5) + (to - from).perpendicular() * bow, to }
}

pub fn Curve.at(self, share: F64) -> Point {
  @from.mix(@bend, share).mix(@bend.mix(@to, share), share)
}

pub fn Curve.path(self) -> Text { "M{pair(@from)}Q{pair(@bend)} {pair(@to)}" }

test "a road starts and ends at its towns, and bows between them" {
  curve = road_curve(0, geometry.point(0.0, 0.0), geometry.point(100.0, 0.0))
  expect curve.path() == "M0.0 0.0Q50.0 8.0 100.0 0.0"
  expect [0.0, 0.5, 1.0].map(share => pair(curve.at(share))) == ["0.0 0.0", "50.0 4.0", "100.0 0.0"]
}
