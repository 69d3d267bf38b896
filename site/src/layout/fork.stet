// Two roads that leave one town. Their straight lines can't cross, but they're inked with a bow,
// which can carry one over the other if they leave close together.
import ../geometry { Point }
import ../ink
import ./frozen { Span }

// The scribe likes the inked roads to leave a town about 7 degrees apart, or more.
const least_opening = 0.12

pub type Fork { town: Int, first: Int, second: Int }

pub fn all(spans: [Span]) -> List<Fork> {
  var forks = List<Fork>()
  for second, span in spans {
    for first, other in spans[..second] {
      for town in [span.from, span.to] {
        if other.from == town or other.to == town { forks.push(Fork { town, first, second }) }
      }
    }
  }

  forks
}

pub fn Fork.is_crossed(self, points: [Point], spans: [Span]) -> Bool {
  @opening(points, spans) < 0.0
}

// Swings the roads of a narrow fork a little further apart.
pub fn Fork.widen(self, edit points: [Point], spans: [Span]) {
  shortfall = least_opening - @opening(points, spans)
  if shortfall <= 0.0 { return }

  (first, second) = @steps(points, spans)
  turn = 0.3 * (if first.cross(second) < 0.0 { -shortfall } else { shortfall })
  points[@far_end(spans[@first])] -= first.perpendicular() * turn
  points[@far_end(spans[@second])] += second.perpendicular() * turn
}

// The sine of the angle between the inked roads as they leave the town, or 1 if it's wide open.
// It's negative if each sets out on the side where the other ends.
fn Fork.opening(self, points: [Point], spans: [Span]) -> F64 {
  (first, second) = @steps(points, spans)
  if first.dot(second) < 0.0 { return 1.0 }

  sine = @way_out(points, spans, @first).cross(@way_out(points, spans, @second))
  if first.cross(second) < 0.0 { -sine } else { sine }
}

// The steps from the town to the other end of each road.
fn Fork.steps(self, points: [Point], spans: [Span]) -> (Point, Point) {
  (
    points[@far_end(spans[@first])] - points[@town],
    points[@far_end(spans[@second])] - points[@town],
  )
}

fn Fork.far_end(self, span: Span) -> Int {
  if span.from == @town { span.to } else { span.from }
}

fn Fork.way_out(self, points: [Point], spans: [Span], road: Int) -> Point {
  curve = ink.road_curve(road, points[spans[road].from], points[spans[road].to])
  (curve.bend - points[@town]).normalize_or_zero()
}
