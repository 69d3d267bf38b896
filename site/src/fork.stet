// Two roads that leave one town. Their straight lines can't cross, but they're inked with a bow,
// which can carry one over the other if they leave close together.
import ./chart { Road }
import ./geometry { Point }
import ./ink

// The scribe likes the inked roads to leave a town about 7 degrees apart, or more.
const least_opening = 0.12

pub type Fork { town: Int, first: Int, second: Int }

pub fn all(roads: [Road]) -> List<Fork> {
  var forks = List<Fork>()
  for second, road in roads {
    for first, other in roads[..second] {
      for town in [road.from, road.to] {
        if other.from == town or other.to == town { forks.push(Fork { town, first, second }) }
      }
    }
  }

  forks
}

pub fn Fork.is_crossed(self, points: [Point], roads: [Road]) -> Bool {
  @opening(points, roads) < 0.0
}

// Swings the roads of a narrow fork a little further apart.
pub fn Fork.widen(self, edit points: [Point], roads: [Road]) {
  shortfall = least_opening - @opening(points, roads)
  if shortfall <= 0.0 { return }

  (first, second) = @spans(points, roads)
  turn = 0.3 * (if first.cross(second) < 0.0 { -shortfall } else { shortfall })
  points[@far_end(roads[@first])] -= first.perpendicular() * turn
  points[@far_end(roads[@second])] += second.perpendicular() * turn
}

// The sine of the angle between the inked roads as they leave the town, or 1 if it's wide open.
// It's negative if each sets out on the side where the other ends.
fn Fork.opening(self, points: [Point], roads: [Road]) -> F64 {
  (first, second) = @spans(points, roads)
  if first.dot(second) < 0.0 { return 1.0 }

  sine = @way_out(points, roads, @first).cross(@way_out(points, roads, @second))
  if first.cross(second) < 0.0 { -sine } else { sine }
}

// The steps from the town to the other end of each road.
fn Fork.spans(self, points: [Point], roads: [Road]) -> (Point, Point) {
  (
    points[@far_end(roads[@first])] - points[@town],
    points[@far_end(roads[@second])] - points[@town],
  )
}

fn Fork.far_end(self, road: Road) -> Int {
  if road.from == @town { road.to } else { road.from }
}

fn Fork.way_out(self, points: [Point], roads: [Road], road: Int) -> Point {
  curve = ink.road_curve(road, points[roads[road].from], points[roads[road].to])
  (curve.bend - points[@town]).normalize_or_zero()
}
