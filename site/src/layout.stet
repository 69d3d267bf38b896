// Where the scribe puts each town. He has only the chart to go by, and he works in days.
//
// The tales contradict each other, so the rumored roads are springs, which settle on a compromise.
// The traveled roads are rods, which take their exact lengths whatever the springs want.
import ./chart { Chart, Road }
import ./geometry { Point, distance, point, pull }

// The scribe leaves this many days round each town, and somewhat fewer beside a road, for
// lettering.
const elbow_room = 3.6

// Returns a spot for every name. The names of a merged town share one, so all their roads meet.
pub fn spots(chart: Chart) -> List<Point> {
  claim result.size == chart.places.size
  claim every a in 0..result.size {
    every b in 0..result.size {
      if chart.is_one_place(a, b) { identical(result[a], result[b]) }
    }
  }

  places = arrange(chart)
  chart.places.map(place => places[place])
}

// Whether no roads cross, and the map is small enough in days to be drawn at a good size.
pub fn is_legible(chart: Chart) -> Bool {
  points = spots(chart)
  (low, high) = geometry.bounds(points)
  high.x - low.x < 38.0
    and high.y - low.y < 23.0
    and not chart.roads.any(a => chart.roads.any(b => do_cross(points, a, b)))
}

fn do_cross(points: [Point], a: Road, b: Road) -> Bool {
  geometry.do_cross(points[a.from], points[a.to], points[b.from], points[b.to])
}

fn arrange(chart: Chart) -> List<Point> {
  roads = chart.roads.map(road => {
    Road { ..road, from: chart.places[road.from], to: chart.places[road.to] }
  })

  places = Set.of(chart.places).keys()
  var points = List.filled(chart.places.size, point(0.0, 0.0))

  for _ in 0..150 { sketch(edit points, roads, places) }

  // Headings are rough, and don't quite agree even with true days. They hold the first map open,
  // but the more roads she has measured, the more the scribe lets the days have the last word.
  measured = F64(roads.count(road => road.is_traveled())) / F64(roads.size)
  for round in 0..200 {
    untangle(edit points, roads)
    spread_out(edit points, roads, places)
    relax(edit points, roads, max(1.0 - measured * F64(round) / 70.0, 0.03))
    hold_traveled(edit points, roads)
  }

  for _ in 0..400 { hold_traveled(edit points, roads) }
  points
}

fn direction(road: Road) -> Point { geometry.toward(road.believed().heading.radians()) }

// Moves each place to the average of where its roads say that it is. That gives the lengths no
// special care, but it gets every town on the right side of its neighbors.
fn sketch(edit points: [Point], roads: [Road], places: [Int]) {
  for place in places {
    var total = point(0.0, 0.0), weights = 0.0
    for road in roads {
      if road.from != place and road.to != place { continue }
      span = direction(road) * F64(road.believed().days)
      weight = if road.is_traveled() { 10.0 } else { 1.0 }
      total += (if road.to == place { points[road.from] + span } else { points[road.to] - span })
        * weight
      weights += weight
    }

    if weights > 0.0 { points[place] = total / weights }
  }
}

// Eases each road toward its length, and more gently toward its heading.
fn relax(edit points: [Point], roads: [Road], faith_in_headings: F64) {
  for road in roads {
    pull(edit points, road.from, road.to, F64(road.believed().days), 0.1)
    geometry.swing(
      edit points,
      road.from,
      road.to,
      road.believed().heading,
      0.08 * faith_in_headings,
    )
  }
}

fn hold_traveled(edit points: [Point], roads: [Road]) {
  for road in roads {
    if road.traveled is some(leg) { pull(edit points, road.from, road.to, F64(leg.days), 1.0) }
  }
}

// No merchant told of a crossroads. Where two roads cross, the end that overshoots least goes back.
fn untangle(edit points: [Point], roads: [Road]) {
  for i, a in roads {
    for b in roads[..i] {
      if not do_cross(points, a, b) { continue }
      ends = [(a.from, b), (a.to, b), (b.from, a), (b.to, a)]
      (place, road) = ends.min_by(((end, other)) => offset(points, end, other).length())
        else panic("there are four ends")
      back = offset(points, place, road)
      shove(edit points, place, road, -(back + back.normalize_or_zero() * 0.5))
    }
  }
}

fn spread_out(edit points: [Point], roads: [Road], places: [Int]) {
  for i, place in places {
    for other in places[..i] {
      if distance(points[place], points[other]) < elbow_room {
        pull(edit points, place, other, elbow_room, 0.5)
      }
    }

    for road in roads {
      if road.from != place and road.to != place { clear_road(edit points, place, road) }
    }
  }
}

// A town that sat on another's road would seem to be connected to it.
fn clear_road(edit points: [Point], place: Int, road: Road) {
  away = offset(points, place, road)
  shortfall = elbow_room * 0.6 - away.length()
  if shortfall > 0.0 {
    shove(edit points, place, road, away.normalize_or_zero() * shortfall * 0.3)
  }
}

// The step to a place from the nearest point of a road.
fn offset(points: [Point], place: Int, road: Road) -> Point {
  points[place] - geometry.nearest_on(points[road.from], points[road.to], points[place])
}

// Moves a place one way, and a road the other.
fn shove(edit points: [Point], place: Int, road: Road, shift: Point) {
  points[place] += shift
  points[road.from] -= shift / 2.0
  points[road.to] -= shift / 2.0
}
