// The first stage of the layout. EVERYTHING IN THIS FILE IS FROZEN.
//
// A world is made up again and again until `is_legible` accepts it, so this code decides which
// country a number means. If any answer here changed, even in its last digit, saves and atlas
// entries could open in other countries. The same goes for what it calls in geometry.stet and
// compass.stet. world.tests notices such a change.
//
// The later stages borrow these moves. If one of them needs a move to differ, it has to have its
// own.
import ../chart { Chart, Leg }
import ../geometry { Point, distance, point, pull }

// The scribe leaves this many days round each town, and somewhat fewer beside a road, for
// lettering.
const elbow_room = 3.6

// Where a road's days come from.
pub type Source = traveled | guessed | rumored

// A road as the layout sees it. It runs between places, and `wanted` is the leg that the scribe is
// trying to draw it with.
pub data Span { from: Int, to: Int, wanted: Leg, source: Source }

// A chart's roads as spans, in the same order, and its places. Whatever is outranked is dropped
// here.
pub fn between_places(chart: Chart) -> (List<Span>, List<Int>) {
  spans = chart.roads.map(road => Span {
    from: chart.places[road.from],
    to: chart.places[road.to],
    wanted: road.believed(),
    source: if road.is_traveled() {
      :traveled
    } else if road.is_guessed() {
      :guessed
    } else {
      :rumored
    },
  })

  (spans, Set.of(chart.places).keys())
}

// Whether no roads cross after this stage, and the map is small enough in days to be drawn at a
// good size.
pub fn is_legible(chart: Chart) -> Bool {
  (spans, places) = between_places(chart)
  points = arrange(chart.places.size, spans, places)
  (low, high) = geometry.bounds(places.map(place => points[place]))
  high.x - low.x < 38.0 and high.y - low.y < 23.0 and straight_crossings(points, spans) == 0
}

// Puts the towns roughly in place, and lets the springs find a compromise.
pub fn arrange(name_count: Size, spans: [Span], places: [Int]) -> List<Point> {
  var rough = List.filled(name_count, point(0.0, 0.0))
  for _ in 0..150 { follow_headings(edit rough, spans, places, 10.0) }

  // Headings are rough, and don't quite agree even with true days. They hold the first map open,
  // but the more roads she has measured, the more the scribe lets the days have the last word.
  measured = F64(spans.count(span => span.source == :traveled)) / F64(spans.size)
  settle(rough, spans, 200, (edit points, round) => {
    untangle(edit points, spans)
    spread_out(edit points, spans, places)
    relax(edit points, spans, max(1.0 - measured * F64(round) / 70.0, 0.03))
  })
}

// Makes some moves for so many rounds. The rods push back after each round, and have the last word.
pub fn settle(
  take points: List<Point>,
  spans: [Span],
  rounds: Int,
  moves: fn(edit [Point], Int),
) -> List<Point> {
  for round in 0..rounds {
    moves(edit points, round)
    hold_traveled(edit points, spans)
  }

  make_traveled_exact(edit points, spans)
  points
}

// Each rod disturbs its neighbors, so it takes many rounds for all of them to have their days.
pub fn make_traveled_exact(edit points: [Point], spans: [Span]) {
  for _ in 0..400 { hold_traveled(edit points, spans) }
}

fn hold_traveled(edit points: [Point], spans: [Span]) {
  for span in spans {
    if span.source == :traveled {
      pull(edit points, span.from, span.to, F64(span.wanted.days), 1.0)
    }
  }
}

// Moves each place to the average of where its roads say that it is. That gives the lengths no
// special care, but it gets every town on the right side of its neighbors. A traveled road
// counts for `trust` others.
pub fn follow_headings(edit points: [Point], spans: [Span], places: [Int], trust: F64) {
  for place in places {
    var total = point(0.0, 0.0), weights = 0.0
    for span in spans {
      if not span.ends_at(place) { continue }
      step = span.direction() * F64(span.wanted.days)
      weight = if span.source == :traveled { trust } else { 1.0 }
      total += (if span.to == place { points[span.from] + step } else { points[span.to] - step })
        * weight
      weights += weight
    }

    if weights > 0.0 { points[place] = total / weights }
  }
}

// Draws each road a little toward its length, and more gently toward its heading.
pub fn relax(edit points: [Point], spans: [Span], faith_in_headings: F64) {
  for span in spans {
    pull(edit points, span.from, span.to, F64(span.wanted.days), 0.1)
    geometry.swing(edit points, span.from, span.to, span.wanted.heading, 0.08 * faith_in_headings)
  }
}

// No merchant told of a crossroads. Where two roads cross, the end that overshoots least goes back.
pub fn untangle(edit points: [Point], spans: [Span]) {
  for i, a in spans {
    for b in spans[..i] {
      if not do_cross(points, a, b) { continue }
      ends = [(a.from, b), (a.to, b), (b.from, a), (b.to, a)]
      (place, span) = ends.min_by(((end, other)) => offset(points, end, other).length())
        else panic("there are four ends")
      back = offset(points, place, span)
      shove(edit points, place, span, -(back + back.normalize_or_zero() * 0.5))
    }
  }
}

// Pushes each town away from the other towns, and from roads that aren't its own.
pub fn spread_out(edit points: [Point], spans: [Span], places: [Int]) {
  for i, place in places {
    for other in places[..i] {
      if distance(points[place], points[other]) < elbow_room {
        pull(edit points, place, other, elbow_room, 0.5)
      }
    }

    for span in spans {
      if not span.ends_at(place) { clear_road(edit points, place, span) }
    }
  }
}

// A town that sat on another's road would seem to be connected to it.
fn clear_road(edit points: [Point], place: Int, span: Span) {
  away = offset(points, place, span)
  shortfall = elbow_room * 0.6 - away.length()
  if shortfall > 0.0 {
    shove(edit points, place, span, away.normalize_or_zero() * shortfall * 0.3)
  }
}

// Moves a place one way, and a road the other.
fn shove(edit points: [Point], place: Int, span: Span, shift: Point) {
  points[place] += shift
  points[span.from] -= shift / 2.0
  points[span.to] -= shift / 2.0
}

// The step to a place from the nearest point of a road.
pub fn offset(points: [Point], place: Int, span: Span) -> Point {
  points[place] - geometry.nearest_on(points[span.from], points[span.to], points[place])
}

// How many pairs of roads cross, if they're taken for straight lines.
pub fn straight_crossings(points: [Point], spans: [Span]) -> Int {
  spans.sum(a => spans.count(b => do_cross(points, a, b))) / 2
}

fn do_cross(points: [Point], a: Span, b: Span) -> Bool {
  geometry.do_cross(points[a.from], points[a.to], points[b.from], points[b.to])
}

pub fn Span.ends_at(self, place: Int) -> Bool { @from == place or @to == place }

pub fn Span.direction(self) -> Point { geometry.toward(@wanted.heading.radians()) }
