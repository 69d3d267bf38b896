// The third stage of the layout, which makes a map fit to show while its tales still disagree.
//
// The springs can swing a traveled road far from its heading. They can also pin a town on another
// town, or on another's road, which would show a merger or a connection that isn't there.
import math { pi }
import random
import ../geometry { Point }
import ./fitness { agreement, is_crowded, is_fit, keeps_her_evidence }
import ./frozen { Span, straight_crossings }

// How many nudges there are, from none at all to the hardest.
const nudge_count = 24

pub fn make_room(arranged: [Point], spans: [Span], places: [Int]) -> List<Point> {
  repaired(arranged, spans, places) else rebuilt_round_rods(arranged, spans, places)
}

// Works on the map that the springs left. Returns none if it can't be made fit without more
// crossings.
fn repaired(arranged: [Point], spans: [Span], places: [Int]) -> List<Point>? {
  most_crossings = straight_crossings(arranged, spans)
  if not keeps_her_evidence(arranged, spans) {
    start = turned_to_her_headings(copy arranged, spans, places)
    if uncrowded(start, spans, places, most_crossings) is some(points) { return points }
  }

  uncrowded(arranged, spans, places, most_crossings)
}

// A town may be wedged, so the scribe tries harder and harder nudges, until the map is fit to show.
fn uncrowded(start: [Point], spans: [Span], places: [Int], most_crossings: Int) -> List<Point>? {
  if is_fit(start, spans, places) and straight_crossings(start, spans) <= most_crossings {
    return copy start
  }

  crowded = places.filter(place => is_crowded(start, spans, places, place))
  for attempt in 0..nudge_count {
    points = pushed_apart(nudged(start, crowded, attempt), spans, places)
    if is_fit(points, spans, places) and straight_crossings(points, spans) <= most_crossings {
      return points
    }
  }

  none
}

// The rods themselves may have been folded over. The real country has room, so the scribe lays them
// out again with no regard for the tales, and nudges only the towns that no rod holds. Of each
// batch of tries, he keeps the one with the fewest crossings.
fn rebuilt_round_rods(arranged: [Point], spans: [Span], places: [Int]) -> List<Point> {
  var afresh: List<Point> = copy arranged
  for _ in 0..300 { frozen.follow_headings(edit afresh, spans, places, 1000.0) }
  loose =
    places.filter(place => not spans.any(span => span.source == :traveled and span.ends_at(place)))
  for batch in 0..10 {
    tries = List.filled_by(nudge_count, i => {
      pushed_apart(nudged(afresh, loose, batch * nudge_count + i), spans, places)
    })

    fit = tries.filter(points => is_fit(points, spans, places))
    if fit.min_by(points => straight_crossings(points, spans)) is some(best) { return best }
  }

  // No game is known to get here. A crowded map would be better than one that belies her journeys.
  frozen.make_traveled_exact(edit afresh, spans)
  afresh
}

fn nudged(start: [Point], places: [Int], attempt: Int) -> List<Point> {
  var points: List<Point> = copy start, rng = random.new(attempt)
  for place in places {
    points[place] += geometry.toward(rng.float() * 2.0 * pi) * (F64(attempt % nudge_count) * 0.3)
  }

  points
}

// Holds the traveled roads nearer to their headings, while the springs settle again round them.
fn turned_to_her_headings(take start: List<Point>, spans: [Span], places: [Int]) -> List<Point> {
  frozen.settle(start, spans, 100, (edit points, _) => {
    frozen.untangle(edit points, spans)
    frozen.spread_out(edit points, spans, places)
    frozen.relax(edit points, spans, 1.0)
    turn_back(edit points, spans)
  })
}

// Lets go of the springs, so that the towns can take their room.
fn pushed_apart(take start: List<Point>, spans: [Span], places: [Int]) -> List<Point> {
  frozen.settle(start, spans, 60, (edit points, _) => {
    turn_back(edit points, spans)
    frozen.spread_out(edit points, spans, places)
  })
}

// Swings each traveled road that's over 32 degrees out back toward its heading.
fn turn_back(edit points: [Point], spans: [Span]) {
  for span in spans {
    if span.source == :traveled and agreement(points, span) < 0.85 {
      geometry.swing(edit points, span.from, span.to, span.wanted.heading, 0.3)
    }
  }
}
