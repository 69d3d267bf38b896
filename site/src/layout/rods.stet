// The second stage of the layout, which makes a map exact once its tales agree.
import ../geometry { Point }
import ./fitness { is_as_wanted, is_fit }
import ./frozen { Span, straight_crossings }

// Springs stop short of the truth even when nothing false is left. So the scribe tries every road
// as a rod. Returns none if the tales don't all fit on one map.
pub fn reconcile(arranged: [Point], spans: [Span], places: [Int]) -> List<Point>? {
  var points: List<Point> = copy arranged
  for round in 0..300 {
    for span in spans {
      if round < 100 {
        geometry.swing(edit points, span.from, span.to, span.wanted.heading, 0.08)
      }

      geometry.pull(edit points, span.from, span.to, F64(span.wanted.days), 1.0)
    }
  }

  frozen.make_traveled_exact(edit points, spans)
  do_agree = spans.all(span => is_as_wanted(points, span))
  if do_agree and is_fit(points, spans, places) and straight_crossings(points, spans) == 0 {
    points
  } else {
    none
  }
}
