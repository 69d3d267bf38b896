// What the later stages of the layout ask of a map before they'll show it.
import ../geometry { Point, distance }
import ./frozen { Span }

// Whether every traveled road is drawn as she found it, and every town has room.
pub fn is_fit(points: [Point], spans: [Span], places: [Int]) -> Bool {
  keeps_her_evidence(points, spans)
    and not places.any(place => is_crowded(points, spans, places, place))
}

pub fn keeps_her_evidence(points: [Point], spans: [Span]) -> Bool {
  spans.all(span => span.source != :traveled or is_as_wanted(points, span))
}

// Headings are rough, so a road may be 45 degrees out. This allows 44, which leaves room to round.
pub fn is_as_wanted(points: [Point], span: Span) -> Bool {
  length(points, span).is_near(F64(span.wanted.days), 0.09) and agreement(points, span) > 0.72
}

// A long road needs more room, since it's inked with a bow of up to a 25th of its length.
pub fn is_crowded(points: [Point], spans: [Span], places: [Int], place: Int) -> Bool {
  places.any(other => other != place and distance(points[place], points[other]) < 2.5)
    or spans.any(span => {
      not span.ends_at(place)
        and frozen.offset(points, place, span).length() < 1.2 + length(points, span) / 25.0
    })
}

pub fn length(points: [Point], span: Span) -> F64 { distance(points[span.from], points[span.to]) }

// This is 1 if a road is drawn on its heading, and 0 if it's a right angle out.
pub fn agreement(points: [Point], span: Span) -> F64 {
  (points[span.to] - points[span.from]).normalize_or_zero().dot(span.direction())
}
