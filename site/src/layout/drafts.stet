// The last stage of the layout. Springs can jam where a better map exists, so while a map has a
// flaw, the scribe draws other drafts.
import random
import ../geometry { Point }
import ./fitness { agreement, is_fit, length }
import ./fork
import ./frozen { Span, straight_crossings }

// How many more maps the scribe draws, at most, to be rid of a flaw.
const most_drafts = 24

// Keeps any draft that's fit to show and has fewer flaws. He first works on the map that he has,
// and then starts afresh, with less and less faith in the rumors, since it's tall tales that crowd
// him.
pub fn redraft(take best: List<Point>, spans: [Span], places: [Int]) -> List<Point> {
  for attempt in 0..most_drafts {
    if flaws(best, spans) == Flaws {} { break }
    start = if attempt == 0 { copy best } else { fresh_start(best, spans, places, attempt) }
    draft = drafted_with_faith(start, spans, places, 1.0 - F64(attempt) / F64(most_drafts))
    if is_fit(draft, spans, places) and flaws(draft, spans) < flaws(best, spans) { best = draft }
  }

  best
}

// Maps are compared by the first count that differs, so no crossing is ever added to be rid of
// another kind.
type Flaws { inked_crossings: Int = 0, stretched_guesses: Int = 0, belied_roads: Int = 0 }
Flaws is Ordered

fn flaws(points: [Point], spans: [Span]) -> Flaws {
  crossed_bows = fork.all(spans).count(pair => pair.is_crossed(points, spans))
  Flaws {
    inked_crossings: straight_crossings(points, spans) + crossed_bows,
    stretched_guesses: spans.count(span => is_stretched_guess(points, span)),
    belied_roads: spans.count(span => is_belied(points, span)),
  }
}

// A guess may be drawn two days too long. This allows a little less, which leaves room to round.
fn is_stretched_guess(points: [Point], span: Span) -> Bool {
  span.source == :guessed and length(points, span) > F64(span.wanted.days) + 1.9
}

// Whether a road is drawn at over twice or under half its days, or runs away from its heading.
fn is_belied(points: [Point], span: Span) -> Bool {
  not (0.5 <= length(points, span) / F64(span.wanted.days) <= 2.0) or agreement(points, span) < 0.0
}

// Goes by the headings alone, and gives each untraveled road the days of some ordinary one.
fn fresh_start(start: [Point], spans: [Span], places: [Int], attempt: Int) -> List<Point> {
  var points: List<Point> = copy start, ordinary: List<Span> = copy spans, rng = random.new(attempt)
  for edit span in ordinary {
    days = rng.between(4, 10)
    if span.source != :traveled { span.wanted.days = days }
  }

  for _ in 0..100 { frozen.follow_headings(edit points, ordinary, places, 10.0) }
  points
}

// Lets a draft come to rest, with each rumor taken at `faith` times its days, though no road is
// under 4. The springs let go before the end, which leaves the towns their room.
fn drafted_with_faith(
  take start: List<Point>,
  spans: [Span],
  places: [Int],
  faith: F64,
) -> List<Point> {
  var discounted: List<Span> = copy spans
  for edit span in discounted {
    if span.source != :rumored { continue }
    span.wanted.days = (F64(span.wanted.days) * faith).round().to_int_clamped(4, 99)
  }

  forks = fork.all(spans)
  frozen.settle(start, spans, 60, (edit points, round) => {
    frozen.untangle(edit points, spans)
    if round < 40 { frozen.relax(edit points, discounted, 1.0) }
    frozen.spread_out(edit points, spans, places)
    for pair in forks { pair.widen(edit points, spans) }
    rein_in(edit points, spans, faith)
  })
}

// Keeps each road well short of being a flaw, though a rumor may shrink further as faith runs out.
fn rein_in(edit points: [Point], spans: [Span], faith: F64) {
  for span in spans {
    days = F64(span.wanted.days)
    least = min(0.6, 0.8 * faith) * days
    most = if span.source == :guessed { days + 1.5 } else { 1.7 * days }
    geometry.pull(edit points, span.from, span.to, length(points, span).clamp(least, most), 1.0)
    if agreement(points, span) < 0.85 {
      geometry.swing(edit points, span.from, span.to, span.wanted.heading, 0.1)
    }
  }
}
