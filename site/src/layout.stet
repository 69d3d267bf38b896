// Where the scribe puts each town. He has only the chart to go by, and he works in days.
//
// The tales contradict each other, so the rumored roads are springs, which settle on a compromise.
// The traveled roads are rods, which take their exact lengths and stay near their headings,
// whatever the springs want.
import math { pi }
import random
import ./chart { Chart, Leg, Road }
import ./fork
import ./geometry { Point, distance, point, pull }

// The scribe leaves this many days round each town, and somewhat fewer beside a road, for
// lettering.
const elbow_room = 3.6

// How many more maps the scribe draws, at most, to be rid of a flaw.
const most_drafts = 24

// Where a road's days come from.
pub type Source = traveled | guessed | rumored

// A road as the layout sees it. It runs between places, and `wanted` is the leg that the scribe is
// trying to draw it with.
pub data Span { from: Int, to: Int, wanted: Leg, source: Source }

// Returns a spot for every name. The names of a merged town share one, so all their roads meet.
pub fn spots(chart: Chart) -> List<Point> {
  claim result.size == chart.places.size
  claim every a in 0..result.size {
    every b in 0..result.size {
      if chart.is_one_place(a, b) { identical(result[a], result[b]) }
    }
  }

  (spans, places) = between_places(chart)
  points = lay_out(chart.places.size, spans, places)
  chart.places.map(place => points[place])
}

// What was said of a road has no say in where any town goes, once she has traveled it.
pub proof fn ignores_outranked_rumors(a: Chart, b: Chart) {
  require a.places == b.places and a.roads.size == b.roads.size
  require every i, road in a.roads {
    b.roads[i] == if road.is_traveled() { Road { ..road, rumor: b.roads[i].rumor } } else { road }
  }

  claim if spots(a) returns these {
    if spots(b) returns those { identical(these, those) }
  }
}

fn lay_out(name_count: Size, spans: [Span], places: [Int]) -> List<Point> {
  arranged = arrange(name_count, spans, places)
  fit = reconcile(arranged, spans, places) else make_room(arranged, spans, places)
  mended(fit, spans, places)
}

// Whether no roads cross, and the map is small enough in days to be drawn at a good size. This
// decides which world a number means, so a change to `arrange` can spoil players' saves. The later
// steps of `spots` are free to change.
pub fn is_legible(chart: Chart) -> Bool {
  (spans, places) = between_places(chart)
  points = arrange(chart.places.size, spans, places)
  (low, high) = geometry.bounds(places.map(place => points[place]))
  high.x - low.x < 38.0 and high.y - low.y < 23.0 and crossings(points, spans) == 0
}

fn crossings(points: [Point], spans: [Span]) -> Int {
  spans.sum(a => spans.count(b => do_cross(points, a, b))) / 2
}

fn do_cross(points: [Point], a: Span, b: Span) -> Bool {
  geometry.do_cross(points[a.from], points[a.to], points[b.from], points[b.to])
}

// The roads as they run between places, and the places. A rumor that's outranked is dropped here.
fn between_places(chart: Chart) -> (List<Span>, List<Int>) {
  spans = chart.roads.map(road => Span {
    from: chart.places[road.from],
    to: chart.places[road.to],
    wanted: road.believed(),
    source: if road.is_traveled() {
      :traveled
    } else if road.is_guessed {
      :guessed
    } else {
      :rumored
    },
  })

  (spans, Set.of(chart.places).keys())
}

fn arrange(name_count: Size, spans: [Span], places: [Int]) -> List<Point> {
  var points = List.filled(name_count, point(0.0, 0.0))

  for _ in 0..150 { sketch(edit points, spans, places, 10.0) }

  // Headings are rough, and don't quite agree even with true days. They hold the first map open,
  // but the more roads she has measured, the more the scribe lets the days have the last word.
  measured = F64(spans.count(span => span.source == :traveled)) / F64(spans.size)
  for round in 0..200 {
    untangle(edit points, spans)
    spread_out(edit points, spans, places)
    relax(edit points, spans, max(1.0 - measured * F64(round) / 70.0, 0.03))
    hold_traveled(edit points, spans)
  }

  for _ in 0..400 { hold_traveled(edit points, spans) }
  points
}

// Springs stop short of the truth even when nothing false is left. So the scribe tries every road
// as a rod, and keeps that map if the tales turn out to agree.
fn reconcile(arranged: [Point], spans: [Span], places: [Int]) -> List<Point>? {
  var points: List<Point> = copy arranged
  for round in 0..300 {
    for span in spans {
      if round < 100 {
        geometry.swing(edit points, span.from, span.to, span.wanted.heading, 0.08)
      }

      pull(edit points, span.from, span.to, F64(span.wanted.days), 1.0)
    }
  }

  for _ in 0..400 { hold_traveled(edit points, spans) }
  do_agree = spans.all(span => has_its_days(points, span) and has_its_heading(points, span))
  if do_agree and is_fit(points, spans, places) and crossings(points, spans) == 0 {
    points
  } else {
    none
  }
}

// The springs can swing a traveled road far from its heading. Then the scribe holds it nearer, and
// lets the rumors settle again round it. They can also pin a town on another town, or on another's
// road, which would show a merger or a connection that isn't there.
fn make_room(arranged: [Point], spans: [Span], places: [Int]) -> List<Point> {
  most_crossings = crossings(arranged, spans)
  if not keeps_her_evidence(arranged, spans) {
    start = steered(copy arranged, spans, places)
    if eased(start, spans, places, most_crossings) is some(points) { return points }
  }

  if eased(arranged, spans, places, most_crossings) is some(points) { return points }

  // The rods themselves may have been folded over. The real country has room, so he sketches them
  // again with no regard for the tales, and nudges only the towns that no rod holds. Of each batch
  // of tries, he keeps the one with the fewest crossings.
  var afresh: List<Point> = copy arranged
  for _ in 0..300 { sketch(edit afresh, spans, places, 1000.0) }
  loose =
    places.filter(place => not spans.any(span => span.source == :traveled and ends_at(span, place)))
  for batch in 0..10 {
    tries = List.filled_by(24, i => loosened(nudged(afresh, loose, batch * 24 + i), spans, places))
    fit = tries.filter(points => is_fit(points, spans, places))
    if fit.min_by(points => crossings(points, spans)) is some(best) { return best }
  }

  // No game is known to get here. A crowded map would be better than one that belies her journeys.
  for _ in 0..400 { hold_traveled(edit afresh, spans) }
  afresh
}

// Lets go of the springs if need be, and pushes things apart. A town may be wedged, so the scribe
// tries again with harder and harder nudges, until the map is fit to show.
fn eased(start: [Point], spans: [Span], places: [Int], most_crossings: Int) -> List<Point>? {
  if is_fit(start, spans, places) and crossings(start, spans) <= most_crossings {
    return copy start
  }

  crowded = places.filter(place => is_crowded(start, spans, places, place))
  for attempt in 0..24 {
    points = loosened(nudged(start, crowded, attempt), spans, places)
    if is_fit(points, spans, places) and crossings(points, spans) <= most_crossings {
      return points
    }
  }

  none
}

// Springs can jam where a better map exists. So while the map has a flaw, the scribe draws other
// drafts, and keeps any that's fit to show and has fewer. He first works on the map that he has,
// and then starts afresh, with less and less faith in the rumors, since it's tall tales that crowd
// him.
fn mended(take best: List<Point>, spans: [Span], places: [Int]) -> List<Point> {
  for attempt in 0..most_drafts {
    if flaws(best, spans) == Flaws {} { break }
    start = if attempt == 0 { copy best } else { sketched_afresh(best, spans, places, attempt) }
    draft = settled(start, spans, places, 1.0 - F64(attempt) / F64(most_drafts))
    if is_fit(draft, spans, places) and flaws(draft, spans) < flaws(best, spans) { best = draft }
  }

  best
}

// Maps are compared by the first count that differs, so no crossing is ever added to be rid of
// another kind.
type Flaws { crossings: Int = 0, stretched_guesses: Int = 0, belied_rumors: Int = 0 }
Flaws is Ordered

fn flaws(points: [Point], spans: [Span]) -> Flaws {
  Flaws {
    crossings: crossings(points, spans)
      + fork.all(spans).count(pair => pair.is_crossed(points, spans)),
    stretched_guesses: spans.count(span => is_stretched_guess(points, span)),
    belied_rumors: spans.count(span => is_belied(points, span)),
  }
}

// A guess may be drawn two days too long. This allows a little less, which leaves room to round.
fn is_stretched_guess(points: [Point], span: Span) -> Bool {
  span.source == :guessed and length(points, span) > F64(span.wanted.days) + 1.9
}

// Whether a road is drawn at over twice or under half its days, or runs away from its heading.
fn is_belied(points: [Point], span: Span) -> Bool {
  not (0.5 <= length(points, span) / F64(span.wanted.days) <= 2.0) or agreement(points, span) < 0.0
}

// A sketch by the headings alone, in which every rumor gets the days of some ordinary road.
fn sketched_afresh(start: [Point], spans: [Span], places: [Int], attempt: Int) -> List<Point> {
  var points: List<Point> = copy start, ordinary: List<Span> = copy spans, rng = random.new(attempt)
  for edit span in ordinary {
    days = rng.between(4, 10)
    if span.source != :traveled { span.wanted.days = days }
  }

  for _ in 0..100 { sketch(edit points, ordinary, places, 10.0) }
  points
}

// Lets a draft come to rest, with each rumor taken at `faith` times its days, though no road is
// under 4. The springs let go before the end, which leaves the towns their room.
fn settled(take points: List<Point>, spans: [Span], places: [Int], faith: F64) -> List<Point> {
  var discounted: List<Span> = copy spans
  for edit span in discounted {
    if span.source != :rumored { continue }
    span.wanted.days = (F64(span.wanted.days) * faith).round().to_int_clamped(4, 99)
  }

  forks = fork.all(spans)
  for round in 0..60 {
    untangle(edit points, spans)
    if round < 40 { relax(edit points, discounted, 1.0) }
    spread_out(edit points, spans, places)
    for pair in forks { pair.widen(edit points, spans) }
    rein_in(edit points, spans, faith)
    hold_traveled(edit points, spans)
  }

  for _ in 0..400 { hold_traveled(edit points, spans) }
  points
}

// Keeps each road well short of being a flaw, though a rumor may shrink further as faith runs out.
fn rein_in(edit points: [Point], spans: [Span], faith: F64) {
  for span in spans {
    days = F64(span.wanted.days)
    least = min(0.6, 0.8 * faith) * days
    most = if span.source == :guessed { days + 1.5 } else { 1.7 * days }
    pull(edit points, span.from, span.to, length(points, span).clamp(least, most), 1.0)
    if agreement(points, span) < 0.85 {
      geometry.swing(edit points, span.from, span.to, span.wanted.heading, 0.1)
    }
  }
}

fn is_fit(points: [Point], spans: [Span], places: [Int]) -> Bool {
  keeps_her_evidence(points, spans)
    and not places.any(place => is_crowded(points, spans, places, place))
}

fn keeps_her_evidence(points: [Point], spans: [Span]) -> Bool {
  spans.all(
    span => span.source != :traveled
      or (has_its_days(points, span) and has_its_heading(points, span))
  )
}

fn has_its_days(points: [Point], span: Span) -> Bool {
  length(points, span).is_near(F64(span.wanted.days), 0.09)
}

// Headings are rough, so a road may be 45 degrees out. This allows 44, which leaves room to round.
fn has_its_heading(points: [Point], span: Span) -> Bool { agreement(points, span) > 0.72 }

// This is 1 if a road is drawn on its heading, and 0 if it's a right angle out.
fn agreement(points: [Point], span: Span) -> F64 {
  (points[span.to] - points[span.from]).normalize_or_zero().dot(direction(span))
}

// A long road needs more room, since it's inked with a bow of up to a 25th of its length.
fn is_crowded(points: [Point], spans: [Span], places: [Int], place: Int) -> Bool {
  places.any(other => other != place and distance(points[place], points[other]) < 2.5)
    or spans.any(span => {
      not ends_at(span, place)
        and offset(points, place, span).length() < 1.2 + length(points, span) / 25.0
    })
}

fn nudged(start: [Point], places: [Int], attempt: Int) -> List<Point> {
  var points: List<Point> = copy start, rng = random.new(attempt)
  for place in places {
    points[place] += geometry.toward(rng.float() * 2.0 * pi) * (F64(attempt % 24) * 0.3)
  }

  points
}

fn steered(take points: List<Point>, spans: [Span], places: [Int]) -> List<Point> {
  for _ in 0..100 {
    untangle(edit points, spans)
    spread_out(edit points, spans, places)
    relax(edit points, spans, 1.0)
    turn_back(edit points, spans)
    hold_traveled(edit points, spans)
  }

  for _ in 0..400 { hold_traveled(edit points, spans) }
  points
}

fn loosened(take points: List<Point>, spans: [Span], places: [Int]) -> List<Point> {
  for _ in 0..60 {
    turn_back(edit points, spans)
    spread_out(edit points, spans, places)
    hold_traveled(edit points, spans)
  }

  for _ in 0..400 { hold_traveled(edit points, spans) }
  points
}

fn ends_at(span: Span, place: Int) -> Bool { span.from == place or span.to == place }

fn length(points: [Point], span: Span) -> F64 { distance(points[span.from], points[span.to]) }

fn direction(span: Span) -> Point { geometry.toward(span.wanted.heading.radians()) }

// Moves each place to the average of where its roads say that it is. That gives the lengths no
// special care, but it gets every town on the right side of its neighbors. A traveled road
// counts for `trust` rumored ones.
fn sketch(edit points: [Point], spans: [Span], places: [Int], trust: F64) {
  for place in places {
    var total = point(0.0, 0.0), weights = 0.0
    for span in spans {
      if not ends_at(span, place) { continue }
      step = direction(span) * F64(span.wanted.days)
      weight = if span.source == :traveled { trust } else { 1.0 }
      total += (if span.to == place { points[span.from] + step } else { points[span.to] - step })
        * weight
      weights += weight
    }

    if weights > 0.0 { points[place] = total / weights }
  }
}

// Eases each road toward its length, and more gently toward its heading.
fn relax(edit points: [Point], spans: [Span], faith_in_headings: F64) {
  for span in spans {
    pull(edit points, span.from, span.to, F64(span.wanted.days), 0.1)
    geometry.swing(edit points, span.from, span.to, span.wanted.heading, 0.08 * faith_in_headings)
  }
}

fn hold_traveled(edit points: [Point], spans: [Span]) {
  for span in spans {
    if span.source == :traveled {
      pull(edit points, span.from, span.to, F64(span.wanted.days), 1.0)
    }
  }
}

// Swings each traveled road that's over 32 degrees out back toward its heading.
fn turn_back(edit points: [Point], spans: [Span]) {
  for span in spans {
    if span.source == :traveled and agreement(points, span) < 0.85 {
      geometry.swing(edit points, span.from, span.to, span.wanted.heading, 0.3)
    }
  }
}

// No merchant told of a crossroads. Where two roads cross, the end that overshoots least goes back.
fn untangle(edit points: [Point], spans: [Span]) {
  for i, a in spans {
    for b in spans[..i] {
      if not do_cross(points, a, b) { continue }
      ends = [(a.from, b), (a.to, b), (b.from, a), (b.to, a)]
      (place, span) = ends.min_by(((end, other)) => offset(points, end, other).length())
        else panic("there are four ends")
      back = offset(points, place, span)
      shove(edit points, place, span, -(back + back.normalize_or_zero() * 0.5))
    }
  }
}

fn spread_out(edit points: [Point], spans: [Span], places: [Int]) {
  for i, place in places {
    for other in places[..i] {
      if distance(points[place], points[other]) < elbow_room {
        pull(edit points, place, other, elbow_room, 0.5)
      }
    }

    for span in spans {
      if not ends_at(span, place) { clear_road(edit points, place, span) }
    }
  }
}

// A town that sat on another's road would seem to be connected to it.
fn clear_road(edit points: [Point], place: Int, span: Span) {
  away = offset(points, place, span)
  shortfall = elbow_room * 0.6 - away.length()
  if shortfall > 0.0 {
    shove(edit points, place, span, away.normalize_or_zero() * shortfall * 0.3)
  }
}

// The step to a place from the nearest point of a road.
fn offset(points: [Point], place: Int, span: Span) -> Point {
  points[place] - geometry.nearest_on(points[span.from], points[span.to], points[place])
}

// Moves a place one way, and a road the other.
fn shove(edit points: [Point], place: Int, span: Span, shift: Point) {
  points[place] += shift
  points[span.from] -= shift / 2.0
  points[span.to] -= shift / 2.0
}
