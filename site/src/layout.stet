// Where the scribe puts each town. He has only the chart to go by, and he works in days.
//
// The tales contradict each other, so the rumored roads are springs, which settle on a compromise.
// The traveled roads are rods, which take their exact lengths and stay near their headings,
// whatever the springs want.
import math { pi }
import random
import ./chart { Chart, Road }
import ./fork
import ./geometry { Point, distance, point, pull }

// The scribe leaves this many days round each town, and somewhat fewer beside a road, for
// lettering.
const elbow_room = 3.6

// How many more maps the scribe draws, at most, to be rid of a flaw.
const most_drafts = 24

// Returns a spot for every name. The names of a merged town share one, so all their roads meet.
pub fn spots(chart: Chart) -> List<Point> {
  claim result.size == chart.places.size
  claim every a in 0..result.size {
    every b in 0..result.size {
      if chart.is_one_place(a, b) { identical(result[a], result[b]) }
    }
  }

  (roads, places) = between_places(chart)
  points = lay_out(chart.places.size, roads, places)
  chart.places.map(place => points[place])
}

// What was said of a road has no say in where any town goes, once she has traveled it.
pub proof fn ignores_outranked_rumors(a: Chart, b: Chart) {
  require a.places == b.places and a.roads.size == b.roads.size
  require every i, road in a.roads {
    b.roads[i] == if road.is_traveled() { Road { ..road, rumor: b.roads[i].rumor } } else { road }
  }

  claim if spots(a) returns these {
    if spots(b) returns those { identical(these, those) }
  }
}

fn lay_out(name_count: Size, roads: [Road], places: [Int]) -> List<Point> {
  arranged = arrange(name_count, roads, places)
  fit = reconcile(arranged, roads, places) else make_room(arranged, roads, places)
  mended(fit, roads, places)
}

// Whether no roads cross, and the map is small enough in days to be drawn at a good size. This
// decides which world a number means, so a change to `arrange` can spoil players' saves. The later
// steps of `spots` are free to change.
pub fn is_legible(chart: Chart) -> Bool {
  (roads, places) = between_places(chart)
  arranged = arrange(chart.places.size, roads, places)
  points = chart.places.map(place => arranged[place])
  (low, high) = geometry.bounds(points)
  high.x - low.x < 38.0 and high.y - low.y < 23.0 and crossings(points, chart.roads) == 0
}

fn crossings(points: [Point], roads: [Road]) -> Int {
  roads.sum(a => roads.count(b => do_cross(points, a, b))) / 2
}

fn do_cross(points: [Point], a: Road, b: Road) -> Bool {
  geometry.do_cross(points[a.from], points[a.to], points[b.from], points[b.to])
}

// The roads as they run between places, and the places. A rumor that's outranked is dropped here.
fn between_places(chart: Chart) -> (List<Road>, List<Int>) {
  roads = chart.roads.map(road => {
    Road {
      ..road,
      from: chart.places[road.from],
      to: chart.places[road.to],
      rumor: road.believed(),
    }
  })

  (roads, Set.of(chart.places).keys())
}

fn arrange(name_count: Size, roads: [Road], places: [Int]) -> List<Point> {
  var points = List.filled(name_count, point(0.0, 0.0))

  for _ in 0..150 { sketch(edit points, roads, places, 10.0) }

  // Headings are rough, and don't quite agree even with true days. They hold the first map open,
  // but the more roads she has measured, the more the scribe lets the days have the last word.
  measured = F64(roads.count(road => road.is_traveled())) / F64(roads.size)
  for round in 0..200 {
    untangle(edit points, roads)
    spread_out(edit points, roads, places)
    relax(edit points, roads, max(1.0 - measured * F64(round) / 70.0, 0.03))
    hold_traveled(edit points, roads)
  }

  for _ in 0..400 { hold_traveled(edit points, roads) }
  points
}

// Springs stop short of the truth even when nothing false is left. So the scribe tries every road
// as a rod, and keeps that map if the tales turn out to agree.
fn reconcile(arranged: [Point], roads: [Road], places: [Int]) -> List<Point>? {
  var points: List<Point> = copy arranged
  for round in 0..300 {
    for road in roads {
      leg = road.believed()
      if round < 100 {
        geometry.swing(edit points, road.from, road.to, leg.heading, 0.08)
      }

      pull(edit points, road.from, road.to, F64(leg.days), 1.0)
    }
  }

  for _ in 0..400 { hold_traveled(edit points, roads) }
  do_agree = roads.all(road => has_its_days(points, road) and has_its_heading(points, road))
  if do_agree and is_fit(points, roads, places) and crossings(points, roads) == 0 {
    points
  } else {
    none
  }
}

// The springs can swing a traveled road far from its heading. Then the scribe holds it nearer, and
// lets the rumors settle again round it. They can also pin a town on another town, or on another's
// road, which would show a merger or a connection that isn't there.
fn make_room(arranged: [Point], roads: [Road], places: [Int]) -> List<Point> {
  most_crossings = crossings(arranged, roads)
  if not keeps_her_evidence(arranged, roads) {
    start = steered(copy arranged, roads, places)
    if eased(start, roads, places, most_crossings) is some(points) { return points }
  }

  if eased(arranged, roads, places, most_crossings) is some(points) { return points }

  // The rods themselves may have been folded over. The real country has room, so he sketches them
  // again with no regard for the tales, and nudges only the towns that no rod holds. Of each batch
  // of tries, he keeps the one with the fewest crossings.
  var afresh: List<Point> = copy arranged
  for _ in 0..300 { sketch(edit afresh, roads, places, 1000.0) }
  loose = places.filter(place => not roads.any(road => road.is_traveled() and ends_at(road, place)))
  for batch in 0..10 {
    tries = List.filled_by(24, i => loosened(nudged(afresh, loose, batch * 24 + i), roads, places))
    fit = tries.filter(points => is_fit(points, roads, places))
    if fit.min_by(points => crossings(points, roads)) is some(best) { return best }
  }

  // No game is known to get here. A crowded map would be better than one that belies her journeys.
  for _ in 0..400 { hold_traveled(edit afresh, roads) }
  afresh
}

// Lets go of the springs if need be, and pushes things apart. A town may be wedged, so the scribe
// tries again with harder and harder nudges, until the map is fit to show.
fn eased(start: [Point], roads: [Road], places: [Int], most_crossings: Int) -> List<Point>? {
  if is_fit(start, roads, places) and crossings(start, roads) <= most_crossings {
    return copy start
  }

  crowded = places.filter(place => is_crowded(start, roads, places, place))
  for attempt in 0..24 {
    points = loosened(nudged(start, crowded, attempt), roads, places)
    if is_fit(points, roads, places) and crossings(points, roads) <= most_crossings {
      return points
    }
  }

  none
}

// Springs can jam where a better map exists. So while the map has a flaw, the scribe draws other
// drafts, and keeps any that's fit to show and has fewer. He first works on the map that he has,
// and then starts afresh, with less and less faith in the rumors, since it's tall tales that crowd
// him.
fn mended(take best: List<Point>, roads: [Road], places: [Int]) -> List<Point> {
  for attempt in 0..most_drafts {
    if flaws(best, roads) == Flaws {} { break }
    start = if attempt == 0 { copy best } else { sketched_afresh(best, roads, places, attempt) }
    draft = settled(start, roads, places, 1.0 - F64(attempt) / F64(most_drafts))
    if is_fit(draft, roads, places) and flaws(draft, roads) < flaws(best, roads) { best = draft }
  }

  best
}

// Maps are compared by the first count that differs, so no crossing is ever added to be rid of
// another kind.
type Flaws { crossings: Int = 0, stretched_guesses: Int = 0, belied_rumors: Int = 0 }
Flaws is Ordered

fn flaws(points: [Point], roads: [Road]) -> Flaws {
  Flaws {
    crossings: crossings(points, roads)
      + fork.all(roads).count(pair => pair.is_crossed(points, roads)),
    stretched_guesses: roads.count(road => is_stretched_guess(points, road)),
    belied_rumors: roads.count(road => is_belied(points, road)),
  }
}

// A guess may be drawn two days too long. This allows a little less, which leaves room to round.
fn is_stretched_guess(points: [Point], road: Road) -> Bool {
  road.is_guessed and length(points, road) > F64(road.believed().days) + 1.9
}

// Whether a road is drawn at over twice or under half its days, or runs away from its heading.
fn is_belied(points: [Point], road: Road) -> Bool {
  not (0.5 <= length(points, road) / F64(road.believed().days) <= 2.0)
    or agreement(points, road) < 0.0
}

// A sketch by the headings alone, in which every rumor gets the days of some ordinary road.
fn sketched_afresh(start: [Point], roads: [Road], places: [Int], attempt: Int) -> List<Point> {
  var points: List<Point> = copy start, ordinary: List<Road> = copy roads, rng = random.new(attempt)
  for edit road in ordinary { road.rumor.days = rng.between(4, 10) }
  for _ in 0..100 { sketch(edit points, ordinary, places, 10.0) }
  points
}

// Lets a draft come to rest, with each rumor taken at `faith` times its days, though no road is
// under 4. The springs let go before the end, which leaves the towns their room.
fn settled(take points: List<Point>, roads: [Road], places: [Int], faith: F64) -> List<Point> {
  var discounted: List<Road> = copy roads
  for edit road in discounted {
    if road.is_guessed { continue }
    road.rumor.days = (F64(road.rumor.days) * faith).round().to_int_clamped(4, 99)
  }

  forks = fork.all(roads)
  for round in 0..60 {
    untangle(edit points, roads)
    if round < 40 { relax(edit points, discounted, 1.0) }
    spread_out(edit points, roads, places)
    for pair in forks { pair.widen(edit points, roads) }
    rein_in(edit points, roads, faith)
    hold_traveled(edit points, roads)
  }

  for _ in 0..400 { hold_traveled(edit points, roads) }
  points
}

// Keeps each road well short of being a flaw, though a rumor may shrink further as faith runs out.
fn rein_in(edit points: [Point], roads: [Road], faith: F64) {
  for road in roads {
    leg = road.believed()
    days = F64(leg.days)
    least = min(0.6, 0.8 * faith) * days
    most = if road.is_guessed { days + 1.5 } else { 1.7 * days }
    pull(edit points, road.from, road.to, length(points, road).clamp(least, most), 1.0)
    if agreement(points, road) < 0.85 {
      geometry.swing(edit points, road.from, road.to, leg.heading, 0.1)
    }
  }
}

fn is_fit(points: [Point], roads: [Road], places: [Int]) -> Bool {
  keeps_her_evidence(points, roads)
    and not places.any(place => is_crowded(points, roads, places, place))
}

fn keeps_her_evidence(points: [Point], roads: [Road]) -> Bool {
  roads.all(
    road => not road.is_traveled() or (has_its_days(points, road) and has_its_heading(points, road))
  )
}

fn has_its_days(points: [Point], road: Road) -> Bool {
  length(points, road).is_near(F64(road.believed().days), 0.09)
}

// Headings are rough, so a road may be 45 degrees out. This allows 44, which leaves room to round.
fn has_its_heading(points: [Point], road: Road) -> Bool { agreement(points, road) > 0.72 }

// This is 1 if a road is drawn on its heading, and 0 if it's a right angle out.
fn agreement(points: [Point], road: Road) -> F64 {
  (points[road.to] - points[road.from]).normalize_or_zero().dot(direction(road))
}

// A long road needs more room, since it's inked with a bow of up to a 25th of its length.
fn is_crowded(points: [Point], roads: [Road], places: [Int], place: Int) -> Bool {
  places.any(other => other != place and distance(points[place], points[other]) < 2.5)
    or roads.any(road => {
      not ends_at(road, place)
        and offset(points, place, road).length() < 1.2 + length(points, road) / 25.0
    })
}

fn nudged(start: [Point], places: [Int], attempt: Int) -> List<Point> {
  var points: List<Point> = copy start, rng = random.new(attempt)
  for place in places {
    points[place] += geometry.toward(rng.float() * 2.0 * pi) * (F64(attempt % 24) * 0.3)
  }

  points
}

fn steered(take points: List<Point>, roads: [Road], places: [Int]) -> List<Point> {
  for _ in 0..100 {
    untangle(edit points, roads)
    spread_out(edit points, roads, places)
    relax(edit points, roads, 1.0)
    turn_back(edit points, roads)
    hold_traveled(edit points, roads)
  }

  for _ in 0..400 { hold_traveled(edit points, roads) }
  points
}

fn loosened(take points: List<Point>, roads: [Road], places: [Int]) -> List<Point> {
  for _ in 0..60 {
    turn_back(edit points, roads)
    spread_out(edit points, roads, places)
    hold_traveled(edit points, roads)
  }

  for _ in 0..400 { hold_traveled(edit points, roads) }
  points
}

fn ends_at(road: Road, place: Int) -> Bool { road.from == place or road.to == place }

fn length(points: [Point], road: Road) -> F64 { distance(points[road.from], points[road.to]) }

fn direction(road: Road) -> Point { geometry.toward(road.believed().heading.radians()) }

// Moves each place to the average of where its roads say that it is. That gives the lengths no
// special care, but it gets every town on the right side of its neighbors. A traveled road
// counts for `trust` rumored ones.
fn sketch(edit points: [Point], roads: [Road], places: [Int], trust: F64) {
  for place in places {
    var total = point(0.0, 0.0), weights = 0.0
    for road in roads {
      if not ends_at(road, place) { continue }
      span = direction(road) * F64(road.believed().days)
      weight = if road.is_traveled() { trust } else { 1.0 }
      total += (if road.to == place { points[road.from] + span } else { points[road.to] - span })
        * weight
      weights += weight
    }

    if weights > 0.0 { points[place] = total / weights }
  }
}

// Eases each road toward its length, and more gently toward its heading.
fn relax(edit points: [Point], roads: [Road], faith_in_headings: F64) {
  for road in roads {
    pull(edit points, road.from, road.to, F64(road.believed().days), 0.1)
    geometry.swing(
      edit points,
      road.from,
      road.to,
      road.believed().heading,
      0.08 * faith_in_headings,
    )
  }
}

fn hold_traveled(edit points: [Point], roads: [Road]) {
  for road in roads {
    if road.traveled is some(leg) { pull(edit points, road.from, road.to, F64(leg.days), 1.0) }
  }
}

// Swings each traveled road that's over 32 degrees out back toward its heading.
fn turn_back(edit points: [Point], roads: [Road]) {
  for road in roads {
    if road.traveled is some(leg) and agreement(points, road) < 0.85 {
      geometry.swing(edit points, road.from, road.to, leg.heading, 0.3)
    }
  }
}

// No merchant told of a crossroads. Where two roads cross, the end that overshoots least goes back.
fn untangle(edit points: [Point], roads: [Road]) {
  for i, a in roads {
    for b in roads[..i] {
      if not do_cross(points, a, b) { continue }
      ends = [(a.from, b), (a.to, b), (b.from, a), (b.to, a)]
      (place, road) = ends.min_by(((end, other)) => offset(points, end, other).length())
        else panic("there are four ends")
      back = offset(points, place, road)
      shove(edit points, place, road, -(back + back.normalize_or_zero() * 0.5))
    }
  }
}

fn spread_out(edit points: [Point], roads: [Road], places: [Int]) {
  for i, place in places {
    for other in places[..i] {
      if distance(points[place], points[other]) < elbow_room {
        pull(edit points, place, other, elbow_room, 0.5)
      }
    }

    for road in roads {
      if not ends_at(road, place) { clear_road(edit points, place, road) }
    }
  }
}

// A town that sat on another's road would seem to be connected to it.
fn clear_road(edit points: [Point], place: Int, road: Road) {
  away = offset(points, place, road)
  shortfall = elbow_room * 0.6 - away.length()
  if shortfall > 0.0 {
    shove(edit points, place, road, away.normalize_or_zero() * shortfall * 0.3)
  }
}

// The step to a place from the nearest point of a road.
fn offset(points: [Point], place: Int, road: Road) -> Point {
  points[place] - geometry.nearest_on(points[road.from], points[road.to], points[place])
}

// Moves a place one way, and a road the other.
fn shove(edit points: [Point], place: Int, road: Road, shift: Point) {
  points[place] += shift
  points[road.from] -= shift / 2.0
  points[road.to] -= shift / 2.0
}
