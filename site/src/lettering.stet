// Finds a spot for each town's name and each road's days where they can be read. A name goes below
// its town and a number in the middle of its road, unless something else is inked there.
import ./chart { Chart }
import ./geometry { Point, distance, point }
import ./ink { Curve }
import ./world { World }

// The sizes of the lettering, which is enlarged where the map is small. A baseline is measured down
// from the town.
pub table Hand | name_size: F64 | name_baseline: F64 | alias_size: F64 | alias_baseline: F64
    | days_scale: F64 {
  fine  | 16.5 | 19.0 | 12.0 | 31.0 | 1.0
  large | 23.0 | 24.0 | 17.0 | 41.0 | 1.4
}

pub const disc_radius = 9.5

// How far each name is moved from below its town, and each road's days from its middle.
pub data Shifts { names: List<Point>, days: List<Point> }

type Patch { low: Point, high: Point }

// The room that a town's picture and her resting pin take, about the town's spot. These go by
// town_art.stet, and by `Token` in parchment.stet and its style in parchment.css.
const roofs = Patch { low: point(-16.0, -26.5), high: point(16.0, 4.5) }
const pin = Patch { low: point(-10.0, -53.0), high: point(10.0, -25.0) }

// Somewhere that a name or a number could go. Its cost leaves out the other names and numbers.
type Spot { shift: Point, patch: Patch, cost: F64 }

// `size` is the picture's, and `here` is the name that has her pin, if it's shown.
pub fn shifts(
  land: World,
  chart: Chart,
  towns: [Point],
  size: Point,
  hand: Hand,
  here: Int?,
) -> Shifts {
  places = Set.of(chart.places).keys()
  sites = places.map(place => towns[place])
  curves = List.filled_by(chart.roads.size, road => {
    ink.road_curve(road, towns[chart.roads[road].from], towns[chart.roads[road].to])
  })

  var choices = List<List<Spot>>()
  for i, place in places {
    choices.push(
      name_spots(name_patch(land, chart, place, hand), sites[i], sites[..i] + sites[i + 1..])
    )
  }

  for road, curve in curves {
    choices.push(days_spots(curve, curves[..road] + curves[road + 1..], sites, hand))
  }

  picture = Patch { low: point(0.0, 0.0), high: size }
  for edit spots in choices {
    for edit spot in spots {
      cut_off = spot.patch.area() - spot.patch.overlap(picture)
      spot.cost += harm(cut_off)
      if here is some(name) {
        spot.cost += harm(spot.patch.overlap(pin.moved(towns[name])))
      }
    }

    spots.sort_by(spot => spot.cost)
  }

  found = choose(choices).map(spot => spot.shift)
  Shifts {
    names: chart.places.map(place => found[places.find(place) else panic("each place is listed")]),
    days: copy found[places.size..],
  }
}

// To cover anything is far worse than to move, and worse again the more that's covered.
fn harm(area: F64) -> F64 {
  if area > 0.01 { 500.0 + 20.0 * area } else { 0.0 }
}

// The room that a place's name takes below its town, with any other name below that.
fn name_patch(land: World, chart: Chart, place: Int, hand: Hand) -> Patch {
  var width = width_of(land.names[place].text) * hand.name_size
  var bottom = hand.name_baseline + 0.3 * hand.name_size
  for name, known_as in chart.places {
    if known_as != place or name == place { continue }
    width = max(width, width_of("or {land.names[name].text}") * hand.alias_size)
    bottom = hand.alias_baseline + 0.3 * hand.alias_size
  }

  top = hand.name_baseline - 0.95 * hand.name_size
  Patch { low: point(-width / 2.0, top), high: point(width / 2.0, bottom) }
}

// In units of the font's size. The font depends on the device, so this allows for a wide one.
fn width_of(text: Str) -> F64 {
  text.bytes.sum(letter => match letter {
    'f' | 'i' | 'j' | 'l' | 't' | 'I' | ' ' => 0.33
    'c' | 'e' | 'r' | 's' | 'z' => 0.46
    'm' | 'w' | 'M' | 'W' => 0.88
    'A'..='Z' => 0.72
    else => 0.55
  })
}

// A name always touches its own town: below it, above it or on either side.
fn name_spots(usual: Patch, town: Point, others: [Point]) -> List<Spot> {
  above = roofs.low.y - usual.high.y
  aside = roofs.high.x + 1.0 + usual.high.x
  level = -6.0 - usual.middle().y
  var moves = List<Point>()
  for share in [0.0, -0.25, 0.25, -0.5, 0.5, -0.75, 0.75] {
    (across, down) = (share * usual.high.x, level + share * 18.0)
    moves.extend([
      point(across, 0.0),
      point(across, above),
      point(aside, down),
      point(-aside, down),
    ])
  }

  moves.map(shift => {
    patch = usual.moved(town + shift)
    Spot { shift, patch, cost: shift.length() + others.sum(other => ambiguity(patch, town, other)) }
  })
}

// How much a name looks as if it were another town's. Its own should be much the nearer. To be
// nearer the other, or almost to touch it, is worse than being partly covered.
fn ambiguity(name: Patch, town: Point, other: Point) -> F64 {
  to_own = distance(name.middle(), roofs.moved(town).middle())
  to_other = distance(name.middle(), roofs.moved(other).middle())
  10.0 * max(1.5 * to_own - to_other, 0.0)
    + (if to_own > 0.95 * to_other { 5000.0 } else { 0.0 })
    + 2.0 * harm(name.overlap(roofs.moved(other).widened(6.0)))
}

// A short road may have no room anywhere along it, so the spots beside it are tried too.
fn days_spots(curve: Curve, others: [Curve], towns: [Point], hand: Hand) -> List<Spot> {
  radius = disc_radius * hand.days_scale
  disc = Patch { low: point(0.0, 0.0), high: point(0.0, 0.0) }.widened(radius + 1.0)
  middle = curve.at(0.5)
  across = (curve.to - curve.from).perpendicular().normalize_or_zero() * hand.days_scale

  // The roofs get a wide berth, since a click near them goes to the town.
  blots = others.flat_map(road_blots)
    + towns.map(at => Blot { from: at - point(0.0, 9.0), to: at - point(0.0, 2.0), radius: 18.0 })
  [0.0, -10.0, 10.0, -17.0, 17.0, -23.0, 23.0].flat_map(aside => {
    List.filled_by(13, step => {
      at = curve.at(0.2 + 0.05 * F64(step)) + across * aside
      patch = disc.moved(at)
      covered = towns.sum(town => harm(patch.overlap(roofs.moved(town))))
      cost = covered + smudging(at, radius, blots) + aside.abs() + 0.2 * distance(at, middle)
      Spot { shift: at - middle, patch, cost }
    })
  })
}

// The ink that's within `radius` of a line.
type Blot { from: Point, to: Point, radius: F64 }

fn road_blots(curve: Curve) -> List<Blot> {
  [curve.from, curve.to].map(end => Blot { from: end, to: curve.at(0.5), radius: 0.0 })
}

// How badly a disc would overlap what's there. A deep overlap counts for much more than a graze.
fn smudging(at: Point, radius: F64, blots: [Blot]) -> F64 {
  blots.sum(blot => {
    gap = distance(at, geometry.nearest_on(blot.from, blot.to, at)) - blot.radius
    depth = max(radius + 2.0 - gap, 0.0)
    depth * depth
  })
}

// Takes a spot from each list, which has its cheapest first. Each label starts on its cheapest, and
// then moves for as long as that makes the whole map clearer.
fn choose(choices: [List<Spot>]) -> List<Spot> {
  var chosen = choices.map(spots => spots[0])
  loop {
    var has_moved = false
    for label, spots in choices {
      for spot in spots {
        if spot.cost >= cost_among(chosen, label, chosen[label]) { break }
        tried = moved_to(choices, chosen, label, spot)
        if total_cost(tried) < total_cost(chosen) { (chosen, has_moved) = (tried, true) }
      }
    }

    if not has_moved { return chosen }
  }
}

// Puts a label on a spot, and sends whatever it lands on to the best spot that's left.
fn moved_to(choices: [List<Spot>], chosen: [Spot], label: Int, spot: Spot) -> List<Spot> {
  var moved: List<Spot> = copy chosen
  moved[label] = spot
  for other, was in chosen {
    if other == label or was.patch.overlap(spot.patch) == 0.0 { continue }
    var least = cost_among(moved, other, was)
    for next in choices[other] {
      if next.cost >= least { break }
      cost = cost_among(moved, other, next)
      if cost < least { (moved[other], least) = (next, cost) }
    }
  }

  moved
}

// What a spot would cost a label, with all the others where they are.
fn cost_among(chosen: [Spot], label: Int, spot: Spot) -> F64 {
  spot.cost + covering(spot, chosen[..label]) + covering(spot, chosen[label + 1..])
}

fn total_cost(chosen: [Spot]) -> F64 {
  var total = 0.0
  for label, spot in chosen { total += spot.cost + covering(spot, chosen[..label]) }
  total
}

fn covering(spot: Spot, others: [Spot]) -> F64 {
  others.sum(other => harm(spot.patch.overlap(other.patch)))
}

fn Patch.moved(self, step: Point) -> Patch { Patch { low: @low + step, high: @high + step } }

fn Patch.widened(self, margin: F64) -> Patch { Patch { low: @low - margin, high: @high + margin } }

fn Patch.middle(self) -> Point { @low.mix(@high, 0.5) }

fn Patch.area(self) -> F64 { (@high.x - @low.x) * (@high.y - @low.y) }

// The area that two patches share.
fn Patch.overlap(self, other: Patch) -> F64 {
  across = min(@high.x, other.high.x) - max(@low.x, other.low.x)
  down = min(@high.y, other.high.y) - max(@low.y, other.low.y)
  if across > 0.0 and down > 0.0 { across * down } else { 0.0 }
}
