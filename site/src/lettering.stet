// Finds a spot for each road's days where they can be read. That's the middle of the road, unless
// something else is inked there. The sizes are those in parchment.stet and its styles.
import ./chart { Chart }
import ./geometry { Point, distance, point }
import ./ink { Curve }
import ./world { World }

const disc_radius = 9.5

// The ink that's within `radius` of a line.
type Blot { from: Point, to: Point, radius: F64 }

// How far each road's days are moved from its middle.
pub fn shifts(land: World, chart: Chart, towns: [Point]) -> List<Point> {
  curves = List.filled_by(chart.roads.size, road => {
    ink.road_curve(road, towns[chart.roads[road].from], towns[chart.roads[road].to])
  })

  var blots = town_blots(land, chart, towns), found = List<Point>()
  for road, curve in curves {
    var obstacles = (curves[..road] + curves[road + 1..]).flat_map(road_blots)
    obstacles.extend(blots)
    at = clearest_spot(curve, obstacles)

    // One number on another is the worst that can happen, so each keeps some room round it.
    blots.push(Blot { from: at, to: at, radius: disc_radius + 5.0 })
    found.push(at - curve.at(0.5))
  }

  found
}

// A short road may have no room anywhere along it, so the spots beside it are tried too.
fn clearest_spot(curve: Curve, blots: [Blot]) -> Point {
  middle = curve.at(0.5)
  if smudging(middle, blots) == 0.0 { return middle }

  across = (curve.to - curve.from).perpendicular().normalize_or_zero()
  spots = [0.0, -10.0, 10.0, -20.0, 20.0].flat_map(aside => {
    List.filled_by(13, step => (curve.at(0.2 + 0.05 * F64(step)) + across * aside, aside.abs()))
  })

  spots.min_by(((at, aside)) => smudging(at, blots) + aside + 0.2 * distance(at, middle))?.0
    else panic("there are spots to try")
}

// How badly a disc would overlap what's there. A deep overlap counts for much more than a graze.
fn smudging(at: Point, blots: [Blot]) -> F64 {
  blots.sum(blot => {
    gap = distance(at, geometry.nearest_on(blot.from, blot.to, at)) - blot.radius
    depth = max(disc_radius + 2.0 - gap, 0.0)
    depth * depth
  })
}

fn road_blots(curve: Curve) -> List<Blot> {
  [curve.from, curve.to].map(end => Blot { from: end, to: curve.at(0.5), radius: 0.0 })
}

// Each town's roofs, its name, and any other name below that. The roofs get a wide berth, since a
// click near them goes to the town.
fn town_blots(land: World, chart: Chart, towns: [Point]) -> List<Blot> {
  var blots = List<Blot>()
  for name, at in towns {
    text = land.names[name].text
    if chart.places[name] == name {
      blots.push(Blot { from: at - point(0.0, 9.0), to: at - point(0.0, 2.0), radius: 18.0 })
      blots.push(word_blot(text, at + point(0.0, 14.0), 16.5))
    } else {
      blots.push(word_blot("or {text}", at + point(0.0, 27.0), 12.0))
    }
  }

  blots
}

// A letter is about half as wide as its font's size.
fn word_blot(text: Str, middle: Point, font_size: F64) -> Blot {
  radius = font_size * 0.4
  reach = point(F64(text.size) * font_size / 4.0 - radius, 0.0)
  Blot { from: middle - reach, to: middle + reach, radius }
}
