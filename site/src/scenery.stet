// Scatters mountains, woods and rivers over the real land, clear of its towns and roads.
import random { Rng }
import extra/perlin
import ./country { Country }
import ./geometry { Point, distance, point }
import ./terrain

pub data Scenery { peaks: List<Point>, trees: List<Point>, rivers: List<List<Point>> }

pub fn scatter(country: Country, edit rng: Rng) -> Scenery {
  open = open_ground(country, edit rng)
  peaks = raise_peaks(country, open)
  rivers = run_rivers(country, peaks)
  woods = perlin.Noise { grid_spacing: 130.0, seed: rng.next(), octaves: 2 }
  trees = open.filter(at => {
    woods.sample(at.x, at.y) > 0.05
      and is_clear(at, peaks, 17.0)
      and rivers.all(river => is_clear(at, river, 8.0))
  })

  Scenery { peaks, trees, rivers }
}

fn is_clear(at: Point, others: [Point], room: F64) -> Bool {
  others.all(other => distance(at, other) >= room)
}

// The spots of a jittered grid where something could stand, from north to south.
fn open_ground(country: Country, edit rng: Rng) -> List<Point> {
  spacing = 12.0
  var spots = List<Point>()
  for row in 0..(terrain.height / spacing).to_int_clamped() {
    for column in 0..(terrain.width / spacing).to_int_clamped() {
      at = (point(F64(column), F64(row)) + point(rng.float(), rng.float()) * 0.55) * spacing
      if country.terrain.elevation(at) > 0.05
          and is_clear(at, country.towns, 30.0)
          and road_distance(country, at) > 12.0 {
        spots.push(at)
      }
    }
  }

  spots
}

fn road_distance(country: Country, at: Point) -> F64 {
  country.ways
      .map(
        way => distance(at, geometry.nearest_on(country.towns[way.from], country.towns[way.to], at))
      )
      .min()
    else panic("a country has roads")
}

// The mountains take the highest fifth of the open ground.
fn raise_peaks(country: Country, open: [Point]) -> List<Point> {
  highest = open.sorted_by(at => -country.terrain.elevation(at))
  var peaks = List<Point>()
  for at in highest[..open.size / 5] {
    if is_clear(at, peaks, 21.0) and road_distance(country, at) > 19.0 { peaks.push(at) }
  }

  peaks
}

fn run_rivers(country: Country, peaks: [Point]) -> List<List<Point>> {
  var rivers = List<List<Point>>()
  for peak in peaks {
    river = flow(country, peak) else continue
    if river.size >= 12 and rivers.all(other => river.all(at => is_clear(at, other, 45.0))) {
      rivers.push(river)
    }
  }

  rivers
}

// Runs downhill, with enough momentum to cross a small hollow. Returns none if the water never
// finds the sea, or would flood a town.
fn flow(country: Country, spring: Point) -> List<Point>? {
  var river = [spring] + List<Point>(), course = point(0.0, 0.0), at = spring
  while country.terrain.is_land(at) {
    if river.size > 36 or not is_clear(at, country.towns, 20.0) { return none }
    course = (course + country.terrain.downhill(at) * 0.6).normalize_or_zero()
    at += course * 6.0
    if not is_clear(at, river, 5.5) { return none }
    river.push(at)
  }

  river
}

test "scenery stands on land and out of the way, and rivers end in the sea" {
  var rng = random.new(each(1..=5))
  country = country.generate(edit rng)
  scenery = scatter(country, edit rng)
  expect scenery.peaks.size > 5 and scenery.trees.size > 50
  for at in scenery.peaks + scenery.trees {
    expect country.terrain.is_land(at) and is_clear(at, country.towns, 25.0)
  }

  for river in scenery.rivers {
    expect country.terrain.is_land(river[0]) and not country.terrain.is_land(river[river.size - 1])
  }
}
