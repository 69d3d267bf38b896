// The real country: its land, its towns and the roads between them.
import random { Rng }
import ./chart { Leg }
import ./geometry { Point, distance, point }
import ./terrain { Terrain, height, width }

pub const town_count = 14

// How far she goes in a day, in the units of the terrain.
pub const day_length = 27.0

const town_spacing = 118.0
const longest_road = 11

pub data Way { from: Int, to: Int, leg: Leg }
pub data Country { terrain: Terrain, towns: List<Point>, ways: List<Way> }

// Makes up countries until one is fit to play in.
pub fn generate(edit rng: Rng) -> Country {
  loop {
    if propose(edit rng) is some(country) and country.is_playable() { return country }
  }
}

fn propose(edit rng: Rng) -> Country? {
  terrain = Terrain { seed: rng.next() }
  sites = try found_towns(terrain, edit rng)
  ways =
    neighbors(sites).map(((from, to)) => Way { from, to, leg: measure(sites[from], sites[to]) })
  towns = settle(sites, ways)
  Country { terrain: Terrain { ..terrain, towns }, towns, ways }
}

// Returns none if the land has no room for all the towns.
fn found_towns(terrain: Terrain, edit rng: Rng) -> List<Point>? {
  var towns = List<Point>()
  for _ in 0..1500 {
    site = point(rng.float() * width, rng.float() * height)
    if towns.all(town => distance(town, site) >= town_spacing) and terrain.is_inland(site, 32.0) {
      towns.push(site)
      if towns.size == town_count { return towns }
    }
  }

  none
}

// Two towns have a road unless a third lies in the circle between them. This is the Gabriel graph,
// which reaches every town, and in which no roads cross.
fn neighbors(towns: [Point]) -> List<(Int, Int)> {
  var pairs = List<(Int, Int)>()
  for to, b in towns {
    for from, a in towns[..to] {
      if towns.all(third => (a - third).dot(b - third) >= 0.0) { pairs.push((from, to)) }
    }
  }

  pairs
}

fn measure(from: Point, to: Point) -> Leg {
  days = (distance(from, to) / day_length).round().to_int_clamped(1, 99)
  Leg { days, heading: geometry.heading(from, to) }
}

// She counts in whole days, and steers by the points of the compass. So the towns are nudged until
// each road is exactly its days, and as near to its heading as that allows.
fn settle(sites: [Point], ways: [Way]) -> List<Point> {
  var towns: List<Point> = copy sites
  for round in 0..300 {
    for way in ways {
      if round < 100 {
        geometry.swing(edit towns, way.from, way.to, way.leg.heading, 0.08)
      }

      geometry.pull(edit towns, way.from, way.to, F64(way.leg.days) * day_length, 1.0)
    }
  }

  towns
}

pub fn Country.ways_at(self, town: Int) -> Int {
  @ways.count(way => way.from == town or way.to == town)
}

// Whole days don't always fit together, and nudging may have pushed a town into the sea.
fn Country.is_playable(self) -> Bool {
  @ways.size >= 22
    and @towns.all(town => @terrain.is_inland(town, 14.0))
    and @ways.all(way => way.leg.days <= longest_road and is_exact(way, @towns))
}

fn is_exact(way: Way, towns: [Point]) -> Bool {
  (distance(towns[way.from], towns[way.to]) / day_length).is_near(F64(way.leg.days), 0.001)
}
