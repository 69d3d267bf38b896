// A world is a real country, and the tales that merchants tell of it.
import random { Rng }
import ./chart { Chart, Leg, Road }
import ./country { Country, Way }
import ./expedition { Expedition, Truth }
import ./geometry { Point }
import ./layout/frozen
import ./lore { Look, Merchant }

pub type Seed = Int where 1 <= it <= 9999, "Choose a number from 1 to 9999."

const doubled_count = 3
const liar_count = 2

pub data Name { text: Text, town: Int, look: Look }

// `names` begins with the first name of each town, in the towns' order. `roads` are the tales, one
// for each of the country's ways and in the same order.
pub data World { seed: Seed, country: Country, names: List<Name>, roads: List<Road>, home: Int }

// Some tales make a map that's too tangled to read. Then the merchants are asked again, and if that
// doesn't help, it's another country.
pub fn generate(seed: Seed) -> World {
  claim result.seed == seed and result.roads.size == result.country.ways.size

  // Each tale is of a real road, between names of the towns at its ends.
  claim every i, road in result.roads {
    result.names.get(road.from)?.town == result.country.ways[i].from
      and result.names.get(road.to)?.town == result.country.ways[i].to
  }

  // A tale is either the truth or too long.
  claim every i, road in result.roads {
    road.rumor == result.country.ways[i].leg or road.rumor.days > result.country.ways[i].leg.days
  }

  // A merchant who's right about one road is right about them all, so "truthful" can be relied on.
  claim every i, a in result.roads {
    every j, b in result.roads {
      if a.teller == b.teller and a.rumor == result.country.ways[i].leg {
        b.rumor == result.country.ways[j].leg
      }
    }
  }

  var rng = random.new(seed)
  loop {
    country = country.generate(edit rng)
    home = most_central(country.towns)
    for _ in 0..8 {
      (towns, ways) = double_towns(country, home, edit rng)
      roads = tell_tales(ways, edit rng)
      if frozen.is_legible(Chart(towns.size, roads)) {
        return World { seed, country, names: christen(towns, edit rng), roads, home }
      }
    }
  }
}

// Whether an expedition has this world's truth, and a chart of this world's tales.
pub spec fn World.is_home_to(self, expedition: Expedition) -> Bool {
  expedition.real().towns == @names.map(name => name.town)
    and expedition.real().legs == @country.ways.map(way => way.leg)
    and expedition.chart.roads.size == @roads.size
    and (every i, road in expedition.chart.roads { Road { ..road, traveled: none } == @roads[i] })
}

pub fn World.set_out(self) -> Expedition {
  claim @is_home_to(result) and result.chart.roads == @roads
  claim result.here == @home and result.journeys.is_empty()
  claim every name, place in result.chart.places {
    place == name and result.is_visited[name] == (name == @home)
  }

  truth = Truth { towns: @names.map(name => name.town), legs: @country.ways.map(way => way.leg) }
  Expedition(truth, @roads, @home)
}

// The expedition after these roads. It ends at the first that she couldn't have taken.
pub fn World.replay(self, roads: [Int]) -> Expedition {
  spec taken = result.journeys.size
  claim @is_home_to(result)
  claim taken <= roads.size and (every i, journey in result.journeys { journey.road == roads[i] })
  claim taken == roads.size or not result.can_take(roads[taken])

  var expedition = @set_out()
  for taken_so_far, road in roads {
    invariant expedition.journeys.size == taken_so_far

    if not expedition.travel(road) { break }
  }

  expedition
}

// The name that a chart shows for a town, which may have merged into another.
pub fn World.name_on(self, chart: Chart, name: Int) -> Text { @names[chart.places[name]].text }

// Where the town that has this name really is.
pub fn World.site(self, name: Int) -> Point { @country.towns[@names[name].town] }

// How many days the average name is from its true place, if the names are put at these spots. The
// two maps are lined up by their centers.
pub fn World.days_astray(self, spots: [Point]) -> F64 {
  errors = List.filled_by(spots.size, name => spots[name] - @site(name) / country.day_length)
  middle = geometry.center(errors)
  errors.sum(error => geometry.distance(error, middle)) / F64(errors.size)
}

fn most_central(towns: [Point]) -> Int {
  middle = geometry.center(towns)
  List.filled_by(towns.size, town => town).min_by(town => geometry.distance(towns[town], middle))
    else panic("a country has towns")
}

// Gives some towns a second name, under which some of their roads were reported. Returns the town
// of each name, and the ways as they run between names.
fn double_towns(country: Country, home: Int, edit rng: Rng) -> (List<Int>, List<Way>) {
  require country.ways.all(
    way => 0 <= way.from < country.towns.size and 0 <= way.to < country.towns.size
  )
  claim are_renamed(country.ways, result.1, result.0)

  var towns = List.filled_by(country.towns.size, town => town)
  var ways = copy country.ways

  // The busiest towns come first, since they have the most roads to share between two names.
  var candidates = towns.filter(town => town != home)
  rng.shuffle(edit candidates)
  candidates.sort_by(town => -min(country.ways_at(town), 4))
  for town in candidates {
    if towns.size == country.towns.size + doubled_count { break }
    split = split_town(ways, town, towns.size, edit rng)
    if reaches_every_name(split, towns.size + 1) {
      ways = split
      towns.push(town)
    }
  }

  (towns, ways)
}

// Whether `named` are the real ways, with a name of the right town at each end.
spec fn are_renamed(real: [Way], named: [Way], towns: [Int]) -> Bool {
  named.size == real.size
    and (every i, way in named {
      towns.get(way.from) == real[i].from
        and towns.get(way.to) == real[i].to
        and way.leg == real[i].leg
    })
}

// Hands the ways on one side of a town over to its second name.
fn split_town(ways: [Way], town: Int, second: Int, edit rng: Rng) -> List<Way> {
  claim is_split(ways, result, town, second)

  side = rng.below(16)
  var own =
    List.filled_by(ways.size, i => i).filter(i => ways[i].from == town or ways[i].to == town)
  own.sort_by(i => {
    outward = if ways[i].from == town {
      ways[i].leg.heading
    } else {
      ways[i].leg.heading.opposite()
    }

    Int(outward.turned(side))
  })

  var split: List<Way> = copy ways
  for i in own[..own.size / 2] {
    if split[i].from == town {
      split[i].from = second
    } else if split[i].to == town {
      split[i].to = second
    }
  }

  split
}

spec fn is_split(whole: [Way], split: [Way], town: Int, second: Int) -> Bool {
  split.size == whole.size
    and (every i, way in split {
      way.leg == whole[i].leg
        and (way.from == whole[i].from or (whole[i].from, way.from) == (town, second))
        and (way.to == whole[i].to or (whole[i].to, way.to) == (town, second))
    })
}

fn reaches_every_name(ways: [Way], name_count: Int) -> Bool {
  var reached = Set.of([0])
  for _ in 0..name_count {
    for way in ways {
      if reached.has(way.from) { reached.add(way.to) }
      if reached.has(way.to) { reached.add(way.from) }
    }
  }

  reached.size == name_count
}

// A merchant either exaggerates every road or none, so one journey tells her which he is.
fn tell_tales(ways: [Way], edit rng: Rng) -> List<Road> {
  claim result.size == ways.size
  claim every i, road in result {
    road.from == ways[i].from
      and road.to == ways[i].to
      and (road.rumor == ways[i].leg or road.rumor.days > ways[i].leg.days)
  }

  claim every i, a in result {
    every j, b in result {
      if a.teller == b.teller and a.rumor == ways[i].leg { b.rumor == ways[j].leg }
    }
  }

  liars = rng.sample(List.filled_by(Merchant.all.size, merchant => merchant), liar_count)
  var tellers = List.filled_by(ways.size, i => i % Merchant.all.size)
  rng.shuffle(edit tellers)

  var roads = List<Road>()
  for i, way in ways {
    invariant every k, road in roads { (road.rumor != ways[k].leg) == liars.has(road.teller) }

    rumor = if liars.has(tellers[i]) { exaggerate(way.leg, edit rng) } else { way.leg }
    roads.push(Road { from: way.from, to: way.to, teller: tellers[i], rumor })
  }

  roads
}

fn exaggerate(leg: Leg, edit rng: Rng) -> Leg {
  extra_days = (leg.days * rng.between(50, 100)).ceil_div(100)
  Leg { days: leg.days + extra_days, heading: leg.heading.turned(rng.between(-1, 1)) }
}

fn christen(towns: [Int], edit rng: Rng) -> List<Name> {
  claim result.size == towns.size and (every i, name in result { name.town == towns[i] })

  texts = rng.sample(lore.town_names(), towns.size)
  looks = rng.sample(lore.all_looks(), country.town_count)
  List.filled_by(towns.size, i => Name { text: texts[i], town: towns[i], look: looks[towns[i]] })
}
