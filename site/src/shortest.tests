import random
import ./chart { Leg, Road }
import ./country { Country, Way }
import ./helpers { wander }
import ./lore
import ./terrain { Terrain }
import ./world { Name, Seed }

fn guide_to(seed: Seed) -> Guide { Guide(world.generate(seed)) }

expect [1, 3, 5, 13, 57, 9999].map(seed => guide_to(seed).fewest_days())
  == [103, 95, 100, 133, 67, 97]

test "map 57 has only one shortest way" {
  guide = guide_to(57)
  stops = guide.shortest_way().journeys.map(journey => guide.land.names[journey.to].text)
  expect stops.join(" ")
    == "Hesper Norrow Farrow Yarrow Ravello Rushey Wendle Kessock Tamsk Eskel Sarn"
}

// The slow model plays every game by the real rules, the quickest first, until a map is true. It
// knows nothing of errands.
fn slow_days_needed(start: Expedition) -> Int {
  var open = Heap.of([start].list(), is_sooner), seen = Set<(Int, List<Bool>)>()
  loop {
    stage = open.pop(is_sooner) else panic("every map can be made true")
    if stage.is_map_true() { return stage.days_gone() - start.days_gone() }
    state = (stage.here, stage.is_visited + stage.chart.roads.map(road => road.is_traveled()))
    if seen.has(state) { continue }
    seen.add(state)
    for road in 0..stage.chart.roads.size {
      var next = copy stage
      if next.travel(road) { open.push(next, is_sooner) }
    }
  }
}

fn is_sooner(a: Expedition, b: Expedition) -> Bool { a.days_gone() < b.days_gone() }

// Six names and eight roads. Unlike a real world, it may have a town with three names, a twin for
// her home, two roads between the same names, or nothing false at all.
fn small_world(seed: Int) -> World {
  var rng = random.new(seed), ways = List<Way>(), roads = List<Road>()
  names = List.filled_by(6, _ => Name { text: "", town: rng.below(6), look: lore.all_looks()[0] })
  for i in 0..8 {
    (from, to) = if i < 5 { (i + 1, rng.below(i + 1)) } else { (rng.below(6), rng.below(6)) }
    leg = Leg { days: rng.between(1, 9), heading: :n }
    rumor = Leg { ..leg, days: leg.days + if rng.below(3) == 0 { 5 } else { 0 } }
    ways.push(Way { from: names[from].town, to: names[to].town, leg })
    roads.push(Road { from, to, teller: 0, rumor })
  }

  country = Country { terrain: Terrain { seed: 0 }, towns: [], ways }
  World { seed: 1, country, names, roads, home: rng.below(6) }
}

test "the days still needed are the slow model's, at any stage in a small world" (
  seed: u16,
  steps: u8,
) {
  set_time_limit(120s)
  land = small_world(seed)
  guide = Guide(land)
  stage = wander(land, steps % 8, seed)
  expect guide.days_needed(stage) == slow_days_needed(stage)
  expect guide.shortest_way().score.days == slow_days_needed(land.set_out())
}

test "the days still needed are the slow model's, late in a real game" {
  set_time_limit(120s)
  guide = guide_to(each(1, 5, 57))
  roads = helpers.hunt(guide.land, 0).roads_taken()
  for left in 0..7 {
    stage = guide.land.replay(roads[..roads.size - left])
    expect guide.days_needed(stage) == slow_days_needed(stage)
  }
}

test "each journey's lost days are the slow model's, in a small world" (seed: u16) {
  set_time_limit(120s)
  land = small_world(seed)
  played = wander(land, 12, seed)
  roads = played.roads_taken()
  var expected = List<(Int, Int, Int, Int)>()
  for i, journey in played.journeys {
    (before, after) = (land.replay(roads[..i]), land.replay(roads[..i + 1]))
    lost = journey.days + slow_days_needed(after) - slow_days_needed(before)
    if not before.is_map_true() and lost != 0 { expected.push((i, lost, journey.from, journey.to)) }
  }

  losses = Guide(land).losses(roads)
  expect losses.map(loss => (loss.journey, loss.days, loss.from, loss.to)) == expected
  for loss in losses {
    before = land.replay(roads[..loss.journey])
    better = land.replay(roads[..loss.journey] + [loss.better_road])
    expect better.journeys[loss.journey].to == loss.better_to and loss.day == before.days_gone()
    expect better.days_gone() + slow_days_needed(better) == loss.day + slow_days_needed(before)
  }
}

// Whether a map's shortest way makes it true in just the fewest days. slow/every_map.sh asks this
// of every map.
fn has_exact_way(seed: Seed) -> Bool {
  guide = guide_to(seed)
  played = guide.land.replay(guide.shortest_way().roads_taken())
  played.is_map_true() and played.score.days == guide.fewest_days()
}

// No map has more errands than 2712.
expect has_exact_way(1) and has_exact_way(2712)
