import math { pi }
import ./chart { Leg }
import ./compass { Heading }
import ./doubt { Doubts }
import ./geometry { distance }
import ./helpers { charts_of, doubts_of, hunt, wander }
import ./layout/frozen { arrange, between_places, is_legible, straight_crossings }
import ./lore { Merchant }
import ./world { Seed, World }

fn drawn_days(chart: Chart) -> List<F64> {
  points = spots(chart)
  chart.roads.map(road => distance(points[road.from], points[road.to]))
}

fn drawn_crossings(chart: Chart) -> Int {
  straight_crossings(spots(chart), between_places(chart).0)
}

// The drafts can hide a crossing that an earlier stage added, so this looks before them too.
fn expect_no_crossing_added(chart: Chart) {
  (spans, places) = between_places(chart)
  arranged = arrange(chart.places.size, spans, places)
  fit = rods.reconcile(arranged, spans, places) else room.make_room(arranged, spans, places)
  expect straight_crossings(fit, spans) <= straight_crossings(arranged, spans)
  expect drawn_crossings(chart) <= straight_crossings(arranged, spans)
}

test "rumors bend to a traveled road, and it doesn't bend to them" {
  // The long side of this triangle is said to be longer than the other two together.
  var chart = Chart(3, [
    Road { from: 0, to: 1, teller: 0, rumor: Leg { days: 5, heading: :ne } },
    Road { from: 1, to: 2, teller: 0, rumor: Leg { days: 5, heading: :se } },
    Road { from: 0, to: 2, teller: 1, rumor: Leg { days: 16, heading: :e } },
  ])
  expect drawn_days(chart)[0] > 6.0

  chart.record(0, Leg { days: 5, heading: :ne })
  expect drawn_days(chart)[0].is_near(5.0, 0.001) and drawn_days(chart)[1] > 6.0
}

test "however wild the tale of a traveled road was, the map is the same" (tale: Leg) {
  land = world.generate(1)
  chart = land.replay([10]).chart
  var retold = copy chart.roads
  retold[10].rumor = tale
  expect spots(Chart(land.names.size, retold)) == spots(chart)
}

test "every traveled road is drawn to its true length" (seed: Seed, steps: u8) {
  land = world.generate(seed)
  chart = wander(land, steps % 50, seed).chart
  for i, days in drawn_days(chart) {
    expect days.is_finite()
    if chart.roads[i].is_traveled() { expect days.is_near(F64(land.country.ways[i].leg.days), 0.1) }
  }
}

test "the first map is well astray, and the last is within half a day" {
  land = world.generate(each(1..=20))
  expect land.days_astray(spots(land.set_out().chart)) > 1.0
  expect land.days_astray(spots(wander(land, 1000).chart)) < 0.5
}

test "a map is within half a day as soon as it's true, though honest roads are left untraveled" {
  land = world.generate(each(1..=20))
  var chart = land.set_out().chart
  for i, way in land.country.ways {
    if way.leg != land.roads[i].rumor or i % 2 == 0 { chart.record(i, way.leg) }
  }

  for name, known in land.names { chart.merge(known.town, name) }
  expect land.days_astray(spots(chart)) < 0.5
}

test "any map is within half a day when a game ends" (seed: Seed, luck: u8) {
  set_time_limit(120s)
  land = world.generate(seed)
  expect land.days_astray(spots(hunt(land, luck).chart)) < 0.5
}

test "the true maps that springs alone left furthest astray are within half a day" {
  games: List<(Seed, List<Int>)> = [
    (2897, [20, 20, 19, 10, 10, 5, 4, 21, 22, 7, 0, 2, 3, 9, 10, 6, 3, 13]),
    (2210, [1, 2, 2, 5, 6, 11, 12, 15, 14, 10, 16, 15, 19, 20, 13, 8]),
  ]
  (seed, roads) = games[each(0..2)]
  land = world.generate(seed)
  expect land.replay(roads).is_map_true()
  expect land.days_astray(spots(land.replay(roads).chart)) < 0.5
}

test "the later stages add no crossing, though some of their tries have one" {
  games: List<(Seed, List<Int>)> = [
    // As rods, the tales all fit, but they cross.
    (1998, []),
    // The first try that gives the towns room has a crossing.
    (827, [12, 8, 21]),
    // The springs leave three crossings, and the harder nudges leave more.
    (1100, [12, 6]),
  ]
  (seed, taken) = games[each(0..3)]
  chart = world.generate(seed).replay(taken).chart
  expect_no_crossing_added(chart)
}

test "a chart whose roads can't help crossing isn't legible" {
  var roads = List<Road>()
  for to in 0..5 {
    for from in 0..to {
      roads.push(Road { from, to, teller: 0, rumor: Leg { days: 5, heading: :e } })
    }
  }

  expect not is_legible(Chart(5, roads)) and is_legible(Chart(2, [roads[0]]))
}

test "a road that she walked north isn't drawn running south" {
  // She went from Pell to Norrow, against the way that the road was told.
  chart = world.generate(53).replay([15, 17, 13, 1, 21]).chart
  (road, points) = (chart.roads[17], spots(chart))
  expect road.believed().heading == :sse and points[road.from].y < points[road.to].y
}

test "turning a traveled road the right way round doesn't tangle the others" {
  land = world.generate(each(274, 411, 510, 533, 598))
  for chart in charts_of(land, wander(land, 40, 1)) { expect_no_crossing_added(chart) }
}

// A road is drawn this long, on a bearing from one town to another that's near these degrees.
fn expect_drawn(land: World, roads: [Int], from: Str, to: Str, days: F64, degrees: F64) {
  points = spots(land.replay(roads).chart)
  ends = [from, to].map(text => {
    points[land.names.find_where(name => name.text == text) else panic("{text} isn't on the map")]
  })

  step = ends[1] - ends[0]
  out = step.x.atan2(-step.y) * 180.0 / pi - degrees
  expect step.length().is_near(days, 0.1)
  expect (out - 360.0 * (out / 360.0).round()).abs() < 45.0
}

test "a road that she walked south-southeast isn't swung southwest by the next journey" {
  (land, roads) = (world.generate(93), [8, 5, 24])
  expect_drawn(land, roads, "Ottery", "Velm", 6.0, 157.5)
  expect_drawn(land, roads, "Istra", "Ottery", F64(land.country.ways[8].leg.days), 292.5)
  expect_drawn(land, roads, "Velm", "Galata", F64(land.country.ways[24].leg.days), 270.0)
}

test "a town that she found due north is drawn to the north" {
  expect_drawn(world.generate(54), [2, 2, 11, 13, 5], "Belisar", "Hesper", 5.0, 0.0)
}

test "a traveled road keeps its days and its heading, even if no map has room for the towns" {
  // Two towns are a day apart, and a tall tale runs the other way between them.
  var chart = Chart(2, List.filled(9, Road {
    from: 0,
    to: 1,
    teller: 0,
    rumor: Leg { days: 20, heading: :w },
  }))

  chart.record(0, Leg { days: 1, heading: :n })
  step = spots(chart)[1] - spots(chart)[0]
  expect step.length().is_near(1.0, 0.1) and -step.y > step.x.abs()
}

fn road_between(land: World, from: Str, to: Str) -> Int {
  land.roads.find_where(
    road => (land.names[road.from].text, land.names[road.to].text) == (from, to)
  ) else panic("no road runs from {from} to {to}")
}

// The halved roads that one more doubt draws over two days longer than both their guess and their
// length before.
fn stretched_by(told: Chart, teller: Int, others: Doubts = Set()) -> List<Int> {
  penciled = doubt.pencil_in(told, Set.of(others.keys() + [teller]))
  (before, after) = (drawn_days(doubt.pencil_in(told, others)), drawn_days(penciled))
  List.filled_by(told.roads.size, i => i).filter(i => {
    road = penciled.roads[i]
    road.teller == teller
      and not road.is_traveled()
      and after[i] > max(F64(road.believed().days), before[i]) + 2.0
  })
}

test "a right doubt of Oda brings Calder nearer to Dunmarrow, and crosses no roads" {
  land = world.generate(31)
  (told, road) = (land.set_out().chart, road_between(land, "Calder", "Dunmarrow"))
  penciled = doubt.pencil_in(told, Set.of([0]))
  expect drawn_days(penciled)[road] < min(drawn_days(told)[road], 7.0)
  expect drawn_crossings(penciled) == 0
}

test "no halved road is stretched by the doubts that once stretched one" {
  (seed, name) = each((619, "Piet"), (1639, "Yusra"), (1684, "Ilse"))
  teller = Merchant.all.find_where(merchant => merchant.title == name) else panic("who's {name}?")
  expect stretched_by(world.generate(seed).set_out().chart, teller) == []
}

test "late in a game, the rumor from Selvage to Lusk is drawn near its days and its heading" {
  land = world.generate(9037)
  played = land.replay([5, 18, 17, 2, 3, 14, 15, 4, 8, 10, 18, 19])
  expect played.days_gone() == 73 and played.tall_tales().found == 7

  (road, points) = (played.chart.roads[road_between(land, "Selvage", "Lusk")], spots(played.chart))
  (step, said) = (points[road.to] - points[road.from], geometry.toward(Heading.sse.radians()))
  expect road.believed() == Leg { days: 10, heading: :sse }
  expect 7.0 < step.length() < 13.0 and step.dot(said) > step.cross(said).abs()
  expect drawn_crossings(played.chart) == 0
}

// Whether every halved road of a first map is drawn within two days over its guess, whatever its
// length was before. slow/every_map.sh asks this of every map.
fn honors_guesses(land: World, doubts: Doubts) -> Bool {
  penciled = doubt.pencil_in(land.set_out().chart, doubts)
  drawn = drawn_days(penciled)
  for i, road in penciled.roads {
    if doubts.has(road.teller) and drawn[i] > F64(road.believed().days) + 2.0 { return false }
  }

  true
}

fn honors_each_doubt(seed: Seed) -> Bool {
  land = world.generate(seed)
  [0, 1, 2, 3, 4, 5].all(teller => honors_guesses(land, Set.of([teller])))
}

test "at day 0, no one doubt draws a road over two days longer than its guess" (seed: Seed) {
  set_time_limit(120s)
  expect honors_each_doubt(seed)
}

test "at day 0, no set of doubts draws a road over two days longer than its guess" (
  seed: Seed,
  choice: u8,
) {
  set_time_limit(120s)
  expect honors_guesses(world.generate(seed), doubts_of(choice))
}

test "the doubts that take the most drafts leave no road over two days longer than its guess" {
  (seed, choice) = each((1343, 20), (1343, 21), (4056, 25), (4056, 57))
  expect honors_guesses(world.generate(seed), doubts_of(choice))
}

// Tales can contradict each other, so not every map can fit them.
test "in whole games, few maps belie a rumor, stretch a halved road or cross their roads" {
  set_time_limit(120s)
  var maps = 0, belying = 0, stretching = 0, crossed = 0
  for number in 1..=50 {
    land = world.generate(Seed(number))
    for step, told in charts_of(land, hunt(land, number)) {
      if not stretched_by(told, step % 6).is_empty() { stretching += 1 }
      for chart in [told, doubt.pencil_in(told, Set.of([step % 6]))] {
        (points, (spans, _)) = (spots(chart), between_places(chart))
        shares = chart.roads.map(
          road => distance(points[road.from], points[road.to]) / F64(road.believed().days)
        )
        maps += 1
        if not shares.all(share => 0.5 <= share <= 2.0) { belying += 1 }
        if straight_crossings(points, spans) > 0 { crossed += 1 }
      }
    }
  }

  expect belying <= maps / 200 and stretching <= maps / 1000 and crossed <= maps / 500
}
