import ./helpers { wander }

test "each tale is of a real road, between names of the towns at its ends" {
  world = generate(each(1..=20))
  expect world.roads.size == world.country.ways.size
  for i, road in world.roads {
    way = world.country.ways[i]
    expect world.names[road.from].town == way.from and world.names[road.to].town == way.to
  }
}

test "two merchants stretch all their roads, and the rest tell the truth" {
  world = generate(each(1..=20))
  var liars = Set<Int>(), honest = Set<Int>()
  for i, road in world.roads {
    leg = world.country.ways[i].leg
    expect road.rumor == leg or road.rumor.days > leg.days
    if road.rumor == leg { honest.add(road.teller) } else { liars.add(road.teller) }
  }

  expect liars.size == 2 and honest.size == 4
}

test "three towns have two names, and only those look alike" {
  world = generate(each(1..=20))
  expect world.names.size == 17 and Set.of(world.names.map(name => name.text)).size == 17
  for a in world.names {
    for b in world.names { expect (a.look == b.look) == (a.town == b.town) }
  }
}

test "enough travel makes any map true" (seed: Seed) {
  world = generate(seed)
  expect not world.set_out().is_map_true()
  expedition = wander(world, 1000)
  expect expedition.is_map_true()
  expect expedition.doubled_towns().found == 3
  expect expedition.tall_tales().found == expedition.tall_tales().total
}

test "being astray is measured in days, and a shift of the whole map doesn't count" {
  world = generate(1)
  var spots = List.filled_by(17, name => world.site(name) / 27.0 + 40.0)
  expect world.days_astray(spots) < 0.001

  // Two names move opposite ways, which leaves the center where it was.
  spots[0].x += 8.5
  spots[1].x -= 8.5
  expect world.days_astray(spots).is_near(1.0, 0.001)
}

test "a replay ends at the first road that she couldn't have taken" {
  expect generate(1).replay([6, 9, 0, 22]).journeys.map(journey => journey.road) == [6, 9]
}
