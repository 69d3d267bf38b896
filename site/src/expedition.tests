// Three towns in a ring, of which the first has two names, 0 and 3. The merchant who told of the
// road from 1 to 2 exaggerated.
fn ring() -> Expedition {
  roads = [(0, 1, 4), (1, 2, 9), (2, 3, 6)].map(((from, to, days)) => {
    Road { from, to, teller: 0, rumor: Leg { days, heading: :e } }
  })

  legs = [4, 5, 6].map(days => Leg { days, heading: :e })
  Expedition(Truth { towns: [0, 1, 2, 0], legs }, roads, 0)
}

fn after(roads: [Int]) -> Expedition {
  var expedition = ring()
  for road in roads { expect expedition.travel(road) }
  expedition
}

test "she can only take a road that the map shows where she stands" {
  var expedition = ring()
  for road in [1, 2, 3, -1] { expect not expedition.travel(road) }
  expect expedition == ring()
}

test "a journey takes the true number of days, and corrects the tale for good" {
  expedition = after([0, 1, 1])
  expect expedition.days_gone() == 14 and expedition.here == 1
  expect expedition.chart.roads[1].believed().days == 5
  expect expedition.journeys.map(journey => journey.is_first_time) == [true, true, false]
  expect expedition.tall_tales() == Tally { found: 1, total: 1 }
  expect after([0]).tall_tales() == Tally { found: 0, total: 1 }
}

test "she knows a town again when she comes to it under another name" {
  expect after([0, 1]).doubled_towns() == Tally { found: 0, total: 1 }
  expect not after([0, 1]).is_map_true()

  expedition = after([0, 1, 2])
  expect expedition.journeys.map(journey => journey.known_as) == [none, none, 0]
  expect expedition.doubled_towns() == Tally { found: 1, total: 1 }
  expect expedition.can_take(0) and expedition.can_take(2) and not expedition.can_take(1)
  expect expedition.is_map_true()
}

test "a town is only recognized once, and then goes by its first name" {
  last = after([0, 1, 2, 2, 2]).journeys[4]
  expect last.known_as is none and last.from == 2 and last.to == 0
}

test "a third name is known by the name that's on the map, and not by the second" {
  leg = Leg { days: 4, heading: :e }
  roads = [(3, 2), (3, 0), (3, 1)].map(((from, to)) => Road { from, to, teller: 0, rumor: leg })
  var expedition = Expedition(Truth { towns: [0, 0, 0, 1], legs: [leg, leg, leg] }, roads, 2)
  for road in [0, 1, 1, 2] { expect expedition.travel(road) }
  expect expedition.journeys.map(journey => (journey.from, journey.to, journey.known_as))
    == [(2, 3, none), (3, 0, 2), (2, 3, none), (3, 1, 2)]
}

test "the score takes in each journey until the map is true, and none after that" {
  expect after([0, 1, 1]).score == Score { days: 14, roads: 2, tall_tales: 1, twins: 0 }
  expect after([0, 1, 2]).score == Score { days: 15, roads: 3, tall_tales: 1, twins: 1 }
  expect after([0, 1, 2, 0, 1]).score == after([0, 1, 2]).score
}
