fn rumor(from: Int, to: Int, days: Days) -> Road {
  Road { from, to, teller: 0, rumor: Leg { days, heading: :e } }
}

// Four names in a row.
fn row() -> Chart { Chart(4, [rumor(0, 1, 9), rumor(1, 2, 4), rumor(2, 3, 5)]) }

test "a traveled distance is believed, whether it's shorter or longer than the rumor" {
  var chart = row()
  chart.record(0, Leg { days: 5, heading: :ne })
  chart.record(1, Leg { days: 6, heading: :e })
  expect chart.roads.map(road => road.believed().days) == [5, 6, 5]
  expect chart.roads.map(road => road.rumor.days) == [9, 4, 5]
}

test "a guess outranks a rumor, a traveled distance outranks both, and the rumor is kept" {
  var chart = row()
  for road in [0, 1] { chart.pencil(road, 7) }
  expect chart.standing(0) == :untried
  chart.record(1, Leg { days: 4, heading: :e })
  expect chart.roads.map(road => road.believed().days) == [7, 4, 5]
  expect chart.roads.map(road => road.rumor.days) == [9, 4, 5] and chart.standing(0) == :truthful
}

test "a merged town has the roads of both its names" {
  var chart = row()
  expect chart.roads_at(0) == [0] and chart.roads_at(3) == [2]
  chart.merge(0, 3)
  expect chart.roads_at(0) == [0, 2] and chart.roads_at(3) == [0, 2]
  expect chart.roads_at(1) == [0, 1]
  expect chart.far_end(2, 0) == 2 and chart.far_end(0, 3) == 1
}

test "a third name can join through either of the first two" {
  var chart = row()
  chart.merge(0, 3)
  chart.merge(3, 1)
  expect chart.places == [0, 0, 2, 0]
}
