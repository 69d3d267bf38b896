import ./helpers { slow_days, wander }
import ./world

test "a route can be followed to its town, and none is quicker unless that's a neighbor" {
  start = wander(world.generate(each(1..=4)), each(0, 15))
  for town, fewest in slow_days(start.chart, start.here) {
    roads = to_town(start.chart, start.here, town)
    expect roads.size == 1 or roads.sum(road => start.chart.roads[road].believed().days) == fewest

    var expedition = copy start
    for road in roads { expect expedition.travel(road) }
    expect expedition.chart.is_one_place(expedition.here, town)
  }
}

test "a route to a road can be followed, and takes that road once, at its end" {
  start = wander(world.generate(each(1..=4)), each(0, 15))
  for wanted in 0..start.chart.roads.size {
    roads = along_road(start.chart, start.here, wanted)
    expect roads.find(wanted) == roads.size - 1

    var expedition = copy start
    for road in roads { expect expedition.travel(road) }
  }
}

test "a neighbor is reached by its own road, though there's a quicker way round" {
  // Velm to Yarrow is said to be 16 days, and by way of Jorvale it's 15.
  chart = world.generate(1).set_out().chart
  expect to_town(chart, 7, 9) == [10] and quickest(chart, 7, 9).roads == [6, 9]
}
