import ./helpers { slow_days, wander }
import ./world

test "a route can be followed to its town, and none is quicker unless that's a neighbor" {
  start = wander(world.generate(each(1..=4)), each(0, 15))
  for town, fewest in slow_days(start.chart, start.here) {
    roads = roads_to(start.chart, start.here, aim(start.chart, start.here, :town(town)))
    expect roads.size == 1 or roads.sum(road => start.chart.roads[road].believed().days) == fewest

    var expedition = copy start
    for road in roads { expect expedition.travel(road) }
    expect expedition.chart.is_one_place(expedition.here, town)
  }
}

test "a route to a road can be followed, and takes that road once, at its end" {
  start = wander(world.generate(each(1..=4)), each(0, 15))
  for wanted in 0..start.chart.roads.size {
    roads = roads_to(start.chart, start.here, :road(wanted))
    expect roads.find(wanted) == roads.size - 1

    var expedition = copy start
    for road in roads { expect expedition.travel(road) }
  }
}

test "a neighbor is reached by its own road, though there's a quicker way round" {
  // Velm to Yarrow is said to be 16 days, and by way of Jorvale it's 15.
  chart = world.generate(1).set_out().chart
  expect aim(chart, 7, :town(9)) == :road(10) and roads_to(chart, 7, :town(9)) == [6, 9]
}

test "she keeps to the route that was traced, even in a tie, unless two towns merge" {
  start = wander(world.generate(each(1..=12)), each(0, 15))
  goals = List.filled_by(start.chart.places.size, town => Goal.town(town))
    + List.filled_by(start.chart.roads.size, road => Goal.road(road))
  for goal in goals {
    traced = roads_to(start.chart, start.here, goal)
    var expedition = copy start
    for i, road in traced {
      if expedition.chart.places != start.chart.places { break }
      expect roads_to(expedition.chart, expedition.here, goal) == traced[i..]
      expect expedition.travel(road)
    }
  }
}
