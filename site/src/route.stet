// Plans a way across the map. It goes by what the chart believes, so it can be fooled by a tale.
import ./chart { Chart }

// A town to go to, or a road to go along.
pub type Goal = town(Int) | road(Int)

type Route { roads: List<Int>, days: Int }

// What the player means by choosing something. A neighbor means its own road even when there's a
// quicker way round, since a road that's said to be very long is just the kind that she wants to
// try.
pub fn aim(chart: Chart, from: Int, chosen: Goal) -> Goal {
  :town(to) = chosen else return chosen
  if chart.is_one_place(from, to) { return chosen }
  :road(chart.roads_at(from).first_where(road => chart.meets(road, to)) else return chosen)
}

// The roads to take to a town, or to the nearer end of a road and then along it.
pub fn roads_to(chart: Chart, from: Int, goal: Goal) -> List<Int> {
  match goal {
    :town(to) => quickest(chart, from, to).roads
    :road(road) => {
      a = quickest(chart, from, chart.roads[road].from)
      b = quickest(chart, from, chart.roads[road].to)
      (if a.days <= b.days { a.roads } else { b.roads }) + [road]
    }
  }
}

// This is Dijkstra's search. It works back from the end, so that a tie is settled in the same way
// from every town along the route.
fn quickest(chart: Chart, from: Int, to: Int) -> Route {
  var open: List<(Int, Route)> = [(chart.places[to], Route { roads: [], days: 0 })]
  var settled = Set<Int>()
  loop {
    open.sort_by(((_, route)) => -route.days)
    (place, route) = open.pop() else panic("every town can be reached")
    if place == chart.places[from] { return route }
    if settled.has(place) { continue }
    settled.add(place)
    for road in chart.roads_at(place) {
      days = route.days + chart.roads[road].believed().days
      open.push(
        (chart.places[chart.far_end(road, place)], Route { roads: [road] + route.roads, days })
      )
    }
  }
}
