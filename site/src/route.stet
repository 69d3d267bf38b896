// Plans a way across the map. It goes by what the chart believes, so it can be fooled by a tale.
import ./chart { Chart }

type Route { roads: List<Int>, days: Int }

// The roads to take to a town. If it's a neighbor, that's its own road even when there's a quicker
// way round, since a road that's said to be very long is just the kind that she wants to try.
pub fn to_town(chart: Chart, from: Int, to: Int) -> List<Int> {
  if chart.is_one_place(from, to) { return [] }
  if chart.roads_at(from).first_where(road => chart.meets(road, to)) is some(road) { return [road] }
  quickest(chart, from, to).roads
}

// The roads to take to the nearer end of a road, and then along it.
pub fn along_road(chart: Chart, from: Int, road: Int) -> List<Int> {
  (a, b) =
    (quickest(chart, from, chart.roads[road].from), quickest(chart, from, chart.roads[road].to))
  (if a.days <= b.days { a.roads } else { b.roads }) + [road]
}

// This is Dijkstra's search.
fn quickest(chart: Chart, from: Int, to: Int) -> Route {
  var open: List<(Int, Route)> = [(chart.places[from], Route { roads: [], days: 0 })]
  var settled = Set<Int>()
  loop {
    open.sort_by(((_, route)) => -route.days)
    (place, route) = open.pop() else panic("every town can be reached")
    if place == chart.places[to] { return route }
    if settled.has(place) { continue }
    settled.add(place)
    for road in chart.roads_at(place) {
      days = route.days + chart.roads[road].believed().days
      open.push(
        (chart.places[chart.far_end(road, place)], Route { roads: route.roads + [road], days })
      )
    }
  }
}
