import random
import ./chart { Chart }
import ./doubt { Doubts }
import ./expedition { Expedition }
import ./route
import ./world { World }

// Takes roads at random, and prefers those that she hasn't traveled.
pub fn wander(land: World, steps: Int, seed: Int = 0) -> Expedition {
  var rng = random.new(seed), expedition = land.set_out()
  for _ in 0..steps {
    roads = expedition.chart.roads_at(expedition.here)
    fresh = roads.filter(road => not expedition.chart.roads[road].is_traveled())
    road = rng.choice(fresh) else rng.choice(roads) else panic("every town has a road")
    expect expedition.travel(road)
  }

  expedition
}

// Goes for the tall tales and the twins in a random order, and stops as soon as the map is true.
// That leaves honest roads untraveled, as a good player does.
pub fn hunt(land: World, seed: Int) -> Expedition {
  var rng = random.new(seed), expedition = land.set_out()
  while not expedition.is_map_true() {
    var plans = List<List<Int>>()
    for i, road in expedition.chart.roads {
      if expedition.is_tall_tale(i) and not road.is_traveled() {
        plans.push(route.roads_to(expedition.chart, expedition.here, :road(i)))
      }
    }

    for name, known in land.names {
      if not expedition.is_visited[name]
          and land.names.count(other => other.town == known.town) > 1 {
        plans.push(route.roads_to(expedition.chart, expedition.here, :town(name)))
      }
    }

    rng.shuffle(edit plans)
    for road in plans.min_by(plan => plan.size / 2)
        else panic("a false map has something to find") {
      expect expedition.travel(road)
    }
  }

  expedition
}

// Each chart that the scribe drew on an expedition, from the first to the last.
pub fn charts_of(land: World, played: Expedition) -> List<Chart> {
  var expedition = land.set_out()
  var charts: List<Chart> = [expedition.chart]
  for journey in played.journeys {
    expect expedition.travel(journey.road)
    if journey.is_first_time { charts.push(expedition.chart) }
  }

  charts
}

// The fewest days from one name to each of the others, by trying every road until nothing improves.
pub fn slow_days(chart: Chart, from: Int) -> List<Int> {
  var days = chart.places.map(place => if place == chart.places[from] { 0 } else { 9999 })
  for _ in 0..days.size {
    for road in chart.roads {
      (a, b) = (chart.places[road.from], chart.places[road.to])
      days[a] = min(days[a], days[b] + road.believed().days)
      days[b] = min(days[b], days[a] + road.believed().days)
    }
  }

  chart.places.map(place => days[place])
}

// The six lowest bits of `choice` say which merchants are doubted.
pub fn doubts_of(choice: Int) -> Doubts {
  Set.of([0, 1, 2, 3, 4, 5].filter(teller => ((choice >> teller) & 1) == 1))
}
