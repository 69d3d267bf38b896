import random
import ./chart { Chart }
import ./expedition { Expedition }
import ./world { World }

// Takes roads at random, and prefers those that she hasn't traveled.
pub fn wander(land: World, steps: Int, seed: Int = 0) -> Expedition {
  var rng = random.new(seed), expedition = land.set_out()
  for _ in 0..steps {
    roads = expedition.chart.roads_at(expedition.here)
    fresh = roads.filter(road => not expedition.chart.roads[road].is_traveled())
    road = rng.choice(fresh) else rng.choice(roads) else panic("every town has a road")
    expect expedition.travel(road)
  }

  expedition
}

// Each chart that the scribe drew on an expedition, from the first to the last.
pub fn charts_of(land: World, played: Expedition) -> List<Chart> {
  var expedition = land.set_out()
  var charts: List<Chart> = [expedition.chart]
  for journey in played.journeys {
    expect expedition.travel(journey.road)
    if journey.is_first_time { charts.push(expedition.chart) }
  }

  charts
}
