import random
import ./expedition { Expedition }
import ./world { World }

// Takes roads at random, and prefers those that she hasn't traveled.
pub fn wander(land: World, steps: Int, seed: Int = 0) -> Expedition {
  var rng = random.new(seed), expedition = land.set_out()
  for _ in 0..steps {
    roads = expedition.chart.roads_at(expedition.here)
    fresh = roads.filter(road => not expedition.chart.roads[road].is_traveled())
    road = rng.choice(fresh) else rng.choice(roads) else panic("every town has a road")
    expect expedition.travel(road)
  }

  expedition
}
