import json
import test_tabs { css, wait }
import ./game { Saved }
import ./helpers { hunt, slow_days }
import ./page_helpers { open_game, open_saved, tallies }
import ./world { Seed }

with test_tabs

test "with reduced motion, a journey is over in a moment" {
  set_time_limit(120s)
  tab = open_game()
  tab.set_reduced_motion(true)
  tab.click("Travel to Yarrow")
  wait(1s)
  expect tallies(tab) == ["8", "1 of 7", "0 of 3"] and tab.count(css(".monster")) == 6
}

// She sets out on a journey that will catch a tall tale or merge two twins. On the way, she's sent
// to the town that this news will bring nearest.
test "after any news, she goes on by the quickest way that the redrawn map has" {
  set_time_limit(120s)
  seed: Seed = each(2, 53, 1288, 9999)
  is_merger = each(false, true)
  land = world.generate(seed)
  roads = hunt(land, seed).roads_taken()
  taken = List.filled_by(roads.size, i => i).first_where(i => {
    after = land.replay(roads[..i + 1])
    (if is_merger { after.doubled_towns() } else { after.tall_tales() }).found == 1
  }) else panic("a whole game has both kinds of news")

  before = land.replay(roads[..taken])
  var traveler = land.replay(roads[..taken + 1])
  stop = traveler.here
  (expected, learned) = (slow_days(before.chart, stop), slow_days(traveler.chart, stop))

  // A neighbor is reached by its own road, whether or not that's quickest.
  far_towns = Set.of(before.chart.places).keys().filter(town => {
    not before.chart.roads_at(stop).any(road => before.chart.meets(road, town))
  })

  town = far_towns.max_by(far => expected[far] - learned[far]) else panic("some town is far")
  tab = open_saved(seed, roads[..taken])
  tab.press_in("Travel to {land.names[before.chart.places[stop]].text}", "enter")
  tab.press_in("Travel to {land.names[town].text}", "enter")
  wait(60s)

  stored = json.decode<Saved>(tab.stored(:local, "expedition") else "")
  expect stored.roads[..taken + 1] == roads[..taken + 1]
  for road in stored.roads[taken + 1..] {
    left = slow_days(traveler.chart, town)
    (from, days) = (traveler.here, traveler.chart.roads[road].believed().days)
    expect traveler.travel(road) and left[from] == days + left[traveler.here]
  }

  expect traveler.chart.is_one_place(traveler.here, town) or traveler.is_map_true()
}
