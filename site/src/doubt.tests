import ./helpers { doubts_of, wander }
import ./lore { Merchant }
import ./world { Seed }

test "a guess is half the days, rounded up, and never under 4" {
  told: List<Days> = [4, 5, 7, 8, 9, 10, 11, 16, 21, 22]
  expect told.map(guess) == [4, 4, 4, 4, 5, 5, 6, 8, 11, 11]
}

test "a road that she has traveled keeps its true days, though its teller is doubted" {
  // Oda said 11 of road 2, which is 7, and Bram was right that road 9 is 9.
  chart = pencil_in(world.generate(1).replay([6, 9, 10, 5, 2]).chart, Set.of([0, 1]))
  expect [2, 9].map(road => chart.roads[road].believed().days) == [7, 9]
  expect [18, 8].map(road => chart.roads[road].believed().days) == [7, 5]
}

test "doubts change only the days of their merchants' untraveled roads, and no verdict" (
  seed: Seed,
  steps: u8,
  choice: u8,
) {
  set_time_limit(120s)
  (told, doubts) = (wander(world.generate(seed), steps % 30, seed).chart, doubts_of(choice))
  penciled = pencil_in(told, doubts)
  expect penciled.places == told.places and penciled.roads.size == told.roads.size
  for i, road in told.roads {
    var expected = copy road
    if doubts.has(road.teller) and road.traveled is none {
      expected.rumor.days = max(road.rumor.days - road.rumor.days / 2, 4)
    }

    expect penciled.roads[i] == expected
  }

  for teller in 0..Merchant.all.size { expect penciled.standing(teller) == told.standing(teller) }
}
