import test_tabs { BrowserTab, becomes_true, css, open_blank_tab, open_tab, wait }
import ./geometry { distance }
import ./helpers { doubts_of, wander }
import ./lore { Merchant }
import ./page_helpers {
  days_apart, doubted, open_game, open_saved, points_in, quick_win, roads_out, shown_days, tallies,
  targets, town_at, verdict, visit, whereabouts,
}
import ./world { Seed }

test "a guess is half the days, rounded up, and never under 4" {
  told: List<Days> = [4, 5, 7, 8, 9, 10, 11, 16, 21, 22]
  expect told.map(guess) == [4, 4, 4, 4, 5, 5, 6, 8, 11, 11]
}

test "a road that she has traveled keeps its true days, though its teller is doubted" {
  // Oda said 11 of road 2, which is 7, and Bram was right that road 9 is 9.
  chart = pencil_in(world.generate(1).replay([6, 9, 10, 5, 2]).chart, Set.of([0, 1]))
  expect [2, 9].map(road => chart.roads[road].believed().days) == [7, 9]
  expect [18, 8].map(road => chart.roads[road].believed().days) == [7, 5]
}

test "doubts change only the days of their merchants' untraveled roads, and no verdict" (
  seed: Seed,
  steps: u8,
  choice: u8,
) {
  set_time_limit(120s)
  (told, doubts) = (wander(world.generate(seed), steps % 30, seed).chart, doubts_of(choice))
  penciled = pencil_in(told, doubts)
  expect penciled.places == told.places and penciled.roads.size == told.roads.size
  for i, road in told.roads {
    var expected = copy road
    if doubts.has(road.teller) and road.traveled is none {
      expected.guess = max(road.rumor.days - road.rumor.days / 2, 4)
    }

    expect penciled.roads[i] == expected
    if expected.guess is some(days) {
      expect penciled.roads[i].believed() == Leg { ..road.rumor, days }
    }
  }

  for teller in 0..Merchant.all.size { expect penciled.standing(teller) == told.standing(teller) }
}

// The days of map 1 as they were told, apart from some roads that have others.
fn told_but(changes: [(Int, Int)]) -> List<Text> {
  var days: List<Int> = [8, 6, 11, 8, 9, 7, 6, 5, 9, 9, 16, 6, 7, 6, 11, 10, 10, 6, 14, 5, 11, 5, 4]
  for (road, count) in changes { days[road] = count }
  days.map(count => "{count}")
}

const odas_halved: List<(Int, Int)> = [(10, 8), (20, 6), (2, 6), (18, 7)]
const brams_halved: List<(Int, Int)> = [(4, 5), (8, 5), (9, 5), (22, 4)]
const piets_halved: List<(Int, Int)> = [(7, 4), (17, 4), (19, 4), (21, 4)]
const cosimos_halved: List<(Int, Int)> = [(14, 6), (15, 5), (16, 5)]

// Where the towns, their names, the roads, their days, the coast and the sheet are drawn.
fn inking(tab: BrowserTab) -> List<Text?> {
  towns = tab.texts(css(".town .name")).map(town => "[aria-label='Travel to {town}']")
  roads = List.filled_by(23, road => ".roads > :nth-child({road + 1})")
  moved = towns + towns.map(town => "{town} > g:last-child") + roads.map(road => "{road} .days")
  moved.map(part => tab.attribute(css(part), "transform"))
    + (roads.map(road => "{road} .track") + [".map .shore", ".map .paper"]).map(
      part => tab.attribute(css(part), "d")
    )
}

test "doubting Oda halves her roads and bends the map, and counts for nothing else" with test_tabs {
  tab = open_game()
  expect shown_days(tab) == told_but([]) and tab.count(css(".guessed")) == 0
  before = days_apart(tab, "Velm", "Yarrow")
  tab.click("Doubt Oda")
  expect doubted(tab) == ["Oda"] and shown_days(tab) == told_but(odas_halved)
  expect tab.texts(css(".guessed .days")) == ["6", "8", "7", "6"]
  expect roads_out(tab) == [
    "Kessock: 9 days, says Bram", "Farrow: 7 days, says Yusra", "Jorvale: 6 days, says Ilse",
    "Yarrow: 8 days, not Oda’s 16", "Corvo: 6 days, not Oda’s 11",
  ]

  wait(1s)
  midway = days_apart(tab, "Velm", "Yarrow")
  wait(2s)
  expect days_apart(tab, "Velm", "Yarrow") < midway < before
  expect tallies(tab) == ["0", "0 of 7", "0 of 3"] and tab.count(css(".monster")) == 7
  expect tab.texts(css(".merchants .who"))[0] == "Oda untried"
  expect tab.count(css(".suspect, .journal li")) == 0

  tab.click("New map")
  expect tab.is_visible("A new map") and tab.count(css(".warning")) == 0
}

test "a right doubt draws its road shorter, and clearing it puts every town back" with test_tabs {
  set_time_limit(120s)
  tab = open_saved(31, [])
  towns = tab.texts(css(".town .name"))
  (start, before) = (towns.map(town => town_at(tab, town)), days_apart(tab, "Dunmarrow", "Calder"))
  tab.click("Doubt Oda")
  wait(3s)
  expect tab.texts(css(".guessed .days")) == ["4", "7", "4", "5"]
  expect days_apart(tab, "Dunmarrow", "Calder") < min(before, 7.0)

  tab.click("Doubt Oda")
  wait(3s)
  expect towns.map(town => town_at(tab, town)) == start
}

test "her way goes by her doubts, and clearing one puts everything back" with test_tabs {
  set_time_limit(120s)
  tab = open_game()
  start = inking(tab)
  for traced in ["6 9 4", "8 4", "6 9 4"] {
    tab.hover("Travel to Ilmen")
    expect tab.texts(css(".traced .days")).join(" ") == traced
    expect (inking(tab) == start) == doubted(tab).is_empty()
    tab.click("Doubt Oda")
    wait(3s)
  }

  tab.click("Travel to Ilmen")
  wait(20s)
  expect whereabouts(tab)[0] == "Ilmen" and tallies(tab) == ["12", "1 of 7", "0 of 3"]
}

test "a second doubt bends the map on from where it is, and clears by itself" with test_tabs {
  set_time_limit(120s)
  tab = open_game()
  tab.click("Doubt Bram")
  wait(each(0s, 1s))
  midway = inking(tab)
  tab.click("Doubt Piet")
  expect inking(tab) == midway and shown_days(tab) == told_but(brams_halved + piets_halved)
  tab.click("Doubt Piet")
  expect doubted(tab) == ["Bram"] and shown_days(tab) == told_but(brams_halved)

  other = open_tab("/", browser: "another")
  other.set_frame_rate(4)
  other.click("Doubt Bram")
  wait(3s)
  expect inking(tab) == inking(other) and inking(tab) != midway
}

test "a doubt that's cleared after some journeys leaves no trace" with test_tabs {
  set_time_limit(120s)
  tab = open_game()
  for name in ["Oda", "Yusra"] { tab.click("Doubt {name}") }
  visit(tab, ["Farrow", "Korda", "Farrow", "Velm", "Kessock"])
  for name in ["Oda", "Yusra"] { tab.click("Doubt {name}") }

  // The twin that she has just merged away doesn't come back while the map bends.
  always(() => tab.count(css(".town")) == 16, () => wait(3s))
  (cleared, days) = (inking(tab), shown_days(tab))
  tab.close()
  fresh = open_saved(1, [5, 0, 0, 5, 4])
  expect inking(fresh) == cleared and shown_days(fresh) == days
}

test "an exaggerator's roads stay red, and one that she has traveled keeps its days"
    with test_tabs {
  tab = open_saved(1, [5, 2])
  journal = tab.texts(css(".journal li"))
  for name in ["Oda", "Yusra"] { tab.click("Doubt {name}") }
  wait(3s)
  expect tab.texts(css(".traveled .days")) == ["7", "7"]
    and tab.count(css(".traveled.guessed")) == 0
  expect tab.texts(css(".suspect.guessed .days")) == ["8", "7", "6"]
  expect tab.count(css(".suspect")) == 3 and tab.count(css(".monster")) == 6
  expect tab.texts(css(".merchants .who"))[..3]
    == ["Oda exaggerates!", "Bram untried", "Yusra truthful"]
  expect tab.texts(css(".journal li")) == journal and tallies(tab) == ["14", "1 of 7", "0 of 3"]
  expect days_apart(tab, "Farrow", "Thole").is_near(7.0, 0.1)

  tab.hover("Show the roads of Oda, exaggerates!")
  expect tab.texts(css(".picked .days")) == ["7", "8", "7", "6"]
}

test "a save from before there were doubts has none, and doubts catch no tales" with test_tabs {
  tab = open_blank_tab()
  tab.store(:local, "expedition", `{"seed":1,"roads":[6,9,22,21,11,12]}`)
  tab.visit("/")
  tab.set_frame_rate(4)
  expect whereabouts(tab)[0] == "Thole" and doubted(tab) == []
  for name in ["Oda", "Cosimo"] { tab.click("Doubt {name}") }
  wait(3s)
  expect shown_days(tab) == told_but(odas_halved + cosimos_halved)
  expect tallies(tab) == ["37", "0 of 7", "0 of 3"] and targets(tab)[1] == "Fewest possible 103"
}

test "the boxes are locked all along her way, and free once she's at its end" with test_tabs {
  set_time_limit(120s)
  tab = open_game()
  tab.click("Travel to Ilmen")
  always(
    () => tab.is_disabled("Doubt Oda") == (tallies(tab)[0] != "19"),
    () => { expect becomes_true(20s, () => tallies(tab)[0] == "19") },
  )

  // The map is still bending to her last journey.
  tab.click("Doubt Oda")
  wait(3s)
  expect tab.texts(css(".guessed .days")) == ["6", "8", "7", "6"]
  expect points_in(tab, ".token", "transform") == [town_at(tab, "Ilmen")]
}

test "the comparison and the ending show no doubts" with test_tabs {
  set_time_limit(120s)
  tab = open_saved(1, quick_win[..each(3, 16)])
  if tab.is_visible("Compare maps") { tab.click("Compare maps") }
  (screen, coast) = (tab.screen(), tab.attribute(css(".plate-last .shore"), "d"))
  days = tab.texts(css(".days"))
  tab.click("Back to the road")
  for merchant in Merchant.all { tab.click("Doubt {merchant.title}") }
  expect tab.count(css(".guessed")) > 0
  tab.click("Compare maps")
  expect tab.screen() == screen and tab.attribute(css(".plate-last .shore"), "d") == coast
  expect tab.texts(css(".days")) == days and tab.count(css(".guessed")) == 0
}

test "the scribe's advice tells of the boxes" with test_tabs {
  expect open_game().has_text(css(".advice"), "Tick Doubt to halve a merchant’s days.")
}

test "the list reads as before for a traveled road, and where halving changes nothing"
    with test_tabs {
  tab = open_saved(1, [10])
  for name in ["Oda", "Bram"] { tab.click("Doubt {name}") }
  expect roads_out(tab)
    == ["Jorvale: 5 days, not Bram’s 9", "Velm: 8 days, traveled", "Ilmen: 4 days, says Bram"]
}

test "on the way, a road's days are guessed, rumored or known" with test_tabs {
  (taken, town, days) =
    each((0, "Yarrow", "a guessed 8"), (0, "Farrow", "a rumored 7"), (2, "Yarrow", "8"))
  tab = open_saved(1, [10, 10][..taken])

  // She sets out while the map still bends.
  tab.click("Doubt Oda")
  tab.press_in("Travel to {town}", "enter")
  tab.set_frame_rate(10)
  expect becomes_true(2s, () => whereabouts(tab) == ["Bound for {town}", "Day 3 of {days}"])
}

test "if her guess was too short, her pin waits at the road's end until she arrives"
    with test_tabs {
  // Bram was right that Kessock is 9 days away.
  tab = open_game()
  tab.click("Doubt Bram")
  wait(3s)
  (velm, kessock) = (town_at(tab, "Velm"), town_at(tab, "Kessock"))
  tab.click("Travel to Kessock")

  // A day takes 0.42 s, so her guess of 5 runs out after 2.1 s.
  wait(1.3s)
  pin = points_in(tab, ".token", "transform")[0]
  expect (distance(velm, pin) / distance(velm, kessock)).is_near(1.3 / 2.1, 0.05)

  wait(1.5s)
  expect whereabouts(tab) == ["Bound for Kessock", "Day 7 of a guessed 5"]
  always(() => points_in(tab, ".token", "transform") == [town_at(tab, "Kessock")], () => wait(5s))
  expect whereabouts(tab)[0] == "Kessock" and tallies(tab) == ["9", "0 of 7", "0 of 3"]
  expect tab.texts(css(".merchants .who"))[1] == "Bram truthful" and doubted(tab) == ["Bram"]
}

test "on any screen, Tab and Space tick a box, and the frame stays still" with test_tabs {
  set_time_limit(180s)
  (width, height) = each((1280, 800), (390, 800), (320, 640))
  tab = open_game()
  tab.resize(width, height)
  oda = "Show the roads of Oda, untried"
  tab.focus(oda)
  tab.press("tab")
  expect tab.is_focused("Doubt Oda")
  (frame, box) = (tab.bounding_box(css(".zoomable-frame")), tab.bounding_box("Doubt Oda"))
  tab.press("space")
  wait(3s)
  expect doubted(tab) == ["Oda"] and tab.is_focused("Doubt Oda")
  expect tab.attribute(oda, "aria-pressed") == "false" and tab.count(css(".picked")) == 0
  expect tab.bounding_box(css(".zoomable-frame")) == frame and tab.bounding_box("Doubt Oda") == box
  expect not tab.overflows_horizontally(css("html"))
}

test "the longest words for a doubt make the list no taller, at any width" with test_tabs {
  set_time_limit(180s)

  // From Brannock, the list has "Dunmarrow 5 days, not Cosimo’s 10".
  tab = open_saved(1, [5, 0, 13])
  for width in [320, 360, 390, 480, 481, 600, 928, 929, 1280] {
    tab.resize(width, 800)
    tab.press_in("Doubt Cosimo", "space")
    height = tab.bounding_box(css(".roads-out")).height
    expect roads_out(tab).has("Dunmarrow: 5 days, not Cosimo’s 10")
    expect not tab.overflows_horizontally(css("html, .roads-out, .roads-out button"))
    tab.press("space")
    expect doubted(tab) == [] and tab.bounding_box(css(".roads-out")).height == height
  }
}

test "a tap on a box's word ticks it, and doesn't press the merchant" with test_tabs {
  set_time_limit(120s)
  tab = open_blank_tab()
  tab.add_touch_screen()
  tab.resize(360, 740)
  tab.visit("/")
  tab.tap(css(".merchants li:last-child label"))
  expect doubted(tab) == ["Cosimo"] and tab.count(css(".picked")) == 0
  tab.tap("Show the roads of Cosimo, untried")
  expect doubted(tab) == ["Cosimo"] and tab.texts(css(".picked .days")) == ["6", "5", "5"]
}

test "a road that halving leaves as it was is still a guess, until she has traveled it"
    with test_tabs {
  set_time_limit(120s)
  tab = open_saved(1, [10])
  tab.click("Doubt Bram")
  expect tab.texts(css(".guessed .days")) == ["5", "5", "5", "4"]
  expect roads_out(tab).has("Ilmen: 4 days, says Bram")

  tab.press_in("Travel to Ilmen", "enter")
  expect becomes_true(2s, () => whereabouts(tab) == ["Bound for Ilmen", "Day 2 of a guessed 4"])
  wait(8s)
  expect tallies(tab)[0] == "12" and tab.texts(css(".guessed .days")) == ["5", "5", "5"]
  expect tab.texts(css(".journal li"))[0]
    == "Day 12. Yarrow to Ilmen in 4 days, just as Bram the wool factor said."
  expect tab.texts(css(".merchants .who"))[1] == "Bram truthful" and doubted(tab) == ["Bram"]
}

test "a map comes true though she doubts everyone, and her doubts outlast the ending"
    with test_tabs {
  set_time_limit(120s)
  tab = open_saved(1, quick_win[..15])
  expect whereabouts(tab)[0] == "Ansk" and tallies(tab)[0] == "98"
  for merchant in Merchant.all { tab.click("Doubt {merchant.title}") }
  visit(tab, ["Dunmarrow"])
  expect verdict(tab) == ["Nobody could have done it sooner.", "Gold seal"]
  expect tab.count(css(".guessed")) == 0 and targets(tab)[2] == "Her best 103"

  tab.click("Back to the road")
  expect doubted(tab).size == 6
  for road in [3, 5, 6, 7, 8, 9, 11, 12] {
    expect tab.count(css(".roads > :nth-child({road + 1}) .guessed")) == 1
  }

  expect tab.texts(css(".guessed .days")) == ["4", "4", "4", "4", "5", "5", "4", "4"]
}

test "with reduced motion, a guess shows at once, and the map moves in one step after a pause"
    with test_tabs {
  set_time_limit(120s)
  tab = open_game()
  tab.set_reduced_motion(true)
  start = town_at(tab, "Yarrow")
  tab.click("Doubt Oda")
  expect shown_days(tab)[10] == "8"
  wait(0.3s)
  expect town_at(tab, "Yarrow") == start
  wait(0.2s)
  moved = town_at(tab, "Yarrow")
  wait(3s)
  expect moved != start and town_at(tab, "Yarrow") == moved
}
