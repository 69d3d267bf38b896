import test_tabs { BrowserTab, css, open_tab, wait }
import ./geometry { distance }
import ./ink
import ./page_helpers {
  days_apart, doubted, drawn_links, open_game, open_saved, points_in, quick_win, reach, roads_out,
  silver_on_57, store_save, tallies, targets, town_at, track, visit, whereabouts,
}
import ./world

with test_tabs

test "the first map shows every name, and the days that each merchant told" {
  tab = open_game()
  land = world.generate(1)
  expect tab.texts(css(".town .name")) == land.names.map(name => name.text)
  expect tab.texts(css(".road .days")) == land.roads.map(road => "{road.rumor.days}")
  expect tallies(tab) == ["0", "0 of 7", "0 of 3"]
  expect whereabouts(tab) == ["Velm", "The town of the blue dome"]
  expect tab.texts(css(".roads-out strong")) == ["Kessock", "Farrow", "Jorvale", "Yarrow", "Corvo"]
}

test "the first journey goes as README.md says" {
  tab = open_game()
  expect roads_out(tab).has("Yarrow: 16 days, says Oda") and tab.count(css(".monster")) == 7
  visit(tab, ["Yarrow"])
  expect tab.texts(css(".traveled .days")) == ["8"] and tallies(tab)[1] == "1 of 7"
  expect tab.count(css(".monster")) == 6 and tab.count(css(".suspect")) == 3
  expect tab.texts(css(".journal li")) == [
    "Day 8. Velm to Yarrow in 8 days. Oda the salt carrier swore it was 16! Something large leaves the sea in a sulk.",
  ]
}

test "from day 0 the page gives the map's number and its fewest days" {
  set_time_limit(120s)
  (seed, fewest) = each((1, 103), (3, 95), (13, 133), (57, 67), (9999, 97), (6442, 108), (434, 106))
  expect targets(open_saved(seed, [])) == ["Map {seed}", "Fewest possible {fewest}"]
}

test "the fewest days don't change as she travels, and follow a change of map" {
  set_time_limit(120s)
  tab = open_saved(1, [20, 17, 2])
  expect targets(tab) == ["Map 1", "Fewest possible 103"]
  store_save(tab, 57, [])
  expect targets(tab) == ["Map 57", "Fewest possible 67"]
}

test "an exaggerated road ends early, and from then on shows its true length" {
  tab = open_game()
  tab.click("east-southeast: Yarrow 16 days, says Oda")
  wait(1.55s)
  expect whereabouts(tab) == ["Bound for Yarrow", "Day 4 of a rumored 16"]
  expect tallies(tab) == ["0", "0 of 7", "0 of 3"]

  wait(6s)
  expect whereabouts(tab)[0] == "Yarrow" and tallies(tab) == ["8", "1 of 7", "0 of 3"]
  expect tab.texts(css(".road.traveled .days")) == ["8"]
  expect tab.is_visible("west-northwest: Velm 8 days, traveled")

  visit(tab, ["Velm"])
  expect tallies(tab) == ["16", "1 of 7", "0 of 3"]
}

test "traveled roads are drawn to the scale on the map, and her pin is on her town" {
  tab = open_game()
  visit(tab, ["Yarrow", "Ilmen"])
  (velm, yarrow, ilmen) = (town_at(tab, "Velm"), town_at(tab, "Yarrow"), town_at(tab, "Ilmen"))
  expect (distance(velm, yarrow) / distance(yarrow, ilmen)).is_near(8.0 / 4.0, 0.01)
  expect days_apart(tab, "Velm", "Yarrow").is_near(8.0, 0.05)
  expect points_in(tab, ".token", "transform") == [ilmen]
}

test "twins become one town, which has the roads of both" {
  tab = open_game()
  visit(tab, ["Farrow", "Korda"])
  expect tab.texts(css(".roads-out strong")) == ["Farrow", "Brannock"]

  visit(tab, ["Farrow", "Velm", "Kessock"])
  expect whereabouts(tab)[0] == "Korda" and tallies(tab) == ["39", "0 of 7", "1 of 3"]
  expect tab.texts(css(".roads-out strong")) == ["Farrow", "Jorvale", "Velm", "Galata", "Brannock"]
  expect tab.count(css(".town")) == 16 and tab.texts(css(".alias")) == ["or Kessock"]
}

test "the roads join the same towns before, during and after a redrawing" {
  tab = open_game()
  land = world.generate(1)
  links = land.roads.map(road => "{land.names[road.from].text}-{land.names[road.to].text}")
  expect drawn_links(tab, ".map") == links

  start = town_at(tab, "Yarrow")
  tab.click("Travel to Yarrow")
  wait(4.6s)
  midway = town_at(tab, "Yarrow")
  expect drawn_links(tab, ".map") == links
  wait(3s)
  expect midway != start and midway != town_at(tab, "Yarrow")
  expect drawn_links(tab, ".map") == links

  visit(tab, ["Jorvale", "Kessock", "Velm", "Farrow", "Korda"])
  expect drawn_links(tab, ".map") == links.map(link => link.replace("Korda", "Kessock"))
}

test "the roads join the same towns while doubts bend the map, one on top of another" {
  set_time_limit(120s)
  tab = open_saved(1, [5, 0, 0, 5, 4])
  links = drawn_links(tab, ".map")
  for name in ["Oda", "Bram", "Oda"] {
    start = town_at(tab, "Yarrow")
    tab.click("Doubt {name}")
    wait(0.8s)
    expect town_at(tab, "Yarrow") != start and drawn_links(tab, ".map") == links
  }
}

// The towns that are shown where a road's line ends.
fn towns_at_end(tab: BrowserTab, road: Int, is_far_end: Bool) -> List<Text> {
  curve = track(tab, ".map", road)
  tab.texts(css(".town[transform='{ink.translate(curve[if is_far_end { 2 } else { 0 }])}'] .name"))
}

test "a doubt while Selvage slides into Pell leaves its roads on one of the two" {
  set_time_limit(120s)
  tab = open_saved(40, [1, 16, 15, 3])
  doubter = if each(false, true) { open_game() } else { tab }
  land = world.generate(40)
  selvage = land.names.find_where(name => name.text == "Selvage") else panic("it's on map 40")
  roads = land.set_out().chart.roads_at(selvage)
  expect roads.size == 2 and whereabouts(tab)[0] == "Norrow" and tallies(tab)[0] == "24"

  reach(tab, "Selvage")
  always(
    () => roads.all(road => {
      towns_at_end(tab, road, land.roads[road].to == selvage)
        .any(town => town is "Selvage" | "Pell")
    }),
    () => {
      wait(0.75s)
      doubter.click("Doubt Cosimo")
      wait(3s)
    },
  )

  expect tallies(tab)[0] == "32" and tallies(tab)[2] == "1 of 3"
  expect doubted(tab) == ["Cosimo"] and tab.count(css(".town")) == 16
  (screen, pell) = (tab.screen(), town_at(tab, "Pell"))
  tab.reload()
  expect tab.screen() == screen and town_at(tab, "Pell") == pell
}

type Interruption = doubt | second_thoughts | other_tab | setting_out | comparing

// The claim in live_map.stet is tested on each frame of these.
test "whatever interrupts a merger, and whenever, every road ends on a town that's shown" {
  set_time_limit(120s)
  tab = open_saved(1, [5, 0, 0, 5])
  reach(tab, "Kessock")
  wait(each(0.3s, 1.3s))
  match each(Interruption.all) {
    :doubt => tab.click("Doubt Oda")
    :second_thoughts => {
      for _ in 0..4 {
        tab.click("Doubt Oda")
        wait(0.6s)
      }
    }
    :other_tab => store_save(tab, 1, [5, 0, 0, 5, 4], doubts: [0])
    :setting_out => {
      tab.click("Doubt Oda")
      tab.press_in("Travel to Galata", "enter")
    }
    :comparing => {
      for button in ["Compare maps", "Back to the road"] { tab.click(button) }
    }
  }

  wait(1s)
  expect drawn_links(tab, ".map").size == 23
  wait(8s)
  expect tab.count(css(".town")) == 16 and drawn_links(tab, ".map").size == 23
}

test "a second click on a road doesn't take it twice" {
  tab = open_game()
  tab.click("Travel to Jorvale")
  wait(1s)
  visit(tab, ["Jorvale"])
  expect whereabouts(tab)[0] == "Jorvale" and tallies(tab)[0] == "6"
}

test "a monster retreats when a tall tale is caught, and not before" {
  tab = open_game()
  visit(tab, ["Jorvale", "Yarrow"])
  expect tab.count(css(".monster")) == 7
  visit(tab, ["Velm"])
  expect tab.count(css(".monster")) == 6
  visit(tab, ["Yarrow"])
  expect tab.count(css(".monster")) == 6
}

test "the journal has the latest journey on top" {
  tab = open_game()
  expect tab.count(css(".journal li")) == 0
  visit(tab, ["Jorvale", "Galata"])
  expect tab.texts(css(".journal li")) == [
    "Day 15. Jorvale to Galata in 9 days, just as Bram the wool factor said.",
    "Day 6. Velm to Jorvale in 6 days, just as Ilse the amber trader said.",
  ]
}

test "nothing that's pressed at random breaks the page" {
  set_time_limit(120s)
  open_game().run_random_steps(60)
}

// Presses Tab until the focus is on the target, and then Enter.
fn choose_by_keys(tab: BrowserTab, target: Str) {
  for _ in 0..20 {
    if not tab.is_focused(target) { tab.press("tab") }
  }

  expect tab.is_focused(target)
  tab.press("enter")
  wait(1s)
}

test "on any screen, the last journey leaves the frame still, and the ending and the atlas fit and work by keys" {
  set_time_limit(180s)
  (width, height) = each((1280, 800), (390, 800), (320, 640))
  tab = open_saved(57, silver_on_57[..10])
  tab.resize(width, height)
  frame = tab.bounding_box(css(".zoomable-frame"))
  reach(tab, "Rushey")
  expect targets(tab)[2] == "Her best 68" and tab.bounding_box(css(".zoomable-frame")) == frame

  wait(4s)
  choose_by_keys(tab, css(".lost-days button"))
  expect tab.texts(css(".plate-last h3")) == ["The map on day 36"]
  expect not tab.overflows_horizontally(css("html"))
  choose_by_keys(tab, "The shortest way")
  expect tab.count(css(".stops li")) == 12 and not tab.overflows_horizontally(css("html"))

  tab.press_in("Atlas", "enter")
  wait(1s)
  atlas = tab.bounding_box(css(".atlas"))
  expect atlas.x >= 0.0 and atlas.x + atlas.width <= F64(width)
  expect not tab.overflows_horizontally(css("html, .atlas, .atlas li"))
  choose_by_keys(tab, "Play again")
  expect tallies(tab)[0] == "0" and tab.is_focused("Atlas")
}

test "neither her best nor the day count moves the map's frame, at any width" {
  set_time_limit(180s)
  fresh = open_tab("/", browser: "another")
  finished = open_saved(1, quick_win + List.filled(200, 16))
  finished.click("Back to the road")
  expect targets(finished).size == 3 and tallies(finished)[0] == "1103"
  for width in [320, 390, 600, 620, 640, 660, 700, 928, 929, 1000, 1200, 1280, 1920] {
    for tab in [fresh, finished] { tab.resize(width, 800) }
    expect finished.bounding_box(css(".zoomable-frame"))
      == fresh.bounding_box(css(".zoomable-frame"))
    expect not finished.overflows_horizontally(css("html, .targets"))
  }
}
