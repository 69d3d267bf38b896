// Reads whole maps back from the page, and compares them with a plain model of the three rules. The
// model knows only the world and the roads that she took, and shares no code with the chart.
import test_tabs { BrowserTab, css, wait }
import ./geometry { distance }
import ./helpers { hunt }
import ./lore { Merchant }
import ./page_helpers { day_length, drawn_links, open_saved, points_in, track }
import ./world

with test_tabs

// The names that she has been to, in order.
fn names_met(land: World, roads: [Int]) -> List<Int> {
  var met: List<Int> = [land.home]
  for road in roads.map(road => land.roads[road]) {
    town = land.names[met[met.size - 1]].town
    met.push(if land.names[road.from].town == town { road.to } else { road.from })
  }

  met
}

// A name that she has been to gives way to the first that she heard in its town.
fn shown_name(land: World, roads: [Int], name: Int) -> Text {
  met = names_met(land, roads)
  first = met.first_where(other => land.names[other].town == land.names[name].town) else name
  land.names[if met.has(name) { first } else { name }].text
}

fn model_links(land: World, roads: [Int]) -> List<Text> {
  land.roads.map(road => "{shown_name(land, roads, road.from)}-{shown_name(land, roads, road.to)}")
}

fn expect_map(tab: BrowserTab, map: Str, land: World, roads: [Int]) {
  shown = List.filled_by(land.names.size, name => shown_name(land, roads, name))
  expect tab.texts(css("{map} .town .name")).sorted() == Set.of(shown).keys().sorted()
  expect drawn_links(tab, map) == model_links(land, roads)
  expect tab.count(css("{map} .road.traveled")) == Set.of(roads).size

  labels = tab.texts(css("{map} .road .days"))
  day = day_length(tab, map)
  for i, tale in land.roads {
    if roads.has(i) {
      days = land.country.ways[i].leg.days
      curve = track(tab, map, i)
      expect labels[i] == "{days}" and (distance(curve[0], curve[2]) / day).is_near(F64(days), 0.1)
      (drawn, walked) =
        (curve[2] - curve[0], geometry.toward(land.country.ways[i].leg.heading.radians()))
      expect drawn.dot(walked) > drawn.cross(walked).abs()
    } else {
      expect labels[i] == "{tale.rumor.days}"
    }
  }
}

test "on any map, the roads stay on their towns before, during and after each merger" {
  set_time_limit(120s)
  land = world.generate(each(2, 1167, 2897, 9999))
  played = hunt(land, 0)
  (journeys, roads) = (played.journeys, played.roads_taken())
  expect journeys.count(journey => journey.known_as is not none) == 3
  for i, journey in journeys {
    if journey.known_as is none { continue }
    tab = open_saved(land.seed, roads[..i])
    expect_map(tab, ".map", land, roads[..i])

    // The second name is still on the map, and halfway to the first.
    start = track(tab, ".map", journey.road)
    tab.click("Travel to {land.names[journey.to].text}")
    wait(420ms * journey.days + 1.3s)
    midway = track(tab, ".map", journey.road)
    expect drawn_links(tab, ".map") == model_links(land, roads[..i])

    wait(1.2s)
    expect midway != start and midway != track(tab, ".map", journey.road)
    expect_map(tab, ".map", land, roads[..i + 1])
    tab.close()
  }
}

test "the two maps of the ending have every road, between the right towns and with its days" {
  set_time_limit(120s)
  land = world.generate(each(1, 2897))
  roads = hunt(land, 0).roads_taken()
  tab = open_saved(land.seed, roads)
  expect_map(tab, ".plate-first", land, [])
  expect_map(tab, ".plate-last", land, roads)

  tab.type("Replay her journeys", "9")
  expect_map(tab, ".plate-last", land, roads[..9])
}

test "the reckoning has each traveled road once, as she first took it, under the names on the map" {
  set_time_limit(120s)
  land = world.generate(each(2, 2897))
  roads = hunt(land, 0).roads_taken()
  met = names_met(land, roads)
  var rows = List<Text>()
  for i, road in roads {
    if roads[..i].has(road) { continue }
    trip = met[i..i + 2].map(name => shown_name(land, roads, name)).join(" to ")
    (rumored, traveled) = (land.roads[road].rumor.days, land.country.ways[road].leg.days)
    teller = Merchant.all[land.roads[road].teller].title
    rows.push("{trip}, {teller}, {rumored}, {traveled}, {rumored - traveled}")
  }

  cells = open_saved(land.seed, roads).texts(css(".ledger tbody td"))
  expect cells.chunks(5).map(row => row.join(", ")).sorted() == rows.sorted()
}

fn middle_of(curve: [Point]) -> Point { (curve[0] + curve[1] * 2.0 + curve[2]) / 4.0 }

test "a rumor's days don't cover those of a traveled road that it crosses" {
  set_time_limit(120s)
  tab = open_saved(415, [4, 8, 11, 9, 1, 10, 9, 1, 10, 10, 10, 11, 7, 0, 15, 16, 6, 5, 13, 12, 3])
  roads = [6, 17].map(road => ".roads > :nth-child({road + 1})")
  expect roads.map(road => tab.count(css("{road} .traveled"))) == [1, 0]

  // Each disc is 19 across, and these two would overlap in the middles of their roads.
  (traveled, rumored) = (track(tab, ".map", 6), track(tab, ".map", 17))
  expect geometry.do_cross(traveled[0], traveled[2], rumored[0], rumored[2])
  expect distance(middle_of(traveled), middle_of(rumored)) < 19.0

  discs = roads.map(road => points_in(tab, "{road} .days", "transform")[0])
  expect distance(discs[0], discs[1]) >= 19.0
}

test "a short road's days aren't hidden under a long name" {
  set_time_limit(120s)
  tab = open_saved(105, [])
  name = tab.bounding_box(css(".town .name", text: "Dunmarrow"))
  disc = tab.bounding_box(css(".roads > :nth-child(10) .days circle"))
  (x, y) = (disc.x + disc.width / 2.0, disc.y + disc.height / 2.0)
  expect not (name.x < x < name.x + name.width and name.y < y < name.y + name.height)
}
