// The page tests play map number 1, which starts in Velm. Its twins are Kessock and Korda, Ulver
// and Corvo, and Brannock and Ansk. Oda and Cosimo exaggerate, and these are their tales:
//
//     Oda:    Velm-Yarrow 16 (really 8), Velm-Corvo 11 (6), Farrow-Thole 11 (7), Sarn-Ulver 14 (7)
//     Cosimo: Farrow-Ansk 11 (7), Durazzo-Ansk 10 (6), Dunmarrow-Brannock 10 (5)
import json
import test_tabs { BrowserTab, becomes_true, css, open_blank_tab, open_tab, wait }
import ./geometry { Point }
import ./world { Seed }

// A low frame rate keeps the tests quick.
pub fn open_game() -> BrowserTab {
  tab = open_tab("/")
  tab.set_frame_rate(4)
  tab
}

// Opens a game on any map, after these roads.
pub fn open_saved(seed: Int, roads: [Int]) -> BrowserTab {
  tab = open_blank_tab()
  store_save(tab, seed, roads)
  tab.visit("/")
  tab.set_frame_rate(4)
  tab
}

// The page hears of this as it would of another tab's save.
pub fn store_save(tab: BrowserTab, seed: Int, roads: [Int], doubts: List<Int> = []) {
  (taken, ticked) = (json.encode(roads.list()), json.encode(doubts))
  tab.store(:local, "expedition", "\{\"seed\":{seed},\"roads\":{taken},\"doubts\":{ticked}}")
}

pub fn start_map(tab: BrowserTab, number: Str) {
  tab.click("New map")
  tab.type("Map number From 1 to 9999", number)
  tab.click("Set out")
}

// The names that a map starts with.
pub fn names_of(seed: Seed) -> List<Text> { world.generate(seed).names.map(name => name.text) }

// Sets out for a neighbor, and waits only until she's there.
pub fn reach(tab: BrowserTab, town: Str) {
  before = tallies(tab)[0]
  tab.press_in("Travel to {town}", "enter")
  expect becomes_true(10s, () => tallies(tab)[0] != before)
}

// Clicks each town on the map in turn, and waits for the journey and the redrawing.
pub fn visit(tab: BrowserTab, towns: [Str]) {
  for town in towns {
    tab.click("Travel to {town}")
    wait(8s)
  }
}

// Takes all seven exaggerated roads, and goes to each twin under both its names. The days are
// 6, 6, 7, 5, 7, 5, 4, 8, then 7, 7, 6, 6, 8, 6, 5, 5, 6, and last 8, 7, 9, which make 128.
pub fn play_to_the_end(tab: BrowserTab) {
  visit(tab, ["Corvo", "Farrow", "Thole", "Ulver", "Sarn", "Ilmen", "Yarrow", "Velm"])
  visit(tab, [
    "Farrow", "Ansk", "Durazzo", "Farrow", "Korda", "Brannock", "Dunmarrow", "Ansk", "Korda",
  ])
  visit(tab, ["Farrow", "Velm", "Kessock"])
}

// A shorter game, which makes the map true in 103 days and ends in Dunmarrow.
pub const quick_win: List<Int> = [10, 22, 21, 18, 19, 2, 0, 0, 1, 15, 14, 17, 20, 4, 13, 16]

// The roads of `play_to_the_end`.
pub const slow_win: List<Int> = [
  20, 17, 2, 19, 18, 21, 22, 10, 5, 14, 15, 1, 0, 13, 16, 16, 13, 0, 5, 4,
]

// Games on other maps, which take 68, 110 and 111 days.
pub const silver_on_57: List<Int> = [5, 5, 4, 3, 14, 13, 1, 0, 17, 20, 12]
pub const silver_on_5: List<Int> = [16, 18, 18, 19, 11, 15, 14, 2, 22, 20, 4, 23, 21, 0, 6, 8]
pub const bronze_on_5: List<Int> = [0, 6, 6, 0, 21, 20, 4, 23, 22, 2, 14, 15, 11, 19, 18, 8]

// The days that the map shows, in the order of the roads.
pub fn shown_days(tab: BrowserTab) -> List<Text> { tab.texts(css(".map .road .days")) }

// The list under the window.
pub fn roads_out(tab: BrowserTab) -> List<Text> {
  days = tab.texts(css(".roads-out .days"))
  towns = tab.texts(css(".roads-out strong"))
  List.filled_by(towns.size, i => "{towns[i]}: {days[i]}")
}

// The merchants whose boxes are ticked.
pub fn doubted(tab: BrowserTab) -> List<Text> {
  tab.texts(css(".merchants strong")).filter(name => tab.is_checked("Doubt {name}"))
}

pub fn verdict(tab: BrowserTab) -> List<Text> { tab.texts(css(".verdict > *")) }

pub fn tallies(tab: BrowserTab) -> List<Text> { tab.texts(css(".tallies dd")) }

pub fn targets(tab: BrowserTab) -> List<Text> { tab.texts(css(".targets div")) }

pub fn whereabouts(tab: BrowserTab) -> List<Text> { tab.texts(css(".whereabouts > *")) }

// The numbers in a transform or a path, in pairs.
pub fn points_in(tab: BrowserTab, selector: Str, attribute: Str) -> List<Point> {
  parse_points(tab.attribute(css(selector), attribute) else panic("{selector} has no {attribute}"))
}

fn parse_points(take text: Text) -> List<Point> {
  for word in ["translate(", ")", "M", "Q", "L", "Z"] { text = text.replace(word, " ") }
  numbers = text.words().list().map(word => word.to_float() else panic("{word} isn't a number"))
  List.filled_by(numbers.size / 2, i => geometry.point(numbers[2 * i], numbers[2 * i + 1]))
}

// The town that her pin marks on the second map of the ending.
pub fn marked_town(tab: BrowserTab) -> List<Text> {
  spot = tab.attribute(css(".plate-last .token"), "transform") else ""
  tab.texts(css(".plate-last .town[transform='{spot}'] .name"))
}

pub fn town_at(tab: BrowserTab, town: Str) -> Point {
  points_in(tab, "[aria-label='Travel to {town}']", "transform")[0]
}

// The start, the bend and the end of a road's line. `map` is the selector of one of the page's
// maps.
pub fn track(tab: BrowserTab, map: Str, road: Int) -> List<Point> {
  points_in(tab, "{map} .roads > :nth-child({road + 1}) .track", "d")
}

// The towns that each road is drawn between, found by where its ends are in the picture.
pub fn drawn_links(tab: BrowserTab, map: Str) -> List<Text> {
  names = tab.texts(css("{map} .town .name"))
  spots = tab.texts(css("{map} .town")).map(label => {
    parse_points(tab.attribute(css("{map} .town", text: label), "transform") else "")[0]
  })

  List.filled_by(tab.count(css("{map} .road")), road => {
    curve = track(tab, map, road)
    [curve[0], curve[2]]
      .map(end => names[spots.find(end) else panic("a road ends nowhere")])
      .join("-")
  })
}

// How long a day is on a map, by the scale that's drawn on it.
pub fn day_length(tab: BrowserTab, map: Str) -> F64 {
  tab.attribute(css("{map} .scale-bar rect:first-child"), "width")?.to_float()
    else panic("{map} has no scale")
}

// How many days apart two towns are drawn.
pub fn days_apart(tab: BrowserTab, from: Str, to: Str) -> F64 {
  geometry.distance(town_at(tab, from), town_at(tab, to)) / day_length(tab, ".map")
}
