import test_tabs { BrowserTab, css, wait }
import ./page_helpers {
  bronze_on_5, marked_town, open_saved, quick_win, silver_on_57, slow_win, store_save, tallies,
  verdict,
}
import ./world

with test_tabs

fn lines(tab: BrowserTab) -> List<Text> { tab.texts(css(".lost-days li")) }

const slow_lines: List<Text> = [
  "On day 12 she took Farrow to Thole, and lost 8 days. Farrow to Korda would have lost none.",
  "On day 48 she took Velm to Farrow, and lost 6 days. Velm to Kessock would have lost none.",
  "On day 82 she took Korda to Brannock, and lost 4 days. Korda to Farrow would have lost none.",
  "On day 98 she took Ansk to Korda, and lost 7 days. Ansk to Farrow would have lost none.",
]

test "the ending lists each journey that lost days, under the names of the day" {
  set_time_limit(120s)
  expect lines(open_saved(1, slow_win)) == slow_lines
  expect lines(open_saved(57, silver_on_57)) == [
    "On day 36 she took Ravello to Tamsk, and lost 1 day. Ravello to Rushey would have lost none.",
  ]
  expect lines(open_saved(5, bronze_on_5))
    == ["On day 0 she took Ansk to Ravello, and lost 11 days. Ansk to Eskel would have lost none."]
}

test "if she lost nothing there's no list, even if she travels on" {
  set_time_limit(120s)
  expect open_saved(1, quick_win + [16, 16]).count(css(".lost-days")) == 0
}

// The roads that have this class on the second map, each by the names in its tale.
fn roads_marked(tab: BrowserTab, class: Str) -> List<Text> {
  land = world.generate(1)
  List
    .filled_by(land.roads.size, i => i)
    .filter(i => tab.count(css(".plate-last .roads > .{class}:nth-child({i + 1})")) == 1)
    .map(
      i => [land.roads[i].from, land.roads[i].to]
        .map(end => land.names[end].text)
        .sorted()
        .join("-")
    )
}

test "choosing a line shows that moment of her journeys, with the two roads told apart" {
  set_time_limit(120s)
  tab = open_saved(1, slow_win)
  tab.click("The shortest way")
  tab.click(slow_lines[1])
  expect tab.texts(css(".plate-last h3")) == ["The map on day 48"] and marked_town(tab) == ["Velm"]
  expect tab.value("Replay her journeys") == "8"
  expect roads_marked(tab, "taken") == ["Farrow-Velm"]
  expect roads_marked(tab, "better") == ["Kessock-Velm"]
  expect tab.texts(css(".legend li"))
    == ["She took Velm to Farrow.", "Velm to Kessock would have lost none."]

  // The moment stays if she travels on in another tab, and goes when something else is replayed.
  store_save(tab, 1, slow_win + [7])
  expect tallies(tab)[0] == "133" and tab.texts(css(".plate-last h3")) == ["The map on day 48"]
  if each(false, true) {
    tab.click("The shortest way")
  } else {
    tab.type("Replay her journeys", "9")
  }

  expect tab.count(css(".taken, .better, .legend")) == 0
}

test "choosing a line brings the second map and its legend into view, on any screen" {
  set_time_limit(120s)
  tab = open_saved(1, slow_win)
  for (width, height) in [(1280, 800), (390, 800), (320, 640), (800, 390)] {
    tab.resize(width, height)
    wait(1s)
    tab.click(slow_lines[3])
    wait(1s)
    (map, legend) = (tab.bounding_box(css(".plate-last svg")), tab.bounding_box(css(".legend")))
    expect map.y > -1.0 and legend.y + legend.height < F64(height) + 1.0
  }
}

test "journeys after the map came true change neither the verdict nor the lost days" {
  set_time_limit(120s)
  tab = open_saved(1, slow_win)
  before = verdict(tab)
  tab.click("Back to the road")
  tab.press_in("Travel to Galata", "enter")
  wait(5s)
  tab.click("Compare maps")
  expect tallies(tab)[0] == "133" and verdict(tab) == before and lines(tab) == slow_lines
}
