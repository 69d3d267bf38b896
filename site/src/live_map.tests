import test_tabs { BrowserTab, css, open_blank_tab, wait }
import ./geometry { distance }
import ./page_helpers { open_game, open_saved, points_in, tallies, town_at, visit, whereabouts }

with test_tabs

test "the way to a far town is traced under the pointer, and followed on a click" {
  tab = open_game()
  tab.hover("Travel to Ilmen")
  expect tab.texts(css(".traced .days")) == ["6", "9", "4"]
  tab.click("Travel to Ilmen")
  wait(20s)
  expect whereabouts(tab)[0] == "Ilmen"
    and tallies(tab)[0] == "19"
    and tab.count(css(".traced")) == 0
}

test "she can stop short, but finishes the road that she's on" {
  tab = open_game()
  tab.click("Travel to Ilmen")
  wait(1s)
  tab.click("Stop at Jorvale")
  wait(20s)
  expect whereabouts(tab) == ["Jorvale", "The town of the blue watchtower"]
    and tallies(tab)[0] == "6"
}

test "a change of mind, on the road or while the map bends, starts from her next town" {
  tab = open_game()
  tab.click("Travel to Ilmen")
  wait(each(1s, 3.5s))
  tab.click("Travel to Galata")
  wait(20s)
  expect whereabouts(tab)[0] == "Galata" and tallies(tab)[0] == "15"
}

test "a click on a far road takes her along it" {
  tab = open_game()
  tab.click(css(".roads > :nth-child(16) .days"))
  wait(20s)
  expect whereabouts(tab)[0] == "Ansk" and tallies(tab) == ["19", "1 of 7", "0 of 3"]
}

test "clicking her own town, or the road that she's on, takes no extra days" {
  tab = open_game()
  tab.click("Travel to Velm")
  for _ in 0..2 {
    tab.click(css(".road .days", text: "16"))
    wait(1s)
  }

  wait(20s)
  expect whereabouts(tab)[0] == "Yarrow" and tallies(tab)[0] == "8"
}

test "the list of roads takes no presses while she's on the way" {
  tab = open_game()
  tab.press_in("south-southwest: Jorvale 6 days, says Ilse", "enter")
  wait(1s)
  expect tab.is_disabled("south-southwest: Jorvale 6 days, says Ilse")
  tab.press("enter")
  wait(20s)
  expect whereabouts(tab)[0] == "Jorvale" and tallies(tab)[0] == "6"
}

test "a town can be chosen from the keyboard" {
  tab = open_game()
  tab.press_in("Travel to Farrow", each("enter", "space"))
  wait(8s)
  expect whereabouts(tab)[0] == "Farrow"
}

test "the page fits a phone, where a tap on a town sets her off" {
  set_time_limit(120s)
  tab = open_blank_tab()
  tab.add_touch_screen()
  tab.resize(360, 740)
  tab.visit("/")
  tab.set_frame_rate(4)
  tab.tap("Travel to Jorvale")
  wait(6s)
  expect whereabouts(tab)[0] == "Jorvale" and not tab.overflows_horizontally(css("html"))
  tab.tap("Compare maps")
  expect tab.is_visible("The map so far") and not tab.overflows_horizontally(css("html"))
}

test "on an exaggerated road, her pin has gone only as far as her days would take it" {
  tab = open_game()
  (velm, yarrow) = (town_at(tab, "Velm"), town_at(tab, "Yarrow"))
  tab.click("Travel to Yarrow")

  // This is about the fifth day of a rumored sixteen.
  wait(2.1s)
  pin = points_in(tab, ".token", "transform")[0]
  expect (distance(velm, pin) / distance(velm, yarrow)).is_near(5.0 / 16.0, 0.05)
}

// How much of the way from one town to another her pin has gone.
fn pin_share(tab: BrowserTab, from: Str, to: Str) -> F64 {
  pin = points_in(tab, ".token", "transform")[0]
  distance(town_at(tab, from), pin) / distance(town_at(tab, from), town_at(tab, to))
}

test "on the way back along a caught tall tale, her pin goes by the true days" {
  tab = open_game()
  visit(tab, ["Yarrow"])
  tab.click("Travel to Velm")

  // The eight days take 1.04 s.
  wait(0.8s)
  expect pin_share(tab, "Yarrow", "Velm").is_near(0.8 / 1.04, 0.05)
}

test "her pin starts from a merged town, on a road that was told under its other name" {
  tab = open_game()
  visit(tab, ["Farrow", "Korda", "Farrow", "Velm", "Kessock"])
  tab.click("Travel to Brannock")
  wait(0.55s)
  expect 0.0 < pin_share(tab, "Korda", "Brannock") < 0.3
}

test "a redrawing takes a town steadily from its old spot to its new one" {
  tab = open_game()
  start = town_at(tab, "Yarrow")
  tab.click("Travel to Yarrow")
  wait(3.5s)
  var moved = List<F64>()
  for _ in 0..5 {
    moved.push(distance(start, town_at(tab, "Yarrow")))
    wait(0.5s)
  }

  expect moved == moved.sorted() and moved[0] == 0.0 and 0.0 < moved[1] < moved[2] < moved[4]
}

test "each town is drawn with its own roofs, and each road's arrow points away from her" {
  tab = open_game()
  for (town, paint) in [("Velm", "blue"), ("Kessock", "red"), ("Korda", "red"), ("Corvo", "gold")] {
    expect tab.count(css("[aria-label='Travel to {town}'] .paint-{paint}")) == 1
  }

  // The road to Kessock was told from Kessock, as running east.
  expect tab.attribute(css(".roads-out li:first-child path"), "transform") == "rotate(270.0)"
}

test "a town that's chosen on an exaggerated road is reached by that road's true days" {
  tab = open_game()
  tab.click("Travel to Yarrow")
  wait(1s)
  tab.click("Travel to Farrow")
  wait(20s)

  // Back through Velm is 8 and 7 days. Round by Jorvale is 22, which only beats the rumor.
  expect whereabouts(tab)[0] == "Farrow" and tallies(tab)[0] == "23"
}

test "she stops at the town that was chosen, though she comes to it under another name" {
  tab = open_saved(1, [20, 17, 2])
  tab.click("Travel to Ulver")
  wait(1s)
  tab.click("Travel to Corvo")
  wait(20s)
  expect whereabouts(tab)[0] == "Corvo" and tallies(tab) == ["24", "2 of 7", "1 of 3"]
}

test "the way to a far town is traced from the keyboard too" {
  tab = open_game()
  tab.focus("Travel to Ilmen")
  expect tab.texts(css(".traced .days")) == ["6", "9", "4"]
}

test "for every town, the focus traces just what the pointer does, and only while it's there" {
  set_time_limit(120s)
  tab = open_saved(1, [20, 17, 2, 19])
  for town in tab.texts(css(".town .name")) {
    tab.hover("Travel to {town}")
    pointed = tab.texts(css(".traced .days"))
    tab.hover(css("h1"))
    tab.focus("Travel to {town}")
    expect tab.texts(css(".traced .days")) == pointed and pointed.is_empty() == (town == "Corvo")
    tab.focus("New map")
    expect tab.count(css(".traced")) == 0
  }
}

test "a twin that had the focus leaves no trace once it's merged away" {
  tab = open_saved(1, [20, 17, 2])
  tab.press_in("Travel to Ulver", "enter")
  wait(8s)
  tab.press_in(css(".roads-out button", text: "Farrow 6 days, traveled"), "enter")
  wait(8s)
  expect whereabouts(tab)[0] == "Farrow" and tab.count(css(".traced")) == 0
}

test "Tab goes from each town straight to the next, and stops on nothing else in the map" {
  set_time_limit(120s)
  tab = open_game()

  // Measuring moves the test to Chromium, which has its own idea of what Tab stops on.
  expect tab.bounding_box(css(".map")).width > 0.0
  tab.focus(css(".zoomable-frame"))
  for town in tab.texts(css(".town .name")) {
    tab.press("tab")
    expect tab.is_focused("Travel to {town}")
  }

  tab.press("tab")
  expect tab.is_focused("Zoom in")
}
