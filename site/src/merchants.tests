import test_tabs { css }
import ./page_helpers { open_game, visit }

with test_tabs

test "one journey shows what a merchant is worth, and marks his other roads" {
  tab = open_game()
  expect tab.count(css(".road.suspect")) == 0
  visit(tab, ["Jorvale", "Yarrow", "Ilmen", "Yarrow", "Velm"])
  expect tab.texts(css(".merchants .who")) == [
    "Oda exaggerates!", "Bram truthful", "Yusra untried", "Piet untried", "Ilse truthful",
    "Cosimo untried",
  ]
  expect tab.texts(css(".merchants small")).map(text => text.replace(" traveled", ""))
    == ["1 of 4", "2 of 4", "0 of 4", "0 of 4", "1 of 4", "0 of 3"]
  expect tab.texts(css(".road.suspect .days")) == ["11", "14", "11"]
}

test "a merchant's roads are picked out under the pointer, and stay so after a press" {
  tab = open_game()
  tab.hover("Show the roads of Cosimo, untried")
  expect tab.texts(css(".road.picked .days")) == ["11", "10", "10"]
  tab.hover(css("h1"))
  expect tab.count(css(".road.picked")) == 0

  for expected in [4, 0] {
    tab.click("Show the roads of Bram, untried")
    tab.hover(css("h1"))
    expect tab.count(css(".road.picked")) == expected
  }
}

test "a merchant who was under the pointer when the maps were compared isn't picked for good" {
  tab = open_game()
  tab.hover("Show the roads of Bram, untried")
  tab.press_in("Compare maps", "enter")
  tab.hover(css("h1"))
  tab.press_in("Back to the road", "enter")
  tab.press_in("Show the roads of Cosimo, untried", "enter")
  expect tab.texts(css(".road.picked .days")) == ["11", "10", "10"]
}

test "whatever was pointed at, nothing is lit once the table has gone and come back" {
  set_time_limit(120s)
  tab = open_game()
  tab.hover(each("Show the roads of Bram, untried", "Travel to Ilmen"))
  expect tab.count(css(".picked, .traced")) > 0

  // A new map has a table of its own.
  is_new_map = each(false, true)
  if is_new_map {
    tab.store(:local, "expedition", `{"seed":2,"roads":[]}`)
  } else {
    tab.press_in("Compare maps", "enter")
  }

  tab.hover(css("h1"))
  if not is_new_map { tab.press_in("Back to the road", "enter") }
  expect tab.count(css(".map")) == 1 and tab.count(css(".picked, .traced")) == 0
}

test "the map doesn't jump when Oda is caught" {
  set_time_limit(120s)
  tab = open_game()
  frame = tab.bounding_box(css(".zoomable-frame"))
  visit(tab, ["Corvo"])
  expect tab.texts(css(".merchants .who"))[0] == "Oda exaggerates!"
  expect tab.bounding_box(css(".zoomable-frame")) == frame
}
