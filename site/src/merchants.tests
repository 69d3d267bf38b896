import test_tabs { css, open_tab, wait }
import ./page_helpers { open_game, open_saved, quick_win, store_save, visit }

with test_tabs

test "one journey shows what a merchant is worth, and marks his other roads" {
  tab = open_game()
  expect tab.count(css(".road.suspect")) == 0
  visit(tab, ["Jorvale", "Yarrow", "Ilmen", "Yarrow", "Velm"])
  expect tab.texts(css(".merchants .who")) == [
    "Oda exaggerates!", "Bram truthful", "Yusra untried", "Piet untried", "Ilse truthful",
    "Cosimo untried",
  ]
  expect tab.texts(css(".merchants small")).map(text => text.replace(" traveled", ""))
    == ["1 of 4", "2 of 4", "0 of 4", "0 of 4", "1 of 4", "0 of 3"]
  expect tab.texts(css(".road.suspect .days")) == ["11", "14", "11"]
}

test "a merchant's roads are picked out under the pointer, and stay so after a press" {
  tab = open_game()
  tab.hover("Show the roads of Cosimo, untried")
  expect tab.texts(css(".road.picked .days")) == ["11", "10", "10"]
  tab.hover(css("h1"))
  expect tab.count(css(".road.picked")) == 0

  for expected in [4, 0] {
    tab.click("Show the roads of Bram, untried")
    tab.hover(css("h1"))
    expect tab.count(css(".road.picked")) == expected
  }
}

test "a merchant who was under the pointer when the maps were compared isn't picked for good" {
  tab = open_game()
  tab.hover("Show the roads of Bram, untried")
  tab.press_in("Compare maps", "enter")
  tab.hover(css("h1"))
  tab.press_in("Back to the road", "enter")
  tab.press_in("Show the roads of Cosimo, untried", "enter")
  expect tab.texts(css(".road.picked .days")) == ["11", "10", "10"]
}

test "whatever was pointed at, nothing is lit once the table has gone and come back" {
  set_time_limit(120s)
  tab = open_game()
  tab.hover(each("Show the roads of Bram, untried", "Travel to Ilmen"))
  expect tab.count(css(".picked, .traced")) > 0

  // A new map has a table of its own.
  is_new_map = each(false, true)
  if is_new_map { store_save(tab, 2, []) } else { tab.press_in("Compare maps", "enter") }

  tab.hover(css("h1"))
  if not is_new_map { tab.press_in("Back to the road", "enter") }
  expect tab.count(css(".map")) == 1 and tab.count(css(".picked, .traced")) == 0
}

test "the map doesn't jump when Oda is caught" {
  set_time_limit(120s)
  tab = open_game()
  frame = tab.bounding_box(css(".zoomable-frame"))
  visit(tab, ["Corvo"])
  expect tab.texts(css(".merchants .who"))[0] == "Oda exaggerates!"
  expect tab.bounding_box(css(".zoomable-frame")) == frame
}

test "no verdict moves the map's frame or is cut off, at any width" {
  set_time_limit(180s)

  // After these roads, Oda and Cosimo exaggerate, and the others are truthful.
  (untried, judged) = (open_tab("/", browser: "another"), open_saved(1, quick_win[..15]))
  expect judged.count(css(".is-exaggerates")) == 2 and judged.count(css(".is-truthful")) == 4
  for width in [320, 390, 545, 700, 928, 929, 1000, 1248, 1249, 1280, 1366, 1440, 1600, 1920] {
    for tab in [untried, judged] { tab.resize(width, 800) }
    expect judged.bounding_box(css(".zoomable-frame"))
      == untried.bounding_box(css(".zoomable-frame"))

    buttons = judged.bounding_boxes(css(".merchants button"))
    for i, word in judged.bounding_boxes(css(".merchants em")) {
      expect word.x + word.width <= buttons[i].x + buttons[i].width
    }
  }
}
