import test_tabs { BrowserTab, css, open_tab, wait }
import ./lore { Merchant }
import ./page_helpers { open_game, open_saved, quick_win, store_save, visit }

with test_tabs

test "one journey shows what a merchant is worth, and marks his other roads" {
  tab = open_game()
  expect tab.count(css(".road.suspect")) == 0
  visit(tab, ["Jorvale", "Yarrow", "Ilmen", "Yarrow", "Velm"])
  expect tab.texts(css(".merchants .who")) == [
    "Oda exaggerates!", "Bram truthful", "Yusra untried", "Piet untried", "Ilse truthful",
    "Cosimo untried",
  ]
  expect tab.texts(css(".merchants small")).map(text => text.replace(" traveled", ""))
    == ["1 of 4", "2 of 4", "0 of 4", "0 of 4", "1 of 4", "0 of 3"]
  expect tab.texts(css(".road.suspect .days")) == ["11", "14", "11"]
}

test "a merchant's roads are picked out under the pointer, and stay so after a press" {
  tab = open_game()
  tab.hover("Show the roads of Cosimo, untried")
  expect tab.texts(css(".road.picked .days")) == ["11", "10", "10"]
  tab.hover(css("h1"))
  expect tab.count(css(".road.picked")) == 0

  for expected in [4, 0] {
    tab.click("Show the roads of Bram, untried")
    tab.hover(css("h1"))
    expect tab.count(css(".road.picked")) == expected
  }
}

test "a merchant who was under the pointer when the maps were compared isn't picked for good" {
  tab = open_game()
  tab.hover("Show the roads of Bram, untried")
  tab.press_in("Compare maps", "enter")
  tab.hover(css("h1"))
  tab.press_in("Back to the road", "enter")
  tab.press_in("Show the roads of Cosimo, untried", "enter")
  expect tab.texts(css(".road.picked .days")) == ["11", "10", "10"]
}

test "whatever was pointed at, nothing is lit once the table has gone and come back" {
  set_time_limit(120s)
  tab = open_game()
  tab.hover(each("Show the roads of Bram, untried", "Travel to Ilmen"))
  expect tab.count(css(".picked, .traced")) > 0

  // A new map has a table of its own.
  is_new_map = each(false, true)
  if is_new_map { store_save(tab, 2, []) } else { tab.press_in("Compare maps", "enter") }

  tab.hover(css("h1"))
  if not is_new_map { tab.press_in("Back to the road", "enter") }
  expect tab.count(css(".map")) == 1 and tab.count(css(".picked, .traced")) == 0
}

test "the map doesn't jump when Oda is caught" {
  set_time_limit(120s)
  tab = open_game()
  frame = tab.bounding_box(css(".zoomable-frame"))
  visit(tab, ["Corvo"])
  expect tab.texts(css(".merchants .who"))[0] == "Oda exaggerates!"
  expect tab.bounding_box(css(".zoomable-frame")) == frame
}

test "no verdict moves the map's frame or is cut off, at any width" {
  set_time_limit(180s)

  // After these roads, Oda and Cosimo exaggerate, and the others are truthful.
  (untried, judged) = (open_tab("/", browser: "another"), open_saved(1, quick_win[..15]))
  expect judged.count(css(".is-exaggerates")) == 2 and judged.count(css(".is-truthful")) == 4
  for width in [320, 390, 545, 700, 928, 929, 1000, 1248, 1249, 1280, 1366, 1440, 1600, 1920] {
    for tab in [untried, judged] { tab.resize(width, 800) }
    expect judged.bounding_box(css(".zoomable-frame"))
      == untried.bounding_box(css(".zoomable-frame"))

    buttons = judged.bounding_boxes(css(".merchants button"))
    for i, word in judged.bounding_boxes(css(".merchants em")) {
      expect word.x + word.width <= buttons[i].x + buttons[i].width
    }
  }
}

// Whether a part of the page is wholly on a screen of this height, and clear of the parchment.
fn is_beside_map(tab: BrowserTab, part: Str, height: Int) -> Bool {
  (box, map) = (tab.bounding_box(part), tab.bounding_box(css(".map")))
  [box, map].all(it => 0.0 <= it.y and it.y + it.height <= F64(height))
    and not box.overlaps(tab.bounding_box(css(".parchment")))
}

// Scrolls a part to just above the bottom of the screen, or as near to there as the page allows.
fn scroll_to(tab: BrowserTab, part: Str, height: Int) {
  box = tab.bounding_box(part)
  tab.scroll_by(css(".zoomable-buttons"), 0.0, box.y + box.height + 4.0 - F64(height))
}

fn expect_map_beside_boxes(tab: BrowserTab, width: Int, height: Int) {
  tab.resize(width, height)
  scroll_to(tab, css(".porthole"), height)
  expect is_beside_map(tab, css(".porthole"), height)
  for merchant in Merchant.all {
    box = "Doubt {merchant.title}"
    scroll_to(tab, box, height)
    expect is_beside_map(tab, box, height)

    // The click would fail if anything lay over the box.
    (before, was_ticked) = (tab.bounding_box(box), tab.is_checked(box))
    tab.click(box)
    expect tab.is_checked(box) != was_ticked
    expect tab.bounding_box(box) == before and is_beside_map(tab, box, height)
  }

  wait(2s)
  expect is_beside_map(tab, "Doubt Cosimo", height) and not tab.overflows_horizontally(css("html"))
}

test "on a phone she can see the whole map with any box as she ticks it, or with the window" {
  set_time_limit(180s)
  (width, height) = each((320, 640), (390, 800))
  expect_map_beside_boxes(open_saved(1, [5, 2][..each(0, 2)]), width, height)
}

test "so can she on any upright screen, even a square one, in a town with six roads" {
  set_time_limit(180s)
  (width, height) =
    each((320, 1400), (545, 640), (640, 640), (768, 1024), (928, 928), (929, 930), (1024, 1366))
  expect_map_beside_boxes(open_saved(1, [5]), width, height)
}

test "tabbing either way never leaves the focus hidden under the map" {
  set_time_limit(180s)
  tab = open_saved(1, [5])
  tab.resize(320, 640)
  tab.focus("Zoom in")
  for key in ["tab", "shift+tab"] {
    var stops = 0
    while not tab.is_focused(if key == "tab" { "Doubt Cosimo" } else { "Zoom in" }) {
      tab.press(key)
      if tab.count(css(".parchment :focus")) > 0 { continue }
      stops += 1
      expect not tab.bounding_box(css(":focus")).overlaps(tab.bounding_box(css(".parchment")))
    }

    expect stops >= 17  // There are six roads, and each merchant has a button and a box.
  }
}

test "the map is pinned at three fifths of a square screen, and scrolls away on a wide, low one" {
  set_time_limit(120s)
  tab = open_saved(1, [5, 2])
  tab.resize(640, 640)
  scroll_to(tab, "Doubt Cosimo", 640)
  pinned = tab.bounding_box(css(".zoomable-frame"))
  expect pinned.y == 0.0 and pinned.height == 384.0

  tab.resize(800, 390)
  scroll_to(tab, "Doubt Cosimo", 390)
  gone = tab.bounding_box(css(".zoomable-frame"))
  expect gone.y + gone.height <= 0.0
}
