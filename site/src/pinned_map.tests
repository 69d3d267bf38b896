// On a narrow upright screen, app.css pins the map to the top while the rest scrolls under it.
import test_tabs { BrowserTab, css, wait }
import ./lore { Merchant }
import ./page_helpers { open_saved }

with test_tabs

// Whether a part of the page is wholly on a screen of this height, and clear of the parchment.
fn is_beside_map(tab: BrowserTab, part: Str, height: Int) -> Bool {
  (box, map) = (tab.bounding_box(part), tab.bounding_box(css(".map")))
  [box, map].all(it => 0.0 <= it.y and it.y + it.height <= F64(height))
    and not box.overlaps(tab.bounding_box(css(".parchment")))
}

// Scrolls a part to just above the bottom of the screen, or as near to there as the page allows.
fn scroll_to(tab: BrowserTab, part: Str, height: Int) {
  box = tab.bounding_box(part)
  tab.scroll_by(css(".zoomable-buttons"), 0.0, box.y + box.height + 4.0 - F64(height))
}

fn expect_map_beside_boxes(tab: BrowserTab, width: Int, height: Int) {
  tab.resize(width, height)
  scroll_to(tab, css(".porthole"), height)
  expect is_beside_map(tab, css(".porthole"), height)
  for merchant in Merchant.all {
    box = "Doubt {merchant.title}"
    scroll_to(tab, box, height)
    expect is_beside_map(tab, box, height)

    // The click would fail if anything lay over the box.
    (before, was_ticked) = (tab.bounding_box(box), tab.is_checked(box))
    tab.click(box)
    expect tab.is_checked(box) != was_ticked
    expect tab.bounding_box(box) == before and is_beside_map(tab, box, height)
  }

  wait(2s)
  expect is_beside_map(tab, "Doubt Cosimo", height) and not tab.overflows_horizontally(css("html"))
}

test "on a phone she can see the whole map with any box as she ticks it, or with the window" {
  set_time_limit(180s)
  (width, height) = each((320, 640), (390, 800))
  expect_map_beside_boxes(open_saved(1, [5, 2][..each(0, 2)]), width, height)
}

test "on any upright screen she can see the whole map with a box or the window, in a town with six roads" {
  set_time_limit(180s)
  (width, height) =
    each((320, 1400), (545, 640), (640, 640), (768, 1024), (928, 928), (929, 930), (1024, 1366))
  expect_map_beside_boxes(open_saved(1, [5]), width, height)
}

test "tabbing either way never leaves the focus hidden under the map" {
  set_time_limit(180s)
  tab = open_saved(1, [5])
  tab.resize(320, 640)
  tab.focus("Zoom in")
  for key in ["tab", "shift+tab"] {
    var stops = 0
    while not tab.is_focused(if key == "tab" { "Doubt Cosimo" } else { "Zoom in" }) {
      tab.press(key)
      if tab.count(css(".parchment :focus")) > 0 { continue }
      stops += 1
      expect not tab.bounding_box(css(":focus")).overlaps(tab.bounding_box(css(".parchment")))
    }

    expect stops >= 17  // There are six roads, and each merchant has a button and a box.
  }
}

test "the map is pinned at three fifths of a square screen, and scrolls away on a wide, low one" {
  set_time_limit(120s)
  tab = open_saved(1, [5, 2])
  tab.resize(640, 640)
  scroll_to(tab, "Doubt Cosimo", 640)
  pinned = tab.bounding_box(css(".zoomable-frame"))
  expect pinned.y == 0.0 and pinned.height == 384.0

  tab.resize(800, 390)
  scroll_to(tab, "Doubt Cosimo", 390)
  gone = tab.bounding_box(css(".zoomable-frame"))
  expect gone.y + gone.height <= 0.0
}
