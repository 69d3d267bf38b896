import test_tabs { BoundingBox, BrowserTab, css, wait }
import ./page_helpers { open_game, open_saved, quick_win, tallies, whereabouts }

with test_tabs

// Where the map is, from the corner of its frame.
fn map_in_frame(tab: BrowserTab) -> BoundingBox {
  (map, frame) = (tab.bounding_box(css(".map")), tab.bounding_box(css(".zoomable-frame")))
  BoundingBox { ..map, x: map.x - frame.x, y: map.y - frame.y }
}

// Whether a town and its name are inside the frame, and not under the buttons.
fn is_in_view(tab: BrowserTab, town: Str) -> Bool {
  (box, frame) = (tab.bounding_box("Travel to {town}"), tab.bounding_box(css(".zoomable-frame")))
  frame.x <= box.x
    and box.x + box.width <= frame.x + frame.width
    and frame.y <= box.y
    and box.y + box.height <= frame.y + frame.height
    and not box.overlaps(tab.bounding_box(css(".zoomable-buttons")))
}

fn tab_to(tab: BrowserTab, town: Str) {
  tab.press("tab")
  wait(0.5s)
  expect tab.is_focused("Travel to {town}")
}

test "tabbing to Dunmarrow on a zoomed map brings it into view, and the whole map stays still" {
  set_time_limit(120s)
  tab = open_game()
  towns = tab.texts(css(".town .name"))
  for _ in 0..2 { tab.click("Zoom in") }
  wait(1s)
  zoomed = map_in_frame(tab)
  expect not is_in_view(tab, "Dunmarrow")
  tab.focus(css(".zoomable-frame"))
  for town in towns[..5] { tab_to(tab, town) }
  expect is_in_view(tab, "Dunmarrow") and map_in_frame(tab).width.is_near(zoomed.width, 0.01)
  expect whereabouts(tab)[0] == "Velm" and tallies(tab)[0] == "0"

  tab.click("Show all")
  wait(1s)
  whole = map_in_frame(tab)
  tab.focus(css(".zoomable-frame"))
  for town in towns {
    tab_to(tab, town)
    expect map_in_frame(tab) == whole
  }
}

test "tabbing pans just when a town isn't wholly in view, on any screen and at any zoom" {
  set_time_limit(180s)
  (width, height, zooms) =
    each((1280, 800, 1), (800, 390, 2), (390, 800, 2), (1900, 650, 1), (1000, 1100, 2))
  tab = open_saved(1, quick_win[..15])
  tab.resize(width, height)
  for _ in 0..zooms { tab.click("Zoom in") }
  wait(1s)
  tab.focus(css(".zoomable-frame"))
  for town in tab.texts(css(".town .name")) {
    (before, was_in_view) = (map_in_frame(tab), is_in_view(tab, town))
    tab_to(tab, town)
    expect is_in_view(tab, town) and map_in_frame(tab).width.is_near(before.width, 0.01)
    after = map_in_frame(tab)
    expect (after.x.is_near(before.x, 0.01) and after.y.is_near(before.y, 0.01)) == was_in_view

    // The map isn't pulled in from the frame's edge, and the page isn't scrolled away from the
    // town.
    box = tab.bounding_box("Travel to {town}")
    expect after.x < 0.01 and after.y < 0.01
    expect was_in_view or 0.0 <= box.y <= F64(height) - box.height
  }
}

test "a click on a town whose name is cut off pans nothing" {
  set_time_limit(120s)
  tab = open_game()
  tab.click("Zoom in")
  wait(1s)

  // The map is dragged until the frame's left edge runs through Farrow's name.
  (frame, name) = (css(".zoomable-frame"), css(".town .name", text: "Farrow"))
  tab.point_at(frame, 700.0, 20.0)
  tab.pointer_down()
  tab.point_at(frame, 700.0 + tab.bounding_box(frame).x - tab.bounding_box(name).x - 20.0, 20.0)
  wait(1s)
  tab.pointer_up()
  wait(1s)
  expect not is_in_view(tab, "Farrow")

  before = map_in_frame(tab)
  tab.click("Travel to Farrow")
  wait(8s)
  expect whereabouts(tab)[0] == "Farrow" and map_in_frame(tab) == before
}

test "dragging the zoomed map by a town doesn't send her there, and a click still does" {
  set_time_limit(120s)
  tab = open_game()
  tab.click("Zoom in")
  wait(1s)
  tab.drag("Travel to Farrow", "Travel to Corvo")
  wait(6s)
  expect tallies(tab)[0] == "0"
  tab.click("Travel to Farrow")
  wait(6s)
  expect tallies(tab)[0] == "7"
}

test "on a phone the zoom buttons cover none of the parchment, zoomed or not" {
  set_time_limit(120s)
  tab = open_saved(42, [5])
  for (width, height) in [(390, 800), (320, 640), (800, 390)] {
    tab.resize(width, height)
    for step in ["Zoom in", "Show all"] {
      tab.click(step)
      buttons = tab.bounding_box(css(".zoomable-buttons"))
      expect not [".zoomable-frame", "aside"].any(
        part => buttons.overlaps(tab.bounding_box(css(part)))
      )
    }
  }
}
