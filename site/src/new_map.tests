import test_tabs { BrowserTab, css, open_blank_tab, wait }
import ./geometry { Point }
import ./page_helpers { open_saved, quick_win, store_save, tallies, targets }

with test_tabs

// She's in Thole on day 14 of map 1, which is also the only map in her atlas.
fn open_under_way(width: Int, height: Int) -> BrowserTab {
  tab = open_blank_tab()
  tab.add_touch_screen()
  tab.resize(width, height)
  store_save(tab, 1, quick_win)
  tab.visit("/")
  store_save(tab, 1, [5, 2])
  tab
}

fn day_and_map(tab: BrowserTab) -> (Text, Text) { (tallies(tab)[0], targets(tab)[0]) }

// Taps a point of the screen, which has to be on this control.
fn tap_at(tab: BrowserTab, control: Str, at: Point) {
  box = tab.bounding_box(control)
  tab.finger_down(control, at.x - box.x, at.y - box.y)
  tab.finger_up()
}

fn middle_of(tab: BrowserTab, control: Str) -> Point {
  box = tab.bounding_box(control)
  geometry.point(box.x + box.width / 2.0, box.y + box.height / 2.0)
}

test "Enter twice on New map keeps her game, and a typed number still sets out" {
  set_time_limit(120s)
  tab = open_saved(1, [5, 2])
  tab.press_in("New map", "enter")
  wait(each(0.12s, 0.6s))
  tab.press("enter")
  expect day_and_map(tab) == ("14", "Map 1")
  tab.reload()
  expect day_and_map(tab) == ("14", "Map 1")

  tab.press_in("New map", "enter")
  tab.type("Map number From 1 to 9999", "57")
  tab.press("enter")
  expect day_and_map(tab) == ("0", "Map 57")
}

test "two taps on Play again keep her game, and Set out still works after a moment" {
  set_time_limit(120s)
  tab = open_under_way(390, 800)
  tab.tap("Atlas")
  wait(1s)
  spot = middle_of(tab, "Play again")
  tap_at(tab, "Play again", spot)
  wait(0.6s)
  tap_at(tab, "Set out", spot)
  expect day_and_map(tab) == ("14", "Map 1")

  wait(2s)
  tap_at(tab, "Set out", spot)
  expect day_and_map(tab) == ("0", "Map 1") and targets(tab)[2] == "Her best 103"
}
