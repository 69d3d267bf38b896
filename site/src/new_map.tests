import test_tabs { BrowserTab, css, open_blank_tab, wait }
import ./geometry { Point }
import ./page_helpers {
  names_of, open_game, open_saved, quick_win, slow_win, start_map, store_save, tallies, targets,
  visit, whereabouts,
}

with test_tabs

test "a new map starts afresh, even on the road or while the old one bends" {
  tab = open_game()
  tab.click("Travel to Ilmen")
  wait(each(1s, 3.2s))
  start_map(tab, "2")
  wait(20s)
  expect tab.texts(css(".town .name")) == names_of(2) and tallies(tab)[0] == "0"
  tab.reload()
  expect tab.texts(css(".town .name")) == names_of(2)
}

test "the same number starts the same map again" {
  tab = open_game()
  visit(tab, ["Yarrow"])
  start_map(tab, "1")
  expect whereabouts(tab)[0] == "Velm" and tallies(tab) == ["0", "0 of 7", "0 of 3"]
}

test "a bad map number can't be used, and canceling loses nothing" {
  tab = open_game()
  visit(tab, ["Yarrow"])
  tab.click("New map")
  expect tab.is_visible("Her 8 days on this map will be forgotten.")
    and not tab.is_disabled("Set out")
  for number in ["", "0", "10000", "six"] {
    tab.type("Map number From 1 to 9999", number)
    expect tab.is_disabled("Set out")
  }

  tab.click("Cancel")
  expect tallies(tab)[0] == "8"
}

test "a new map warns only of an unfinished game" {
  set_time_limit(120s)
  (roads, warnings) = each((slow_win[..0], 0), (slow_win[..1], 1), (slow_win[..], 0))
  tab = open_saved(1, roads)
  tab.click("New map")
  expect tab.count(css("dialog .warning")) == warnings
    and tab.is_visible("Her 6 days on this map will be forgotten.") == (warnings == 1)
}

test "an open New map starts to warn once her first journey is over" {
  tab = open_game()
  tab.click("Travel to Yarrow")
  wait(1s)
  tab.click("New map")
  expect tab.is_visible("A new map") and tab.count(css(".warning")) == 0
  wait(4s)
  expect tab.texts(css(".warning")) == ["Her 8 days on this map will be forgotten."]
}

// She's in Thole on day 14 of map 1, which is also the only map in her atlas.
fn open_under_way(width: Int, height: Int) -> BrowserTab {
  tab = open_blank_tab()
  tab.add_touch_screen()
  tab.resize(width, height)
  store_save(tab, 1, quick_win)
  tab.visit("/")
  store_save(tab, 1, [5, 2])
  tab
}

fn day_and_map(tab: BrowserTab) -> (Text, Text) { (tallies(tab)[0], targets(tab)[0]) }

type Way = enter | space | click | tap

// Presses whatever has the focus, or whatever is at a point of the screen.
fn press_by(tab: BrowserTab, way: Way, at: Point) {
  top = css(if tab.count(css("dialog")) == 0 { "html" } else { "dialog:last-of-type" })
  box = tab.bounding_box(top)
  match way {
    :enter | :space => tab.press(way.name)
    :click => {
      tab.point_at(top, at.x - box.x, at.y - box.y)
      tab.pointer_down()
      tab.pointer_up()
    }
    :tap => {
      tab.finger_down(top, at.x - box.x, at.y - box.y)
      tab.finger_up()
    }
  }
}

fn middle_of(tab: BrowserTab, control: Str) -> Point {
  box = tab.bounding_box(control)
  geometry.point(box.x + box.width / 2.0, box.y + box.height / 2.0)
}

test "Enter twice on New map keeps her game, and a typed number still sets out" {
  set_time_limit(120s)
  tab = open_saved(1, [5, 2])
  tab.press_in("New map", "enter")
  wait(each(0.12s, 0.6s))
  tab.press("enter")
  expect day_and_map(tab) == ("14", "Map 1")
  tab.reload()
  expect day_and_map(tab) == ("14", "Map 1")

  tab.press_in("New map", "enter")
  tab.type("Map number From 1 to 9999", "57")
  tab.press("enter")
  expect day_and_map(tab) == ("0", "Map 57")
}

test "two taps on Play again keep her game, and Set out still works after a moment" {
  set_time_limit(120s)
  tab = open_under_way(390, 800)
  tab.tap("Atlas")
  wait(1s)
  spot = middle_of(tab, "Play again")
  press_by(tab, :tap, spot)
  wait(0.6s)
  press_by(tab, :tap, spot)
  expect day_and_map(tab) == ("14", "Map 1")

  wait(2s)
  press_by(tab, :tap, spot)
  expect day_and_map(tab) == ("0", "Map 1") and targets(tab)[2] == "Her best 103"
}

// Every button that asks whether to give up her game.
const askers: List<Text> = ["New map", "Play again"]

fn focus_on(tab: BrowserTab, asker: Str) {
  if asker == "Play again" { tab.press_in("Atlas", "enter") }
  wait(1s)
  tab.focus(asker)
}

test "however she was asked to give up her game, no run of the same press says yes" {
  set_time_limit(180s)
  (width, height) = each((320, 640), (390, 800), (1280, 800))
  tab = open_under_way(width, height)
  for asker in askers {
    for way in Way.all {
      tab.reload()
      focus_on(tab, asker)
      spot = middle_of(tab, asker)
      for i, gap in [0s, 1s, 0.05s, 0.6s, 0.9s] {
        wait(gap)

        // A hand is never quite still.
        press_by(tab, way, spot + F64(i % 2) * geometry.point(9.0, -6.0))
        expect i > 0 or tab.is_visible("Her 14 days on this map will be forgotten.")
        expect day_and_map(tab) == ("14", "Map 1")
      }
    }
  }
}

test "holding Enter down doesn't give up her game, however slowly it repeats" {
  set_time_limit(120s)
  tab = open_under_way(1280, 800)
  focus_on(tab, each(askers))
  tab.key_down("enter")
  for gap in [2s, 0.03s, 0.03s] {
    wait(gap)
    tab.key_repeat("enter")
    expect day_and_map(tab) == ("14", "Map 1")
  }
}

test "she can choose Set out at once, by any press that isn't a repeat" {
  set_time_limit(120s)
  tab = open_under_way(1280, 800)
  asker = each(askers)
  for way in Way.all {
    store_save(tab, 1, [5, 2])
    focus_on(tab, asker)
    press_by(tab, way, middle_of(tab, asker))
    wait(0.3s)
    for _ in 0..2 {
      if way is :enter | :space and not tab.is_focused("Set out") { tab.press("tab") }
    }

    press_by(tab, way, middle_of(tab, "Set out"))
    expect tallies(tab)[0] == "0" and tab.count(css("dialog")) == 0
  }
}

test "Enter takes the number that's offered after a pause, or at once if there's nothing to lose" {
  set_time_limit(120s)
  (taken, pause) = each((2, 1.5s), (0, 0s))
  tab = open_saved(1, [5, 2][..taken])
  tab.press_in("New map", "enter")
  number = tab.value("Map number From 1 to 9999")
  wait(pause)
  tab.press("enter")
  expect day_and_map(tab) == ("0", "Map {number}") and tab.count(css("dialog")) == 0
}

test "each repeat of Enter starts the pause again, and one after 1.2 seconds sets out" {
  set_time_limit(120s)
  tab = open_saved(1, [5, 2])
  tab.press_in("New map", "enter")
  number = tab.value("Map number From 1 to 9999")
  for _ in 0..2 {
    wait(1.1s)
    tab.press("enter")
    expect day_and_map(tab) == ("14", "Map 1")
  }

  wait(1.3s)
  tab.press("enter")
  expect day_and_map(tab) == ("0", "Map {number}")
}
