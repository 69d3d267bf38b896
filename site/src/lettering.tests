// These measure the lettering as the browser draws it.
import test_tabs { BoundingBox, BrowserTab, css, wait }
import ./helpers { hunt }
import ./page_helpers { open_game, open_saved, visit }

fn name_box(tab: BrowserTab, town: Str) -> BoundingBox {
  tab.bounding_box(css("[aria-label='Travel to {town}'] .name"))
}

test "on a phone, Brannock and Dunmarrow don't run together" with test_tabs {
  set_time_limit(120s)
  tab = open_saved(42, [5])
  tab.resize(390, 800)
  expect not name_box(tab, "Brannock").overlaps(name_box(tab, "Dunmarrow"))
}

test "her pin doesn't hide Ulver when she reaches Corvo" with test_tabs {
  set_time_limit(120s)
  tab = open_game()
  visit(tab, ["Corvo"])
  expect not name_box(tab, "Ulver").overlaps(tab.bounding_box(css(".pin")))
}

fn gap(a: BoundingBox, b: BoundingBox) -> F64 {
  across = max(a.x - b.x - b.width, b.x - a.x - a.width)
  down = max(a.y - b.y - b.height, b.y - a.y - a.height)
  point(across, down).max(point(0.0, 0.0)).length()
}

// Whatever is covered on one of the page's maps, and any name that could be another town's.
fn misprints(tab: BrowserTab, map: Str) -> List<Text> {
  names = tab.texts(css("{map} .name"))
  roofs = tab.bounding_boxes(css("{map} .town-art"))
  discs = tab.bounding_boxes(css("{map} .days circle"))
  pins = if map == ".map" { tab.bounding_boxes(css(".pin")) } else { [] }
  words = tab.bounding_boxes(css("{map} .town text"))

  // An "or" name follows the name of its town.
  var owners = List<Int>(), town = -1
  for text in tab.texts(css("{map} .town text")) {
    if not text.starts_with("or ") { town += 1 }
    owners.push(town)
  }

  var found = List<Text>()
  for i, word in words {
    owner = owners[i]
    other_roofs = roofs[..owner] + roofs[owner + 1..]
    other_words =
      List.filled_by(words.size, k => k).filter(k => owners[k] != owner).map(k => words[k])
    if (other_words + other_roofs + discs + pins).any(other => other.overlaps(word)) {
      found.push("{names[owner]} is covered")
    }
  }

  for owner, own_roofs in roofs {
    own_words =
      List.filled_by(words.size, k => k).filter(k => owners[k] == owner).map(k => words[k])
    gaps = roofs.map(
      other => own_words.map(word => gap(word, other)).min() else panic("a town has a name")
    )
    if gaps[owner] > own_roofs.width / 2.0 or gaps.any(other => other < gaps[owner]) {
      found.push("{names[owner]} is adrift")
    }
  }

  for road, disc in discs {
    if (discs[..road] + roofs + pins).any(other => other.overlaps(disc)) {
      found.push("road {road}'s days are covered")
    }
  }

  found
}

test "every name and number is clear on the page, in both sizes of lettering" with test_tabs {
  set_time_limit(180s)
  land = world.generate(each(1, 42, 105, 285))
  roads = hunt(land, 0).journeys.map(journey => journey.road)
  for taken in [1, roads.size / 2, roads.size] {
    tab = open_saved(land.seed, roads[..taken])
    for width in [390, 1280] {
      tab.resize(width, 800)
      wait(1s)
      for map in (if taken == roads.size {
        [".plate-first", ".plate-last"][..]
      } else {
        [".map"][..]
      }) {
        expect misprints(tab, map) == []
      }
    }

    tab.close()
  }
}
