// These measure the lettering as the browser draws it, and then by a model of that.
import test_tabs { BoundingBox, BrowserTab, css, wait }
import ./drawing { Drawing }
import ./expedition { Expedition }
import ./helpers { hunt }
import ./landscape
import ./page_helpers { open_game, open_saved, quick_win, visit }
import ./world { Seed }

fn name_box(tab: BrowserTab, town: Str) -> BoundingBox {
  tab.bounding_box(css("[aria-label='Travel to {town}'] .name"))
}

test "on a phone, Brannock and Dunmarrow don't run together" with test_tabs {
  set_time_limit(120s)
  tab = open_saved(42, [5])
  tab.resize(390, 800)
  expect not name_box(tab, "Brannock").overlaps(name_box(tab, "Dunmarrow"))
}

test "her pin doesn't hide Ulver when she reaches Corvo" with test_tabs {
  set_time_limit(120s)
  tab = open_game()
  visit(tab, ["Corvo"])
  expect not name_box(tab, "Ulver").overlaps(tab.bounding_box(css(".pin")))
}

fn gap(a: BoundingBox, b: BoundingBox) -> F64 {
  across = max(a.x - b.x - b.width, b.x - a.x - a.width)
  down = max(a.y - b.y - b.height, b.y - a.y - a.height)
  point(across, down).max(point(0.0, 0.0)).length()
}

// The boxes round all that has to be read. Each town has its name, and perhaps an "or" name.
data Label { town: Text, roofs: BoundingBox, words: List<BoundingBox> }
data Print { labels: List<Label>, discs: List<BoundingBox>, pins: List<BoundingBox> }

// Whatever is covered, and any name that could be another town's.
fn misprints(print: Print) -> List<Text> {
  var found = List<Text>()
  for i, label in print.labels {
    others = print.labels[..i] + print.labels[i + 1..]
    rest = others.flat_map(other => other.words + [other.roofs]) + print.discs + print.pins
    if label.words.any(word => rest.any(other => other.overlaps(word))) {
      found.push("{label.town} is covered")
    }

    own_gap = gap_to(label, label.roofs)
    if own_gap > label.roofs.width / 2.0
        or others.any(other => gap_to(label, other.roofs) < own_gap) {
      found.push("{label.town} is adrift")
    }
  }

  for road, disc in print.discs {
    rest = print.labels.map(label => label.roofs) + print.discs[..road] + print.pins
    if rest.any(other => other.overlaps(disc)) { found.push("road {road}'s days are covered") }
  }

  found
}

fn gap_to(label: Label, roofs: BoundingBox) -> F64 {
  label.words.map(word => gap(word, roofs)).min() else panic("a town has a name")
}

// One of the page's maps, as the browser has drawn it.
fn measured(tab: BrowserTab, map: Str) -> Print {
  roofs = tab.bounding_boxes(css("{map} .town-art"))
  words = tab.bounding_boxes(css("{map} .town text"))
  var labels = List<Label>()
  for i, text in tab.texts(css("{map} .town text")) {
    if not text.starts_with("or ") {
      labels.push(Label { town: text, roofs: roofs[labels.size], words: [] })
    }

    labels[labels.size - 1].words.push(words[i])
  }

  pins = if map == ".plate-first" { [] } else { tab.bounding_boxes(css("{map} .pin")) }
  Print { labels, discs: tab.bounding_boxes(css("{map} .days circle")), pins }
}

test "every name and number is clear on the page, in both sizes of lettering" with test_tabs {
  set_time_limit(180s)
  land = world.generate(each(1, 42, 105, 285))
  roads = hunt(land, 0).roads_taken()
  for taken in [1, roads.size / 2, roads.size] {
    tab = open_saved(land.seed, roads[..taken])
    for width in [390, 1280] {
      tab.resize(width, 800)
      wait(1s)
      for map in (if taken == roads.size {
        [".plate-first", ".plate-last"][..]
      } else {
        [".map"][..]
      }) {
        expect misprints(measured(tab, map)) == []
      }
    }

    tab.close()
  }
}

// A browser is too slow for whole games, so these are judged by a model of it. The widths are those
// of Times Italic, from A to Z and from a to z, in thousandths of the font's size.
const capital_widths = [
  611, 611, 667, 722, 611, 611, 722, 722, 333, 444, 667, 556, 833, 667, 722, 611, 722, 611, 500,
  556, 722, 611, 833, 611, 556, 556,
]

const small_widths = [
  500, 500, 444, 500, 444, 278, 500, 500, 278, 278, 444, 278, 722, 500, 500, 500, 500, 389, 389,
  278, 500, 444, 667, 444, 444, 389,
]

fn box_at(at: Point, half_width: F64, top: F64, bottom: F64) -> BoundingBox {
  BoundingBox { x: at.x - half_width, y: at.y + top, width: 2.0 * half_width, height: bottom - top }
}

fn word_box(text: Str, at: Point, baseline: F64, size: F64) -> BoundingBox {
  width = text.bytes.sum(letter => match letter {
    'A'..='Z' => capital_widths[letter - 'A']
    'a'..='z' => small_widths[letter - 'a']
    else => 250
  })

  box_at(at, F64(width) * size / 2000.0, baseline - 0.9 * size, baseline + 0.22 * size)
}

fn modeled(land: World, stage: Expedition, drawn: Drawing) -> Print {
  hand = drawn.hand
  labels = Set.of(stage.chart.places).keys().map(place => {
    at = drawn.towns[place] + drawn.name_shifts[place]
    town = land.names[place].text
    var words: List<BoundingBox> = [word_box(town, at, hand.name_baseline, hand.name_size)]
    for other, name in land.names {
      if other == place or not stage.chart.is_one_place(other, place) { continue }
      words.push(word_box("or {name.text}", at, hand.alias_baseline, hand.alias_size))
    }

    height = if land.names[place].look.landmark == :spire { 26.0 } else { 21.0 }
    Label { town, roofs: box_at(drawn.towns[place], 15.5, -height, 4.0), words }
  })

  radius = 9.5 * hand.days_scale
  discs = List.filled_by(
    land.roads.size,
    road => box_at(drawn.days_at(stage.chart, road), radius, -radius, radius),
  )
  Print { labels, discs, pins: [box_at(drawn.towns[stage.here], 9.0, -52.0, -25.0)] }
}

// The misprints at each stop of a game, from the first to the last.
fn misprints_in_game(seed: Seed, hand: Hand) -> List<List<Text>> {
  land = world.generate(seed)
  real = landscape.survey(land)
  roads = hunt(land, seed).roads_taken()
  List.filled_by(roads.size + 1, taken => {
    stage = land.replay(roads[..taken])
    misprints(modeled(land, stage, drawing.draw(land, real, stage.chart, hand, stage.here)))
  })
}

// A rare map has no clear spot, as README.md says, so these are chosen. Most are crowded.
test "every name and number is clear at each stop of a game, in both sizes of lettering" {
  set_time_limit(120s)
  stops = misprints_in_game(each(1, 18, 42, 53, 57, 105, 209, 529), each(Hand.all))
  expect stops.flat_map(found => found) == []
}

test "where a name has no clear spot, it takes the one that's least covered" {
  land = world.generate(484)
  stage = land.replay([hunt(land, 484).journeys[0].road])
  print =
    modeled(land, stage, drawing.draw(land, landscape.survey(land), stage.chart, :fine, stage.here))
  expect misprints(print) == ["Durazzo is covered"]

  // Her pin takes just a corner of it.
  name =
    (print.labels.first_where(label => label.town == "Durazzo") else panic("it's there")).words[0]
  pin_box = print.pins[0]
  expect pin_box.x + pin_box.width - name.x < 3.0 and name.y + name.height - pin_box.y < 3.0
}

test "the lettering is enlarged while the window is narrow" with test_tabs {
  set_time_limit(120s)
  tab = open_saved(1, quick_win[..12])
  for (width, name_size, alias_size, disc_size) in [
    (390, 23.0, 17.0, 26.6), (1280, 16.5, 12.0, 19.0),
  ] {
    tab.resize(width, 800)
    wait(1s)
    sizes = [".name", ".alias"].map(
      word => tab.attribute(css("[aria-label='Travel to Ulver'] {word}"), "font-size")?.to_float()
        else 0.0
    )
    expect sizes == [name_size, alias_size]

    // The picture is fitted inside the map's box, by its width or its height.
    box = tab.bounding_box(css(".map"))
    unit = min(box.width / drawing.width, box.height / drawing.height)
    expect (tab.bounding_boxes(css(".days circle"))[0].width / unit).is_near(disc_size, 0.3)
  }
}
