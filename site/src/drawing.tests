import ./country
import ./doubt { Doubts }
import ./geometry { distance }
import ./helpers { charts_of, doubts_of, hunt, wander }

test "the whole sheet and every town fit in the picture" {
  land = world.generate(each(1..=8))
  drawing = draw(land, landscape.survey(land), wander(land, each(0, 12)).chart)
  for at in drawing.edge { expect 0.0 <= at.x <= width and 0.0 <= at.y <= height }
  for at in drawing.towns {
    expect most_pucker < at.x < width - most_pucker and most_pucker < at.y < height - most_pucker
  }
}

// How many days the average point of the coast is from its true place. Each drawing is framed to
// fill the picture, so this reads it by its own scale, and lines it up by its center.
fn coast_error(land: World, steps: Int) -> F64 {
  real = landscape.survey(land)
  drawing = draw(land, real, wander(land, steps).chart)
  drawn = drawing.landscape.coasts.flat_map(coast => coast).map(at => at / drawing.day_length)
  shore = real.coasts.flat_map(coast => coast).map(at => at / country.day_length)
  offset = geometry.center(drawn) - geometry.center(shore)
  List.filled_by(shore.size, i => distance(shore[i] + offset, drawn[i])).sum() / F64(shore.size)
}

test "travel brings the inked coast to within a day of the real one" {
  land = world.generate(each(1..=8))
  expect coast_error(land, 1000) < 1.0
  expect coast_error(land, 0) > 3.0 * coast_error(land, 1000)
}

// Every point of a drawing that bends with it.
fn bending_points(drawing: Drawing) -> List<Point> {
  Landscape { graticule, coasts, rivers, peaks, trees } = drawing.landscape
  lines = [drawing.towns, drawing.name_shifts, drawing.days_shifts, drawing.edge, peaks, trees]
    + graticule
    + coasts
    + rivers
  lines.flat_map(line => line) + [drawing.margins.rose, drawing.margins.scale_bar]
}

test "a redrawing goes evenly from the old map to the new one" {
  land = world.generate(1)
  real = landscape.survey(land)
  (first, last) = (draw(land, real, land.set_out().chart), draw(land, real, wander(land, 30).chart))
  (from, to) = (bending_points(first), bending_points(last))
  for share in [0.0, 0.25, 1.0] {
    shown = first.mix(last, share)
    expect shown.day_length.is_near(
      first.day_length * (1.0 - share) + last.day_length * share,
      0.001,
    )
    expect bending_points(shown).size == from.size
    for i, at in bending_points(shown) {
      expect distance(at, from[i] * (1.0 - share) + to[i] * share) < 0.001
    }
  }
}

test "no monster jumps when a redrawing starts from the middle of another" {
  land = world.generate(1)
  real = landscape.survey(land)
  (start, caught) = (land.set_out().chart, land.replay([10]).chart)
  midway = draw(land, real, start).mix(draw(land, real, caught), each(0.3, 0.7))
  next = draw(land, real, doubt.pencil_in(caught, doubts_of(each(1, 2, 63))))
  for i, monster in midway.mix(next, 0.0).margins.monsters {
    was = midway.margins.monsters[i]
    expect monster.presence == was.presence and distance(monster.at, was.at) < 0.001
  }

  for i, monster in midway.mix(next, 1.0).margins.monsters {
    expect monster.presence.is_near(next.margins.monsters[i].presence, 0.001)
  }
}

const town_radius = 15.0

// Whether a road runs through a town, as it's inked or as a straight line between its ends.
fn runs_through(road: Int, from: Point, to: Point, town: Point) -> Bool {
  curve = ink.road_curve(road, from, to)
  gap = distance(town, geometry.nearest_on(from, to, town))
  if gap > town_radius + distance(curve.bend, from.mix(to, 0.5)) { return false }
  gap < town_radius
    or List
      .filled_by(101, i => curve.at(F64(i) / 100.0))
      .any(at => distance(at, town) < town_radius)
}

// The ways in which a picture would mislead her about its chart.
fn faults(land: World, chart: Chart, towns: [Point], day_length: F64) -> List<Text> {
  var found = List<Text>()
  for name, at in towns {
    if not at.is_finite() { found.push("{name} is nowhere") }
    for other in 0..name {
      if not chart.is_one_place(name, other) and distance(at, towns[other]) < 2.0 * town_radius {
        found.push("{name} is on {other}")
      }
    }

    for i, road in chart.roads {
      if not chart.meets(i, name) and runs_through(i, towns[road.from], towns[road.to], at) {
        found.push("{name} is on road {i}")
      }
    }
  }

  for i, road in chart.roads {
    days = distance(towns[road.from], towns[road.to]) / day_length
    if road.is_traveled() and not days.is_near(F64(land.country.ways[i].leg.days), 0.1) {
      found.push("road {i} isn't to scale")
    }

    // Within 45 degrees of a heading, a road goes further along it than across it.
    walked = geometry.toward(land.country.ways[i].leg.heading.radians())
    drawn = towns[road.to] - towns[road.from]
    if road.is_traveled() and drawn.dot(walked) <= drawn.cross(walked).abs() {
      found.push("road {i} is off its heading")
    }
  }

  found
}

// The roads whose days can't be read. Each number is in a disc of this radius, and the towns are
// drawn over the discs, with their names beside them.
const disc_radius = 9.5

fn unreadable_days(land: World, chart: Chart, drawing: Drawing) -> List<Text> {
  discs = List.filled_by(chart.roads.size, road => drawing.days_at(chart, road))
  var found = List<Text>()
  for road, disc in discs {
    for other in 0..road {
      if distance(disc, discs[other]) < 2.0 * disc_radius {
        found.push("road {road}'s days are on road {other}'s")
      }
    }

    for name, place in chart.places {
      from_town = disc - drawing.towns[name]
      step = from_town - drawing.name_shifts[name]
      (letter_width, top, baseline) = if name == place {
        (7.5, 8.0, 19.0)
      } else {
        (5.5, 23.0, 31.0)
      }

      letters = F64(land.names[name].text.size + (if name == place { 0 } else { "or ".size }))
      is_lettered = step.x.abs() < letters * letter_width / 2.0 and top < step.y < baseline
      if is_lettered or from_town.length() < town_radius {
        found.push("road {road}'s days are under {name}")
      }
    }

    curve = drawing.curve_of(chart, road)
    along = List.filled_by(101, i => curve.at(F64(i) / 100.0))
    if along.all(at => distance(at, disc) > 2.5 * disc_radius) {
      found.push("road {road}'s days are adrift")
    }
  }

  found
}

// A whole drawing is slow, so only the last step gets one. The others' towns are judged at a scale
// that's smaller than any that has been seen, where they have less room.
fn faults_in_game(land: World, played: Expedition, doubts: Doubts = Set()) -> List<Text> {
  smallest_day = 13.0
  last = draw(land, landscape.survey(land), doubt.pencil_in(played.chart, doubts))
  expect last.day_length > smallest_day
  faults(land, played.chart, last.towns, last.day_length)
    + unreadable_days(land, played.chart, last)
    + charts_of(land, played).flat_map(chart => {
      spots = layout.spots(doubt.pencil_in(chart, doubts))
      faults(land, chart, spots.map(at => at * smallest_day), smallest_day)
    })
}

test "the towns have room and the traveled roads are true, at any step of a game" (
  seed: world.Seed,
  steps: u8,
) {
  set_time_limit(120s)
  land = world.generate(seed)
  expect faults_in_game(land, wander(land, steps % 50, seed)) == []
}

test "the towns have room and the traveled roads are true, whomever she doubts" (
  seed: world.Seed,
  steps: u8,
  choice: u8,
) {
  set_time_limit(120s)
  land = world.generate(seed)
  expect faults_in_game(land, wander(land, steps % 30, seed), doubts: doubts_of(choice)) == []
}

test "towns have room in the games that once crowded them" {
  set_time_limit(120s)
  games: List<(world.Seed, List<Int>)> = [
    // The road from Ottery to Brannock ran through Tamsk.
    (1167, [1, 11, 13, 5, 6, 20, 19, 12]),
    // A town was on a road before she set out.
    (1428, []),
    // A town is wedged, and has to be nudged.
    (167, [5, 1, 10, 11, 21, 23, 9, 8, 4, 6]),
    // No nudge helps, so the map has to be rebuilt round the traveled roads.
    (152, [4, 15, 22, 21, 9, 8, 0]),
    // Two towns were on one spot. The springs swing a traveled road round, which is turned back.
    (1737, [19, 10, 2, 17, 18, 4, 1, 12, 11, 0, 9, 8, 15, 16, 6, 21]),
  ]
  (seed, roads) = games[each(0..5)]
  land = world.generate(seed)
  expect land.replay(roads).journeys.size == roads.size
  expect faults_in_game(land, land.replay(roads)) == []
}

test "every road's days can be read, at each step of a game" {
  set_time_limit(120s)
  land = world.generate(each(15, 33, 67, 78, 105, 225, 228, 439))
  real = landscape.survey(land)
  for chart in charts_of(land, hunt(land, land.seed)) {
    expect unreadable_days(land, chart, draw(land, real, chart)) == []
  }
}

test "every traveled road is within 45 degrees of its heading, at each step of a long game" {
  set_time_limit(120s)
  land = world.generate(each(8, 31, 36, 53, 168, 233, 315, 533))
  expect faults_in_game(land, wander(land, 40, 1)) == []
}

// The places where two roads cross as they're inked, over 1.2 days from any town. Each curve is
// followed in short steps.
fn inked_crossings(chart: Chart, towns: [Point], day_length: F64) -> List<Point> {
  lines = List.filled_by(chart.roads.size, road => {
    curve = ink.road_curve(road, towns[chart.roads[road].from], towns[chart.roads[road].to])
    List.filled_by(21, step => curve.at(F64(step) / 20.0))
  })

  var found = List<Point>()
  for i, line in lines {
    for other in lines[..i] { found.extend(meetings(line, other)) }
  }

  found.filter(at => towns.all(town => distance(town, at) > 1.2 * day_length))
}

fn meetings(a: [Point], b: [Point]) -> List<Point> {
  var found = List<Point>()
  for i in 1..a.size {
    for j in 1..b.size {
      if not geometry.do_cross(a[i - 1], a[i], b[j - 1], b[j]) { continue }
      (step, across) = (a[i] - a[i - 1], b[j] - b[j - 1])
      found.push(a[i - 1] + step * ((b[j] - a[i - 1]).cross(across) / step.cross(across)))
    }
  }

  found
}

test "no inked roads cross on the first maps where some once did" {
  land = world.generate(each(6442, 434, 2417, 5916, 6145, 8637))
  chart = land.set_out().chart
  drawing = draw(land, landscape.survey(land), chart)
  expect inked_crossings(chart, drawing.towns, drawing.day_length) == []
}

// Whether two roads cross, as they're inked or as straight lines.
fn has_crossing(chart: Chart) -> Bool {
  towns = layout.spots(chart)
  not inked_crossings(chart, towns, 1.0).is_empty() or chart.roads.any(a => {
    chart.roads.any(b => geometry.do_cross(towns[a.from], towns[a.to], towns[b.from], towns[b.to]))
  })
}

test "no roads cross on any first map" (seed: world.Seed) {
  set_time_limit(120s)
  expect not has_crossing(world.generate(seed).set_out().chart)
}

test "no roads cross on the first maps of numbers 1 to 50, if she doubts any one merchant" {
  set_time_limit(120s)
  told = world.generate(each(1..=50)).set_out().chart
  for teller in 0..6 {
    expect not has_crossing(doubt.pencil_in(told, Set.of([teller])))
  }
}

// Whether a map has its twins, is drawn fairly at each step of a game with and without doubts, and
// can be made true to within half a day, with no roads crossed at the start or the end.
// slow/every_map.sh asks this of every map.
fn is_sound(seed: world.Seed) -> Bool {
  land = world.generate(seed)
  land.names.size == 17
    and not has_crossing(land.set_out().chart)
    and faults_in_game(land, wander(land, seed % 40, seed)).is_empty()
    and faults_in_game(land, hunt(land, seed), doubts: doubts_of(1 + seed % 63)).is_empty()
    and [hunt(land, seed), wander(land, 3000)].all(played => {
      played.is_map_true()
        and not has_crossing(played.chart)
        and land.days_astray(layout.spots(played.chart)) < 0.5
    })
}

expect is_sound(1) and is_sound(9999)
