import ./country
import ./geometry { distance }
import ./helpers { wander }

test "the whole sheet and every town fit in the picture" {
  land = world.generate(each(1..=8))
  drawing = draw(land, landscape.survey(land), wander(land, each(0, 12)).chart)
  for at in drawing.edge { expect 0.0 <= at.x <= width and 0.0 <= at.y <= height }
  for at in drawing.towns {
    expect most_pucker < at.x < width - most_pucker and most_pucker < at.y < height - most_pucker
  }
}

// How many days the average point of the coast is from its true place. Each drawing is framed to
// fill the picture, so this reads it by its own scale, and lines it up by its center.
fn coast_error(land: World, steps: Int) -> F64 {
  real = landscape.survey(land)
  drawing = draw(land, real, wander(land, steps).chart)
  drawn = drawing.landscape.coasts.flat_map(coast => coast).map(at => at / drawing.day_length)
  shore = real.coasts.flat_map(coast => coast).map(at => at / country.day_length)
  offset = geometry.center(drawn) - geometry.center(shore)
  List.filled_by(shore.size, i => distance(shore[i] + offset, drawn[i])).sum() / F64(shore.size)
}

test "travel brings the inked coast to within a day of the real one" {
  land = world.generate(each(1..=8))
  expect coast_error(land, 1000) < 1.0
  expect coast_error(land, 0) > 3.0 * coast_error(land, 1000)
}

// Whether a map has its twins, is drawn to scale part of the way through, and can be made true.
// slow/every_map.sh asks this of every map.
fn is_sound(seed: world.Seed) -> Bool {
  land = world.generate(seed)
  chart = wander(land, seed % 40, seed).chart
  drawing = draw(land, landscape.survey(land), chart)
  is_to_scale = chart.roads.all(road => {
    days = distance(drawing.towns[road.from], drawing.towns[road.to]) / drawing.day_length
    not road.is_traveled() or days.is_near(F64(road.believed().days), 0.1)
  })

  land.names.size == 17 and is_to_scale and wander(land, 3000).is_map_true()
}

expect is_sound(1) and is_sound(9999)
