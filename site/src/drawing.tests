import ./country
import ./geometry { distance }
import ./helpers { wander }

test "the whole sheet and every town fit in the picture" {
  land = world.generate(each(1..=8))
  drawing = draw(land, landscape.survey(land), wander(land, each(0, 12)).chart)
  for at in drawing.edge { expect 0.0 <= at.x <= width and 0.0 <= at.y <= height }
  for at in drawing.towns {
    expect most_pucker < at.x < width - most_pucker and most_pucker < at.y < height - most_pucker
  }
}

// How many days the average point of the coast is from its true place. Each drawing is framed to
// fill the picture, so this reads it by its own scale, and lines it up by its center.
fn coast_error(land: World, steps: Int) -> F64 {
  real = landscape.survey(land)
  drawing = draw(land, real, wander(land, steps).chart)
  drawn = drawing.landscape.coasts.flat_map(coast => coast).map(at => at / drawing.day_length)
  shore = real.coasts.flat_map(coast => coast).map(at => at / country.day_length)
  offset = geometry.center(drawn) - geometry.center(shore)
  List.filled_by(shore.size, i => distance(shore[i] + offset, drawn[i])).sum() / F64(shore.size)
}

test "travel brings the inked coast to within a day of the real one" {
  land = world.generate(each(1..=8))
  expect coast_error(land, 1000) < 1.0
  expect coast_error(land, 0) > 3.0 * coast_error(land, 1000)
}
