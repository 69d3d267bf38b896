fn sample(seed: Int) -> Country {
  var rng = random.new(seed)
  generate(edit rng)
}

test "a seed always gives the same country, and another seed gives another" {
  expect sample(1) == sample(1) and sample(1) != sample(2)
}

test "towns are on land and apart, and each road is as long as it says" {
  country = sample(each(1..=12))
  expect country.towns.size == 14
  for i, town in country.towns {
    expect country.terrain.is_land(town) and country.ways_at(i) > 0
    expect country.towns[..i].all(other => distance(town, other) > 3.0 * day_length)
  }

  for way in country.ways {
    length = distance(country.towns[way.from], country.towns[way.to])
    expect (length - F64(way.leg.days) * day_length).abs() < 0.5
  }
}

test "there's no road past a town that lies on the way" {
  towns = [point(0.0, 0.0), point(10.0, 1.0), point(20.0, 0.0), point(10.0, 12.0)]
  expect neighbors(towns) == [(0, 1), (1, 2), (1, 3)]
}
