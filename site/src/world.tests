import codec
import sha256
import ./helpers { wander }

test "each tale is of a real road, between names of the towns at its ends" {
  land = generate(each(1..=20))
  expect land.roads.size == land.country.ways.size
  for i, road in land.roads {
    way = land.country.ways[i]
    expect land.names[road.from].town == way.from and land.names[road.to].town == way.to
  }
}

test "two merchants stretch all their roads, and the rest tell the truth" {
  land = generate(each(1..=20))
  var liars = Set<Int>(), honest = Set<Int>()
  for i, road in land.roads {
    leg = land.country.ways[i].leg
    expect road.rumor == leg or road.rumor.days > leg.days
    if road.rumor == leg { honest.add(road.teller) } else { liars.add(road.teller) }
  }

  expect liars.size == 2 and honest.size == 4
}

test "three towns have two names, and only those look alike" {
  land = generate(each(1..=20))
  expect land.names.size == 17 and Set.of(land.names.map(name => name.text)).size == 17
  for a in land.names {
    for b in land.names { expect (a.look == b.look) == (a.town == b.town) }
  }
}

test "enough travel makes any map true" (seed: Seed) {
  land = generate(seed)
  expect not land.set_out().is_map_true()
  expedition = wander(land, 1000)
  expect expedition.is_map_true()
  expect expedition.doubled_towns().found == 3
  expect expedition.tall_tales().found == expedition.tall_tales().total
}

test "being astray is measured in days, and a shift of the whole map doesn't count" {
  land = generate(1)
  var spots = List.filled_by(17, name => land.site(name) / 27.0 + 40.0)
  expect land.days_astray(spots) < 0.001

  // Two names move opposite ways, which leaves the center where it was.
  spots[0].x += 8.5
  spots[1].x -= 8.5
  expect land.days_astray(spots).is_near(1.0, 0.001)
}

test "a replay ends at the first road that she couldn't have taken" {
  expect generate(1).replay([6, 9, 0, 22]).roads_taken() == [6, 9]
}

// A digest of all that a save relies on, in one batch of 500 worlds.
fn fingerprint(batch: Int) -> Text {
  var text = ""
  for number in batch * 500..(batch + 1) * 500 {
    land = generate(Seed.of(number) else continue)
    text.add("\n{land.home}")
    for name in land.names { text.add(" {name.text} {name.town}") }
    for i, road in land.roads {
      text.add(" {road.from} {road.to} {road.teller}")
      for leg in [road.rumor, land.country.ways[i].leg] {
        text.add(" {leg.days} {leg.heading.name}")
      }
    }
  }

  codec.hex(sha256.sha256(text)[..4])
}

const fingerprints: List<Text> = [
  "026da549", "673f05be", "06fa9731", "3bd5f0bd", "619d8a5e", "6a8eee96", "a05250bc", "d6f0c76e",
  "ae7463d6", "8f06cb64", "1b3f092d", "5f615efb", "43cbf4b8", "5735604a", "44e76b48", "7776970f",
  "b0341752", "5a25eb61", "cf8d022b", "b7a6fbaf",
]

// If a batch changes, players' saves are replayed in other countries. slow/every_map.sh asks this
// of every batch.
fn is_unchanged(batch: Int) -> Bool { fingerprint(batch) == fingerprints[batch] }

test "a map's number still means the same world" {
  set_time_limit(120s)
  expect is_unchanged(0)
}
