// Finds room in the sea for monsters and ornaments.
import ./geometry { Point, distance, point }

// Each thing wants this much water on either side of it, and less above and below.
const half_width = 54.0
const flatness = 1.25

type Berth { at: Point, room: F64 }

pub type Sea { berths: List<Berth> }

// The water between two corners that's outside the coasts, and clear of the obstacles.
pub fn Sea.new(low: Point, high: Point, coasts: [List<Point>], obstacles: [Point]) -> Sea {
  hazards = coasts.flat_map(coast => coast) + obstacles
  var berths = List<Berth>()
  for row in 0..=26 {
    for column in 0..=36 {
      at = low + (high - low) * point(F64(column) / 36.0, F64(row) / 26.0)
      if is_ashore(at, coasts) { continue }
      berths.push(Berth { at, room: hazards.map(hazard => gap(at, hazard)).min() else half_width })
    }
  }

  Sea { berths }
}

fn gap(a: Point, b: Point) -> F64 { ((a - b) * point(1.0, flatness)).length() }

// A line that runs east from a spot on land crosses the coasts an odd number of times.
fn is_ashore(at: Point, coasts: [List<Point>]) -> Bool {
  var crossings = 0
  for coast in coasts {
    for i, a in coast {
      b = coast[(i + 1) % coast.size]
      if (a.y > at.y) != (b.y > at.y) and at.x < a.mix(b, (at.y - a.y) / (b.y - a.y)).x {
        crossings += 1
      }
    }
  }

  crossings % 2 == 1
}

// Takes the nearest spot that has room. If the sea is crowded, it takes one that's a bit tight.
pub fn Sea.moor_near(edit self, wish: Point) -> Point {
  at = @berths.min_by(
    berth => distance(berth.at, wish) + 20.0 * max(half_width - berth.room, 0.0)
  )?.at else wish
  for edit berth in @berths { berth.room = min(berth.room, gap(berth.at, at) - half_width) }
  at
}

test "things are moored off the nearest shore, and not on top of each other" {
  island = List.filled_by(40, i => point(500.0, 400.0) + geometry.toward(F64(i) * 0.157) * 150.0)
  var sea = Sea(point(0.0, 0.0), point(1000.0, 800.0), [island], [])
  wish = point(560.0, 400.0)
  (first, second) = (sea.moor_near(wish), sea.moor_near(wish))
  expect 200.0 < distance(first, point(500.0, 400.0)) < 240.0 and first.x > wish.x
  expect (first.y - 400.0).abs() < 70.0
  expect distance(second, point(500.0, 400.0)) > 180.0 and distance(first, second) > 70.0
}
