// A small picture of a coast. It takes a quarter of a second to make up a country, so the atlas
// stores these, and they have to be short.
import ./geometry { Point, distance, point }
import ./terrain

// How many of the terrain's units there are to one of a sketch's.
const unit = 8.0

pub const width = terrain.width / unit
pub const height = terrain.height / unit

// A corner is cut if that moves the coast by no more than this, in a sketch's units.
const tolerance = 1.0

// An SVG path, in whole steps.
pub fn of(coasts: [List<Point>]) -> Text {
  var path = ""
  for coast in coasts {
    kept = corners(coast.map(at => at / unit)).map(at => at.map(along => along.round()))
    if kept.size < 3 { continue }
    steps = List.filled_by(kept.size - 1, i => whole(kept[i + 1] - kept[i]))
    path.add("M{whole(kept[0])}l{steps.join(" ")}z")
  }

  path.replace(" -", "-")
}

fn whole(at: Point) -> Text { "{at.x.to_fixed(0)} {at.y.to_fixed(0)}" }

fn corners(coast: [Point]) -> List<Point> {
  var kept: List<Point> = [coast[0]], last = 0
  for i in 1..coast.size {
    next = coast[(i + 1) % coast.size]
    if coast[last..=i].any(
      at => distance(at, geometry.nearest_on(coast[last], next, at)) > tolerance
    ) {
      kept.push(coast[i])
      last = i
    }
  }

  kept
}

test "a sketch keeps the corners of a coast, and leaves out a speck" {
  square = [(8, 8), (48, 9), (88, 8), (88, 88), (8, 88), (9, 48)]
  speck = [(200, 200), (202, 200), (201, 202)]
  coasts = [square.list(), speck.list()].map(coast => coast.map(((x, y)) => point(F64(x), F64(y))))
  expect of(coasts) == "M1 1l10 0 0 10-10 0z"
}
