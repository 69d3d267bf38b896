// Traces the lines on which a field is zero, by marching squares.
import ./geometry { Point, point }

type Corner = (Int, Int)

// A side of a cell that the line crosses, named by its corner inside the line and the one outside.
type Crossing = (Corner, Corner)

// Returns closed loops. The field has to be negative all round the edge of the area.
pub fn trace(width: F64, height: F64, cell: F64, field: fn(Point) -> F64) -> List<List<Point>> {
  columns = (width / cell).ceil().to_int_clamped(1, 1000)
  rows = (height / cell).ceil().to_int_clamped(1, 1000)
  var values = List<List<F64>>()
  for x in 0..=columns {
    values.push(List.filled_by(rows + 1, y => field(point(F64(x), F64(y)) * cell)))
  }

  var next = Map<Crossing, Crossing>()
  for x in 0..columns {
    for y in 0..rows { link_cell(edit next, values, x, y) }
  }

  loops(next).map(crossings => crossings.map(crossing => locate(values, crossing) * cell))
}

// Going clockwise round a cell, links each side that leaves the inside to the next that enters it.
fn link_cell(edit next: Map<Crossing, Crossing>, values: [List<F64>], x: Int, y: Int) {
  corners = [(x, y), (x + 1, y), (x + 1, y + 1), (x, y + 1)]
  is_inside = corners.map(((column, row)) => values[column][row] > 0.0)
  for side in 0..4 {
    if not is_inside[side] or is_inside[(side + 1) % 4] { continue }
    var last_outside = (side + 1) % 4
    while not is_inside[(last_outside + 1) % 4] { last_outside = (last_outside + 1) % 4 }
    leaving = (corners[side], corners[(side + 1) % 4])
    next[leaving] = (corners[(last_outside + 1) % 4], corners[last_outside])
  }
}

fn loops(next: Map<Crossing, Crossing>) -> List<List<Crossing>> {
  var found = List<List<Crossing>>(), seen = Set<Crossing>()
  for start, _ in next {
    var crossings = List<Crossing>(), at = start
    while not seen.has(at) {
      seen.add(at)
      crossings.push(at)
      at = next.get(at) else panic("a line ran off the edge of the area")
    }

    if not crossings.is_empty() { found.push(crossings) }
  }

  found
}

fn locate(values: [List<F64>], crossing: Crossing) -> Point {
  ((x, y), (out_x, out_y)) = crossing
  share = values[x][y] / (values[x][y] - values[out_x][out_y])
  point(F64(x), F64(y)).mix(point(F64(out_x), F64(out_y)), share)
}

test "a ring of land has two shores, each at its own radius" {
  middle = point(50.0, 50.0)
  shores = trace(100.0, 100.0, 4.0, at => 10.0 - (geometry.distance(at, middle) - 30.0).abs())
  expect shores.size == 2
  for i, radius in [40.0, 20.0] {
    expect shores[i].all(at => geometry.distance(at, middle).is_near(radius, 0.2))
    for k in 1..shores[i].size {
      expect geometry.distance(shores[i][k - 1], shores[i][k]) < 6.0
    }
  }
}
