// All that's drawn of the country apart from its towns and roads. It's only points, so that the
// whole of it can be bent, and one bending can be blended into another.
import ./contour
import ./geometry { Point, point }
import ./terrain { height, width }
import ./world { World }

pub type Line = List<Point>

// `edge` is the outline of the sheet, and `graticule` has its ruled lines.
pub data Landscape { edge: Line, graticule: List<Line>, coasts: List<Line> }

pub fn survey(land: World) -> Landscape {
  shores = contour.trace(width, height, 8.0, at => land.country.terrain.elevation(at))
  Landscape { edge: edge(), graticule: graticule(), coasts: shores.filter(shore => shore.size > 5) }
}

// A straight line that has enough points to bend smoothly.
fn rule(from: Point, to: Point) -> Line { List.filled_by(25, i => from.mix(to, F64(i) / 24.0)) }

fn edge() -> Line {
  corners = [point(0.0, 0.0), point(width, 0.0), point(width, height), point(0.0, height)]
  [0, 1, 2, 3].flat_map(i => rule(corners[i], corners[(i + 1) % 4]))
}

fn graticule() -> List<Line> {
  meridians = List.filled_by(7, i => F64(i + 1) * width / 8.0)
  parallels = List.filled_by(5, i => F64(i + 1) * height / 6.0)
  meridians.map(x => rule(point(x, 0.0), point(x, height)))
    + parallels.map(y => rule(point(0.0, y), point(width, y)))
}

pub fn Landscape.moved(self, move: fn(Point) -> Point) -> Landscape {
  Landscape {
    edge: @edge.map(move),
    graticule: @graticule.map(line => line.map(move)),
    coasts: @coasts.map(line => line.map(move)),
  }
}

// Both landscapes have to be bendings of the same one.
pub fn Landscape.mix(self, other: Landscape, share: F64) -> Landscape {
  Landscape {
    edge: mix_line(@edge, other.edge, share),
    graticule: mix_lines(@graticule, other.graticule, share),
    coasts: mix_lines(@coasts, other.coasts, share),
  }
}

pub fn mix_line(a: [Point], b: [Point], share: F64) -> Line {
  List.filled_by(a.size, i => a[i].mix(b[i], share))
}

fn mix_lines(a: [Line], b: [Line], share: F64) -> List<Line> {
  List.filled_by(a.size, i => mix_line(a[i], b[i], share))
}
