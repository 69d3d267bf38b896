// All that's drawn of the country apart from its towns and roads. It's only points, so that the
// whole of it can be bent, and one bending can be blended into another.
import random
import ./contour
import ./geometry { Point, point }
import ./scenery { Scenery }
import ./terrain { height, width }
import ./world { World }

pub type Line = List<Point>

pub data Landscape {
  graticule: List<Line>,
  coasts: List<Line>,
  rivers: List<Line>,
  peaks: List<Point>,
  trees: List<Point>,
}

pub fn survey(land: World) -> Landscape {
  shores = contour.trace(width, height, 8.0, at => land.country.terrain.elevation(at))
  coasts = shores.filter(shore => shore.size > 5)
  var rng = random.stream(land.seed, 1)
  Scenery { peaks, trees, rivers } = scenery.scatter(land.country, edit rng)
  Landscape { graticule: graticule(), coasts, rivers, peaks, trees }
}

// A straight line that has enough points to bend smoothly.
pub fn rule(from: Point, to: Point) -> Line { List.filled_by(25, i => from.mix(to, F64(i) / 24.0)) }

// It's ruled well past the edges of the world, so that it still covers the sheet when it's bent.
fn graticule() -> List<Line> {
  marks = List.filled_by(15, i => F64(i - 3) * 120.0)
  marks.map(x => rule(point(x, -360.0), point(x, 1080.0)))
    + marks[..13].map(y => rule(point(-360.0, y), point(1320.0, y)))
}

pub fn Landscape.moved(self, move: fn(Point) -> Point) -> Landscape {
  Landscape {
    graticule: @graticule.map(line => line.map(move)),
    coasts: @coasts.map(line => line.map(move)),
    rivers: @rivers.map(line => line.map(move)),
    peaks: @peaks.map(move),
    trees: @trees.map(move),
  }
}

// Both landscapes have to be bendings of the same one.
pub fn Landscape.mix(self, other: Landscape, share: F64) -> Landscape {
  Landscape {
    graticule: mix_lines(@graticule, other.graticule, share),
    coasts: mix_lines(@coasts, other.coasts, share),
    rivers: mix_lines(@rivers, other.rivers, share),
    peaks: mix_line(@peaks, other.peaks, share),
    trees: mix_line(@trees, other.trees, share),
  }
}

pub fn mix_line(a: [Point], b: [Point], share: F64) -> Line {
  List.filled_by(a.size, i => a[i].mix(b[i], share))
}

fn mix_lines(a: [Line], b: [Line], share: F64) -> List<Line> {
  List.filled_by(a.size, i => mix_line(a[i], b[i], share))
}
