// The shape of the real land.
import extra/perlin
import ./compass { Heading }
import ./geometry { Point, point }

pub const width = 1000.0
pub const height = 720.0

// Once there are towns, the land that's far from all of them sinks, which leaves the map no great
// blank spaces.
pub data Terrain { seed: u64, towns: List<Point> = [] }

// How far a spot is above the sea, which is at 0. It's noise on a dome that sinks toward the edges
// of the world, so the land has sea all round it.
pub fn Terrain.elevation(self, at: Point) -> F64 {
  noise = perlin.Noise { grid_spacing: 340.0, seed: @seed, octaves: 5, gain: 0.57 }
  across = (at.x / width * 2.0 - 1.0).abs()
  down = (at.y / height * 2.0 - 1.0).abs()
  shelf = max(max(across, down) - 0.78, 0.0)
  remoteness = max((@towns.map(town => geometry.distance(town, at)).min() else 0.0) - 66.0, 0.0)
  noise.sample(at.x, at.y) * 0.9
    + 0.34
    - 0.52 * (across * across + down * down)
    - 22.0 * shelf * shelf
    - 0.009 * remoteness
}

pub fn Terrain.is_land(self, at: Point) -> Bool { @elevation(at) > 0.0 }

pub fn Terrain.downhill(self, at: Point) -> Point {
  (east, south) = (point(9.0, 0.0), point(0.0, 9.0))
  point(
    @elevation(at - east) - @elevation(at + east),
    @elevation(at - south) - @elevation(at + south),
  ).normalize_or_zero()
}

// The elevations at a spot and in a ring round it.
pub fn Terrain.around(self, at: Point, radius: F64) -> List<F64> {
  ring = [Heading.n, :ne, :e, :se, :s, :sw, :w, :nw].map(way => geometry.toward(way.radians()))
  [@elevation(at)] + ring.map(step => @elevation(at + step * radius))
}

pub fn Terrain.is_inland(self, at: Point, margin: F64) -> Bool {
  @around(at, margin).all(elevation => elevation > 0.0)
}

test "the edges of the world are sea" (seed: u64, step: u8) {
  terrain = Terrain { seed }
  (x, y) = (F64(step) / 255.0 * width, F64(step) / 255.0 * height)
  for (edge_x, edge_y) in [(x, 0.0), (x, height), (0.0, y), (width, y)] {
    expect not terrain.is_land(point(edge_x, edge_y))
  }
}
