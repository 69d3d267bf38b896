// One state of the parchment, in the units of the picture. A drawing says only where things are.
// Which places a road joins is always read from the chart, so no redrawing can change that.
import ./chart { Chart }
import ./geometry { Point, point }
import ./landscape { Landscape }
import ./layout
import ./warp { Pin }
import ./world { World }

pub const width = 1000.0
pub const height = 720.0
const margin = 10.0

// `towns` has a spot for each name, and `day_length` is the scale.
pub data Drawing { towns: List<Point>, landscape: Landscape, day_length: F64 }

// The towns go where the chart puts them, and the real landscape is stretched to fit round them.
pub fn draw(land: World, real: Landscape, chart: Chart) -> Drawing {
  claim result.towns.size == chart.places.size
  claim every a in 0..chart.places.size {
    every b in 0..chart.places.size {
      if chart.is_one_place(a, b) { identical(result.towns[a], result.towns[b]) }
    }
  }

  spots = layout.spots(chart)
  pins = pin_roads(land, spots)
  bent = real.moved(at => warp.bend(pins, at))
  (offset, scale) = frame(bent.edge + spots)
  Drawing {
    towns: spots.map(at => at * scale + offset),
    landscape: bent.moved(at => at * scale + offset),
    day_length: scale,
  }
}

// The pins go along the roads and not in the towns, since a doubled town is in two places at once.
fn pin_roads(land: World, spots: [Point]) -> List<Pin> {
  land.roads.flat_map(road => {
    [0.05, 0.5, 0.95].map(share => Pin {
      from: land.site(road.from).mix(land.site(road.to), share),
      to: spots[road.from].mix(spots[road.to], share),
    })
  })
}

// The offset and the scale that put all these points in the middle of the picture.
fn frame(points: [Point]) -> (Point, F64) {
  var low = points[0], high = points[0]
  for at in points { (low, high) = (low.min(at), high.max(at)) }
  size = high - low
  scale = min((width - 2.0 * margin) / size.x, (height - 2.0 * margin) / size.y)
  (point(width, height) / 2.0 - low.mix(high, 0.5) * scale, scale)
}

pub fn Drawing.mix(self, other: Drawing, share: F64) -> Drawing {
  Drawing {
    towns: landscape.mix_line(@towns, other.towns, share),
    landscape: @landscape.mix(other.landscape, share),
    day_length: @day_length + (other.day_length - @day_length) * share,
  }
}
