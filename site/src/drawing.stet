// One state of the parchment, in the units of the picture. A drawing says only where things are.
// Which places a road joins is always read from the chart, so no redrawing can change that.
import ./chart { Chart }
import ./country
import ./doubt { Doubts }
import ./expedition { Expedition }
import ./geometry { Point, bounds, point }
import ./ink { Curve }
import ./landscape { Landscape, Line }
import ./layout
import ./lettering { Hand }
import ./margins { Margins, Monster }
import ./warp { Pin }
import ./world { World }

pub const width = 1000.0
pub const height = 720.0
const sea_margin = 50.0

// How far the edge of the sheet may be pulled in from the edge of the picture.
const most_pucker = 36.0

pub data Drawing {
  towns: List<Point>,        // There's a spot for each name.
  name_shifts: List<Point>,  // Each name is written this far from its usual spot, below its town.
  days_shifts: List<Point>,  // Each road's days are written this far from its middle.
  landscape: Landscape,
  margins: Margins,
  edge: Line,  // This is the outline of the sheet.
  day_length: F64,
  hand: Hand,
}

// The towns go where the chart puts them, and the real landscape is stretched to fit round them.
// If her pin is to be shown, the lettering keeps clear of it at the name `here`.
pub fn draw(
  land: World,
  real: Landscape,
  chart: Chart,
  hand: Hand = :fine,
  here: Int? = none,
) -> Drawing {
  claim result.towns.size == chart.places.size
  claim every a in 0..chart.places.size {
    every b in 0..chart.places.size {
      if chart.is_one_place(a, b) { identical(result.towns[a], result.towns[b]) }
    }
  }

  spots = layout.spots(chart)
  pins = pin_roads(land, spots)
  bent = real.moved(at => warp.bend(pins, at))
  (offset, scale) = frame(bent.coasts.flat_map(coast => coast) + spots)
  towns = spots.map(at => at * scale + offset)
  framed = bent.moved(at => at * scale + offset)
  monsters = margins.monsters_at_home(land, real.coasts).map(monster => {
    Monster { ..monster, at: warp.bend(pins, monster.at) * scale + offset }
  })

  extras = margins.arrange(point(width, height), framed.coasts, towns, chart, monsters)
  shifts = lettering.shifts(land, chart, towns, point(width, height), hand, here)
  Drawing {
    towns,
    name_shifts: shifts.names,
    days_shifts: shifts.days,
    landscape: framed,
    margins: extras,
    edge: pucker(pins),
    day_length: scale,
    hand,
  }
}

// The pins go along the roads and not in the towns, since a doubled town is in two places at once.
fn pin_roads(land: World, spots: [Point]) -> List<Pin> {
  land.roads.flat_map(road => {
    [0.05, 0.5, 0.95].map(share => Pin {
      from: land.site(road.from).mix(land.site(road.to), share),
      to: spots[road.from].mix(spots[road.to], share),
    })
  })
}

// The offset and the scale that put all these points in the middle of the picture.
fn frame(points: [Point]) -> (Point, F64) {
  (low, high) = bounds(points)
  room = (point(width, height) - 2.0 * sea_margin) / (high - low)
  scale = min(room.x, room.y)
  (point(width, height) / 2.0 - low.mix(high, 0.5) * scale, scale)
}

// The sheet's edge bends with the map, and lies flat when the map is true. Its bend is damped, or
// the sheet would leave the land too little of the picture.
fn pucker(pins: [Pin]) -> Line {
  corners = [point(0.0, 0.0), point(width, 0.0), point(width, height), point(0.0, height)]
  flat = [0, 1, 2, 3].flat_map(i => landscape.rule(corners[i], corners[(i + 1) % 4]))
  bent = flat.map(at => warp.bend(pins, at))
  (low, high) = bounds(bent)
  List.filled_by(flat.size, i => {
    shift = (bent[i] - low) / (high - low) * point(width, height) - flat[i]
    flat[i] + shift.map(along => most_pucker * (along / 130.0).tanh())
  })
}

// The real coasts at this drawing's scale, lined up with it by the center of the towns.
pub fn Drawing.true_coasts(self, land: World, real: Landscape) -> List<Line> {
  real_center = geometry.center(List.filled_by(@towns.size, name => land.site(name)))
  drawn_center = geometry.center(@towns)
  real.moved(at => drawn_center + (at - real_center) * (@day_length / country.day_length)).coasts
}

pub fn Drawing.mix(self, other: Drawing, share: F64) -> Drawing {
  claim result.towns.size == @towns.size
  claim every name, at in result.towns { identical(at, @towns[name].mix(other.towns[name], share)) }

  Drawing {
    towns: landscape.mix_line(@towns, other.towns, share),
    name_shifts: landscape.mix_line(@name_shifts, other.name_shifts, share),
    days_shifts: landscape.mix_line(@days_shifts, other.days_shifts, share),
    margins: @margins.mix(other.margins, share),
    edge: landscape.mix_line(@edge, other.edge, share),
    landscape: @landscape.mix(other.landscape, share),
    day_length: @day_length + (other.day_length - @day_length) * share,
    hand: other.hand,
  }
}

// The line that's inked for a road.
pub fn Drawing.curve_of(self, chart: Chart, road: Int) -> Curve {
  claim identical(result.from, @towns[chart.roads[road].from])
  claim identical(result.to, @towns[chart.roads[road].to])

  ink.road_curve(road, @towns[chart.roads[road].from], @towns[chart.roads[road].to])
}

// Whether a name has a town inked for it. A second name keeps its own until it has slid all the way
// into its twin, however long that takes.
pub fn Drawing.shows(self, chart: Chart, name: Int) -> Bool {
  chart.places[name] == name or @towns[name] != @towns[chart.places[name]]
}

// Whether `at` has a town on it, which is shown and is this name's place.
spec fn Drawing.shows_place_at(self, chart: Chart, name: Int, at: Point) -> Bool {
  any shown in 0..chart.places.size {
    @shows(chart, shown)
      and chart.is_one_place(shown, name)
      and (identical(@towns[shown], at) or @towns[shown] == at)
  }
}

// Each road ends on its own towns, and they're shown. This holds of any drawing at all, so it
// doesn't matter what has interrupted a bend.
pub proof fn ends_roads_on_shown_towns(drawing: Drawing, chart: Chart, road: Int) {
  require drawing.towns.size == chart.places.size and 0 <= road < chart.roads.size
  claim drawing.shows_place_at(chart, chart.roads[road].from, drawing.curve_of(chart, road).from)
  claim drawing.shows_place_at(chart, chart.roads[road].to, drawing.curve_of(chart, road).to)
}

// Where a road's days are written.
pub fn Drawing.days_at(self, chart: Chart, road: Int) -> Point {
  @curve_of(chart, road).at(0.5) + @days_shifts[road]
}

// At every moment of the redrawing that follows any journey or any change of doubts, each road's
// line still runs between the two places that it joined before. If she can't take the road, only
// the doubts change. Nothing calls this, and it's here for its claim.
pub fn keeps_roads_joined(
  land: World,
  real: Landscape,
  start: Expedition,
  taken: Int,
  old_doubts: Doubts,
  new_doubts: Doubts,
  share: F64,
) -> ProofOnly<Bool> {
  claim result

  var arrived = copy start
  _ = arrived.travel(taken)
  before = doubt.pencil_in(start.chart, old_doubts)
  after = doubt.pencil_in(arrived.chart, new_doubts)
  shown = draw(land, real, before).mix(draw(land, real, after), share)
  curves = List.filled_by(after.roads.size, road => shown.curve_of(after, road))
  proof_only(
    every i,
    was in start.chart.roads {
      identical(curves[i].from, shown.towns[start.chart.places[was.from]])
        and identical(curves[i].to, shown.towns[start.chart.places[was.to]])
    },
  )
}

// Clearing a doubt gives back exactly the drawing that she would have had without it.
pub proof fn leaves_no_trace_of_doubt(
  land: World,
  real: Landscape,
  told: Chart,
  hand: Hand,
  here: Int?,
  without: Doubts,
  cleared: Doubts,
) {
  require every teller: Int { cleared.has(teller) == without.has(teller) }
  claim if draw(land, real, doubt.pencil_in(told, without), hand, here) returns expected {
    if draw(land, real, doubt.pencil_in(told, cleared), hand, here) returns drawn {
      identical(drawn, expected)
    }
  }

  doubt.forgets_cleared_doubts(told, without, cleared)
}
