// The shortest way to make a map true, for someone who knows the truth.
import masks
import ./errands { Errands, Link, Timetable }
import ./expedition { Expedition }
import ./world { World }

// A map is true once she has traveled each tall tale's road, and been to each twin.
type Errand = tall_tale(road: Int) | twin(name: Int)

// Knows the fewest days that are still needed, at any stage of any game in one world.
pub type Guide { pub readonly land: World, errands: List<Errand>, timetable: Timetable }

pub fn Guide.new(land: World) -> Guide {
  errands = errands_of(land)
  timetable = Timetable(land.names.size, links_of(land, errands), set_of(errands, _ => true))
  Guide { land, errands, timetable }
}

fn errands_of(land: World) -> List<Errand> {
  var errands = List<Errand>()
  for i, road in land.roads {
    if road.rumor != land.country.ways[i].leg { errands.push(:tall_tale(i)) }
  }

  for name in 0..land.names.size {
    if twins_of(land, name).size > 0 { errands.push(:twin(name)) }
  }

  errands
}

fn twins_of(land: World, name: Int) -> List<Int> {
  List
    .filled_by(land.names.size, other => other)
    .filter(other => other != name and land.names[other].town == land.names[name].town)
}

fn set_of(errands: [Errand], is_in: fn(Errand) -> Bool) -> Errands {
  masks.bitmask_x32(i => i < errands.size and is_in(errands[i]))
}

// A road can be taken either way, and she has then been to the names at both its ends. Once she has
// been to two twins, she can step from one to the other in no time.
fn links_of(land: World, errands: [Errand]) -> List<Link> {
  var links = List<Link>()
  for i, road in land.roads {
    days = land.country.ways[i].leg.days
    does =
      set_of(errands, it => it == :tall_tale(i) or it == :twin(road.from) or it == :twin(road.to))
    links.push(Link { from: road.from, to: road.to, days, does, waits_for: 0 })
    links.push(Link { from: road.to, to: road.from, days, does, waits_for: 0 })
  }

  for from in 0..land.names.size {
    for to in twins_of(land, from) {
      waits_for = set_of(errands, it => it == :twin(from) or it == :twin(to))
      links.push(Link { from, to, days: 0, does: 0, waits_for })
    }
  }

  links
}

pub fn Guide.days_needed(self, stage: Expedition) -> Int {
  left = set_of(@errands, errand => match errand {
    :tall_tale(road) => not stage.chart.roads[road].is_traveled()
    :twin(name) => not stage.is_visited[name]
  })

  @timetable.days(left, stage.here)
}

pub fn Guide.fewest_days(self) -> Int { @days_needed(@land.set_out()) }

// The days that she would lose by taking this road next.
pub fn Guide.days_lost(self, stage: Expedition, road: Int) -> Int {
  require stage.can_take(road)

  var after = copy stage
  _ = after.travel(road)
  @land.country.ways[road].leg.days + @days_needed(after) - @days_needed(stage)
}

// The first of her roads that loses no days.
pub fn Guide.best_road(self, stage: Expedition) -> Int {
  require not stage.is_map_true()

  stage.chart.roads_at(stage.here).first_where(road => @days_lost(stage, road) == 0)
    else panic("a shortest way starts with some road")
}

// The game of someone who loses no days.
pub fn Guide.shortest_way(self) -> Expedition {
  var stage = @land.set_out()
  while not stage.is_map_true() { _ = stage.travel(@best_road(stage)) }
  stage
}

// A journey that lost `days`, and a road that would have lost none. `journey` is how many came
// before it, and `day` is when she set out. The names are those that were on the map then.
pub data Loss {
  journey: Int,
  day: Int,
  days: Int,
  from: Int,
  road: Int,
  to: Int,
  better_road: Int,
  better_to: Int,
}

// The journeys that lost any days, in a game of these roads.
pub fn Guide.losses(self, roads: [Int]) -> List<Loss> {
  var stage = @land.set_out(), losses = List<Loss>()
  for road in roads {
    if not stage.can_take(road) { break }
    if not stage.is_map_true() and @days_lost(stage, road) > 0 { losses.push(@loss(stage, road)) }
    _ = stage.travel(road)
  }

  losses
}

fn Guide.loss(self, stage: Expedition, road: Int) -> Loss {
  (chart, better_road) = (stage.chart, @best_road(stage))
  Loss {
    journey: stage.journeys.size,
    day: stage.days_gone(),
    days: @days_lost(stage, road),
    from: chart.places[stage.here],
    road,
    to: chart.places[chart.far_end(road, stage.here)],
    better_road,
    better_to: chart.places[chart.far_end(better_road, stage.here)],
  }
}
