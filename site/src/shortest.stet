// The shortest way to make a map true, for someone who knows the truth, and the days that she lost
// by going otherwise.
import masks
import ./errands { Errands, Link, Timetable, is_no_shortcut }
import ./expedition { Expedition }
import ./world { World }

// A map is true once she has traveled each tall tale's road, and been to each twin.
type Errand = tall_tale(road: Int) | twin(name: Int)

// Knows the fewest days that are still needed, at any stage of any game in one world.
pub type Guide { pub readonly land: World, errands: List<Errand>, timetable: Timetable }
  claim every errand in @errands { is_needed(@land, errand) }
  claim @timetable.stop_count == @land.names.size and @timetable.rows.size == all_of(@errands) + 1
  claim has_roads(@land, @errands, @timetable.links)
  claim has_twins(@land, @errands, @timetable.links, @land.names.size)

pub fn Guide.new(land: World) -> Guide {
  claim identical(result.land, land)

  errands = errands_of(land)
  timetable = Timetable(land.names.size, links_of(land, errands), all_of(errands))
  Guide { land, errands, timetable }
}

fn errands_of(land: World) -> List<Errand> {
  claim every errand in result { is_needed(land, errand) }

  var errands = List<Errand>()
  for i, road in land.roads {
    if road.rumor != land.country.ways[i].leg { errands.push(:tall_tale(i)) }
  }

  for name in 0..land.names.size {
    for other in 0..land.names.size {
      if are_twins(land, name, other) {
        errands.push(:twin(name))
        break
      }
    }
  }

  errands
}

spec fn is_needed(land: World, errand: Errand) -> Bool {
  match errand {
    :tall_tale(i) => land.roads.get(i) is some(road)
      and land.country.ways.get(i) is some(way)
      and road.rumor != way.leg
    :twin(name) => 0 <= name < land.names.size
      and (any other in 0..land.names.size { are_twins(land, name, other) })
  }
}

fn are_twins(land: World, a: Int, b: Int) -> Bool {
  require 0 <= a < land.names.size and 0 <= b < land.names.size
  claim never panics

  a != b and land.names[a].town == land.names[b].town
}

// Each errand has the bit of its position in the list. No map has more than 16.
fn all_of(errands: [Errand]) -> Errands { masks.bitmask_x32(i => i < errands.size) }

// The errands that are this road's, or either of these names'.
fn errands_at(errands: [Errand], road: Int?, a: Int, b: Int) -> Errands {
  masks.bitmask_x32(
    i => i < errands.size and match errands[i] {
      :tall_tale(told) => told == road
      :twin(name) => name == a or name == b
    }
  )
}

fn Guide.errands_left(self, stage: Expedition) -> Errands {
  proved require @land.is_home_to(stage)
  claim result <= all_of(@errands)
  claim never panics

  masks.bitmask_x32(i => {
    i < @errands.size and match @errands[i] {
      :tall_tale(road) => not stage.chart.roads[road].is_traveled()
      :twin(name) => not stage.is_visited[name]
    }
  })
}

fn links_of(land: World, errands: [Errand]) -> List<Link> {
  claim has_roads(land, errands, result) and has_twins(land, errands, result, land.names.size)

  var links = List<Link>()
  for i, road in land.roads {
    days = land.country.ways[i].leg.days
    links.push(along(errands, i, days, road.from, road.to))
    links.push(along(errands, i, days, road.to, road.from))
  }

  for from in 0..land.names.size {
    for to in 0..land.names.size {
      invariant has_roads(land, errands, links) and has_twins(land, errands, links, from)
      invariant every done in 0..to {
        if are_twins(land, from, done) { links.has(across(errands, from, done)) }
      }

      if are_twins(land, from, to) { links.push(across(errands, from, to)) }
    }
  }

  links
}

// Once she has taken a road, she has been to the names at both its ends.
fn along(errands: [Errand], road: Int, days: Int, from: Int, to: Int) -> Link {
  Link { from, to, days, does: errands_at(errands, road, from, to), waits_for: 0 }
}

// Twins share their roads once she has been to both, as if she could step across in no time.
fn across(errands: [Errand], from: Int, to: Int) -> Link {
  Link { from, to, days: 0, does: 0, waits_for: errands_at(errands, none, from, to) }
}

spec fn has_roads(land: World, errands: [Errand], links: [Link]) -> Bool {
  every i, road in land.roads {
    land.country.ways.get(i) is some(way)
      and links.has(along(errands, i, way.leg.days, road.from, road.to))
      and links.has(along(errands, i, way.leg.days, road.to, road.from))
  }
}

// Whether the first `count` names are linked to their twins.
spec fn has_twins(land: World, errands: [Errand], links: [Link], count: Int) -> Bool {
  every from in 0..count {
    every to in 0..land.names.size {
      if are_twins(land, from, to) { links.has(across(errands, from, to)) }
    }
  }
}

fn Guide.days_needed(self, stage: Expedition) -> Int {
  proved require @land.is_home_to(stage)
  claim if stage.is_map_true() { result == 0 }
  claim never panics

  @timetable.rows[@errands_left(stage)][stage.here]
}

pub fn Guide.fewest_days(self) -> Int { @days_needed(@land.set_out()) }

spec fn days_spent(stage: Expedition) -> Int { stage.journeys.sum(journey => journey.days) }

// How many days the game will have taken, if she loses no more.
spec fn Guide.days_at_best(self, stage: Expedition) -> Int {
  require @land.is_home_to(stage)

  days_spent(stage) + @days_needed(stage)
}

// The game after one more journey.
fn taking(stage: Expedition, road: Int) -> Expedition {
  proved require stage.can_take(road)
  claim days_spent(result) == days_spent(stage) + stage.real().legs[road].days
  claim result.score.days == if stage.is_map_true() { stage.score.days } else { days_spent(result) }
  claim if stage.is_map_true() { result.is_map_true() }

  var after = copy stage
  _ = after.travel(road)
  prove after.journeys == stage.journeys + [after.journeys[stage.journeys.size]]
  after
}

// The days that she would lose by taking this road next.
fn Guide.days_lost(self, stage: Expedition, road: Int) -> Int {
  proved require @land.is_home_to(stage) and stage.can_take(road)
  claim result >= 0
  claim result == @days_at_best(taking(stage, road)) - @days_at_best(stage)

  after = taking(stage, road)
  prove @land.is_home_to(after)
  prove stage.real().legs[road].days == @land.country.ways[road].leg.days

  // The journey is a link from the road's near end, after a step across to that from any twin.
  spec tale = @land.roads[road]
  spec near = if stage.chart.is_one_place(tale.from, stage.here) { tale.from } else { tale.to }
  spec left = @errands_left(stage)
  spec link = along(@errands, road, @land.country.ways[road].leg.days, near, after.here)
  prove stage.chart.roads[road].from == tale.from and stage.chart.roads[road].to == tale.to
  prove stage.chart.is_one_place(near, stage.here) and stage.is_visited[near]
  prove @timetable.links.has(link)
  proof same_errands(@errands_left(after), left, link.does)
  prove is_no_shortcut(link, left, @timetable.rows[left], @timetable.rows)
  prove if near != stage.here {
    @timetable.rows[left][stage.here] <= @timetable.rows[left][near]
  } by {
    prove @timetable.links.has(across(@errands, stage.here, near))
    prove (errands_at(@errands, none, stage.here, near) & left) == 0
    prove is_no_shortcut(
      across(@errands, stage.here, near),
      left,
      @timetable.rows[left],
      @timetable.rows,
    )
  }

  @land.country.ways[road].leg.days + @days_needed(after) - @days_needed(stage)
}

// The first of her roads that loses no days.
fn Guide.best_road(self, stage: Expedition) -> Int {
  proved require @land.is_home_to(stage) and not stage.is_map_true()
  claim stage.can_take(result)
    and @days_lost(stage, result) returns _
    and @days_lost(stage, result) == 0

  stage.chart.roads_at(stage.here).first_where(road => @days_lost(stage, road) == 0)
    else panic("a shortest way starts with some road")
}

// The game of someone who loses no days.
pub fn Guide.shortest_way(self) -> Expedition {
  claim @land.is_home_to(result) and result.is_map_true()
  claim result.score.days == @fewest_days()

  // Anyone who takes its roads from the start has just this game.
  claim every roads: List<Int> {
    if roads == result.journeys.map(journey => journey.road) {
      if @land.replay(roads) returns played { identical(played, result) }
    }
  }

  var stage = @land.set_out()
  while not stage.is_map_true() {
    invariant @land.is_home_to(stage)
    invariant @days_at_best(stage) == @fewest_days()
    invariant stage.score.days == days_spent(stage)
    invariant every roads: List<Int> {
      if stage.journeys.size <= roads.size
          and (every i, journey in stage.journeys { journey.road == roads[i] }) {
        if @land.replay(roads) returns _ {
          identical(stage, World.replay.given(@land, roads).after(stage.journeys.size).expedition)
        }
      }
    }

    stage = taking(stage, @best_road(stage))
  }

  stage
}

// A journey that lost `days`, and a road that would have lost none. `journey` is how many came
// before it, and `day` is when she set out. The names are those that were on the map then.
pub data Loss {
  journey: Int,
  day: Int,
  days: Int,
  from: Int,
  road: Int,
  to: Int,
  better_road: Int,
  better_to: Int,
}

// The journeys that lost any days, in a game of these roads.
pub fn Guide.losses(self, roads: [Int]) -> List<Loss> {
  claim every loss in result { loss.days > 0 }
  claim if @land.replay(roads) returns played {
    if played.is_map_true() {
      result.sum(loss => loss.days) == played.score.days - @fewest_days()
    }
  }

  var stage = @land.set_out(), losses = List<Loss>()
  for i, road in roads {
    invariant identical(stage, World.replay.given(@land, roads).after(i).expedition)
    invariant @land.is_home_to(stage)
    invariant stage.is_map_true() or stage.score.days == days_spent(stage)
    invariant losses.sum(loss => loss.days)
      == stage.score.days + @days_needed(stage) - @fewest_days()

    if not stage.can_take(road) { break }
    if not stage.is_map_true() and @days_lost(stage, road) > 0 { losses.push(@loss(stage, road)) }
    stage = taking(stage, road)
  }

  losses
}

fn Guide.loss(self, stage: Expedition, road: Int) -> Loss {
  proved require @land.is_home_to(stage) and stage.can_take(road) and not stage.is_map_true()
  claim result.days == @days_lost(stage, road) and @days_lost(stage, result.better_road) == 0

  (chart, better_road) = (stage.chart, @best_road(stage))
  Loss {
    journey: stage.journeys.size,
    day: stage.days_gone(),
    days: @days_lost(stage, road),
    from: chart.places[stage.here],
    road,
    to: chart.places[chart.far_end(road, stage.here)],
    better_road,
    better_to: chart.places[chart.far_end(better_road, stage.here)],
  }
}

// Nobody can make a map true in under its fewest days. Nothing calls this, and it's here for its
// claim.
pub fn is_never_beaten(land: World, roads: [Int]) -> Bool {
  claim result

  guide = Guide(land)
  fewest = guide.fewest_days()
  var stage = land.set_out()
  for road in roads {
    invariant stage.is_map_true() or stage.score.days == days_spent(stage)
    invariant stage.score.days + guide.days_needed(stage) >= fewest

    if not stage.can_take(road) { break }
    _ = guide.days_lost(stage, road)
    stage = taking(stage, road)
  }

  not stage.is_map_true() or stage.score.days >= fewest
}

proof fn same_errands(after: Errands, left: Errands, done: Errands) {
  require every k in 0..32 {
    has_bit32(after, k) == (has_bit32(left, k) and not has_bit32(done, k))
  }

  claim after == left & ~done by bits
}
