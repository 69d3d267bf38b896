// The traveler's journeys, and what they teach the scribe. Only this code records a journey or
// merges towns, so the rules of the game are claimed here. An expedition's chart has no guesses,
// which doubt.stet pencils in on a copy.
import ./chart { Chart, Days, Leg, Road }

// What's really so: the town that each name belongs to, and the leg that each road is.
pub data Truth { towns: List<Int>, legs: List<Leg> }

// One journey along one road. `from` and `to` are the names that the map showed when she set out,
// and `known_as` is the name that she already had for the town, if that was another.
pub data Journey { road: Int, from: Int, to: Int, days: Days, is_first_time: Bool, known_as: Int? }

// The days that she has spent, the roads that she has traveled, and what she has put right.
pub data Score { days: Int = 0, roads: Int = 0, tall_tales: Int = 0, twins: Int = 0 }

pub type Expedition {
  truth: Truth,
  pub readonly chart: Chart,
  pub readonly here: Int,
  pub readonly is_visited: List<Bool>,
  pub readonly journeys: List<Journey>,
  pub readonly score: Score = Score {},
}
  claim @truth.towns.size == @chart.places.size and @is_visited.size == @chart.places.size
  claim @truth.legs.size == @chart.roads.size
  claim @chart.has_name(@here) and @is_visited[@here]
  claim every road in @chart.roads { road.guess is none }
  // Every road that she has ever traveled is shown as it really is, whatever was said of it.
  claim every journey in @journeys {
    0 <= journey.road < @chart.roads.size
      and @chart.roads[journey.road].believed() == @truth.legs[journey.road]
  }
  // No road is shown as traveled unless she has traveled it.
  claim every i, road in @chart.roads {
    road.is_traveled() == (any journey in @journeys { journey.road == i })
  }
  // Two real towns are never drawn as one.
  claim every a in 0..@chart.places.size {
    every b in 0..@chart.places.size {
      if @chart.is_one_place(a, b) { @truth.towns[a] == @truth.towns[b] }
    }
  }
  // Two names are one place just when she has been to both, and found the same town.
  claim every a in 0..@chart.places.size {
    every b in 0..@chart.places.size {
      @chart.is_one_place(a, b)
        == (a == b or (@is_visited[a] and @is_visited[b] and @truth.towns[a] == @truth.towns[b]))
    }
  }

// Other modules' claims can speak of the truth, though their code can't read it.
pub spec fn Expedition.real(self) -> Truth { @truth }

pub fn Expedition.new(take truth: Truth, take roads: List<Road>, home: Int) -> Expedition {
  require 0 <= home < truth.towns.size and truth.legs.size == roads.size
  require roads.all(road => 0 <= road.from < truth.towns.size and 0 <= road.to < truth.towns.size)
  require roads.all(road => not road.is_traveled() and not road.is_guessed())
  claim result.real() == truth and result.chart.roads == roads
  claim result.here == home and result.journeys.is_empty() and result.score == Score {}
  claim every name in 0..truth.towns.size {
    result.chart.places[name] == name and result.is_visited[name] == (name == home)
  }

  name_count = truth.towns.size
  is_visited = List.filled_by(name_count, name => name == home)
  Expedition { truth, chart: Chart(name_count, roads), here: home, is_visited, journeys: [] }
}

pub fn Expedition.can_take(self, road: Int) -> Bool {
  // This spells out `meets`, which the other claims share with the code.
  spec places = @chart.places
  claim result
    == (@chart.roads.get(road) is some(way)
      and (places[way.from] == places[@here] or places[way.to] == places[@here]))

  0 <= road < @chart.roads.size and @chart.meets(road, @here)
}

// Returns false, and changes nothing, if the road doesn't start where she is.
pub fn Expedition.travel(edit self, road: Int) -> Bool {
  spec before = old @chart
  claim result == (old self).can_take(road)
  claim if not result { identical(self, old self) }
  claim @truth == old @truth
  claim if result {
    @here == before.far_end(road, old @here)
      and @chart.roads[road].traveled == @truth.legs[road]
      and @journeys.size == old @journeys.size + 1
      and @journeys[..@journeys.size - 1] == old @journeys
  }

  // The journey is written down under the names that the map showed when she set out.
  claim if result {
    @journeys[@journeys.size - 1] is Journey { road: taken, from, to, days, is_first_time, .. }
      and taken == road
      and from == before.places[old @here]
      and to == before.places[@here]
      and days == @truth.legs[road].days
      and is_first_time == (every earlier in old @journeys { earlier.road != road })
  }

  // She recognizes a town just when its name is new to her and the town isn't. The map then shows
  // it under the name that she knew, and no other place is renamed.
  claim if result {
    if @journeys[@journeys.size - 1].known_as is some(known) {
      not (old @is_visited)[@here]
        and before.has_name(known)
        and (old @is_visited)[known]
        and before.places[known] == known
        and @truth.towns[known] == @truth.towns[@here]
        and @chart.places[@here] == known
    } else {
      @chart.places[@here] == before.places[@here]
        and ((old @is_visited)[@here]
          or (every other, town in @truth.towns {
            not ((old @is_visited)[other] and town == @truth.towns[@here])
          }))
    }
  }

  claim every name, place in before.places { name == @here or @chart.places[name] == place }

  // She learns of no other road, and has been to no other new name.
  claim every other in 0..before.roads.size {
    other == road or @chart.roads[other] == before.roads[other]
  }

  claim every name in 0..before.places.size {
    @is_visited[name] == (old @is_visited[name] or name == @here)
  }

  // No road is added, lost or moved, and no tale is rewritten.
  claim @chart.roads.size == before.roads.size
  claim every i, was in before.roads {
    @chart.roads[i] == Road { ..was, traveled: @chart.roads[i].traveled }
  }

  // No place loses a road, even if it's merged.
  claim every name in 0..before.places.size {
    every i in 0..before.roads.size {
      if before.meets(i, name) { @chart.meets(i, name) }
    }
  }

  // No place gains a road that doesn't really end in its town.
  claim every name, town in @truth.towns {
    every i, was in before.roads {
      if @chart.meets(i, name) {
        @truth.towns[was.from] == town or @truth.towns[was.to] == town
      }
    }
  }

  // A true map stays true, and nothing that she does then changes her score. Until then, the score
  // takes in every journey.
  claim if (old self).is_map_true() { @is_map_true() and @score == old @score }
  claim if result and not (old self).is_map_true() { @score == @totals() }

  if not @can_take(road) { return false }

  was_true = @is_map_true()
  there = @chart.far_end(road, @here)
  known_as = @earlier_name(there)
  journey = Journey {
    road,
    from: @chart.places[@here],
    to: @chart.places[there],
    days: @truth.legs[road].days,
    is_first_time: not @chart.roads[road].is_traveled(),
    known_as,
  }

  @chart.record(road, @truth.legs[road])
  if known_as is some(earlier) { @chart.merge(earlier, there) }
  @is_visited[there] = true
  @here = there
  @journeys.push(journey)
  if not was_true { @score = @totals() }
  true
}

// If this name is new to her but the town isn't, returns the name that she knows the town by.
fn Expedition.earlier_name(self, name: Int) -> Int? {
  if @is_visited[name] { return none }
  for other in 0..@truth.towns.size {
    if @is_visited[other] and @truth.towns[other] == @truth.towns[name] {
      return @chart.places[other]
    }
  }

  none
}

// Her roads in order, as a save has them.
pub fn Expedition.roads_taken(self) -> List<Int> { @journeys.map(journey => journey.road) }

pub fn Expedition.days_gone(self) -> Int { @journeys.sum(journey => journey.days) }

pub fn Expedition.is_tall_tale(self, road: Int) -> Bool {
  @chart.roads[road].rumor != @truth.legs[road]
}

// How many of the map's mistakes of one kind she has put right.
pub data Tally { found: Int, total: Int }

pub fn Expedition.tall_tales(self) -> Tally {
  tall = List.filled_by(@chart.roads.size, road => road).filter(road => @is_tall_tale(road))
  Tally { found: tall.count(road => @chart.roads[road].is_traveled()), total: tall.size }
}

pub fn Expedition.doubled_towns(self) -> Tally {
  name_count = @chart.places.size
  Tally {
    found: name_count - Set.of(@chart.places).size,
    total: name_count - Set.of(@truth.towns).size,
  }
}

fn Expedition.totals(self) -> Score {
  Score {
    days: @days_gone(),
    roads: @chart.roads.count(road => road.is_traveled()),
    tall_tales: @tall_tales().found,
    twins: @doubled_towns().found,
  }
}

// Whether there's nothing false left on the map, which ends the game.
pub fn Expedition.is_map_true(self) -> Bool {
  claim result == (has_true_roads(self) and has_each_town_once(self))

  for i, road in @chart.roads {
    if road.believed() != @truth.legs[i] { return false }
  }

  for a, town in @truth.towns {
    for b, other in @truth.towns {
      if town == other and not @chart.is_one_place(a, b) { return false }
    }
  }

  true
}

spec fn has_true_roads(it: Expedition) -> Bool {
  every i, road in it.chart.roads { road.believed() == it.truth.legs[i] }
}

spec fn has_each_town_once(it: Expedition) -> Bool {
  every a, town in it.truth.towns {
    every b, other in it.truth.towns { (town == other) == it.chart.is_one_place(a, b) }
  }
}
