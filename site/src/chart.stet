// What the scribe knows: the names that he has heard, the roads between them, and how long each
// road is said or known to be. A chart has no geometry, and knows nothing of the real country.
//
// Names, roads and merchants are known by their positions in their lists.
import ./compass { Heading }

pub type Days = Int where it >= 1

// How long a road is, and which way it runs from its start.
pub data Leg { days: Days, heading: Heading }

pub data Road {
  from: Int,
  to: Int,
  teller: Int,
  rumor: Leg,             // This is what the teller said, and nothing writes over it.
  guess: Days? = none,    // These are the days that she has penciled in, if she doubts the teller.
  traveled: Leg? = none,  // This is what she found.
}

// The leg that the map shows, and is drawn to fit.
pub fn Road.believed(self) -> Leg {
  claim if @traveled is some(leg) {
    result == leg
  } else if @guess is some(days) {
    result == Leg { days, heading: @rumor.heading }
  } else {
    result == @rumor
  }

  @traveled else Leg { ..@rumor, days: @guess else @rumor.days }
}

pub fn Road.is_traveled(self) -> Bool { @traveled is not none }

pub fn Road.is_guessed(self) -> Bool { @guess is not none }

// A place is one town on the parchment, which may have several names. It's known by one of them,
// and `places` gives that one for each name.
pub type Chart { pub readonly roads: List<Road>, pub readonly places: List<Int> }
  claim every road in @roads {
    0 <= road.from < @places.size and 0 <= road.to < @places.size
  }
  claim every place in @places { 0 <= place < @places.size and @places[place] == place }

// A chart on which every name is a place of its own.
pub fn Chart.new(name_count: Size, take roads: List<Road>) -> Chart {
  require roads.all(road => 0 <= road.from < name_count and 0 <= road.to < name_count)
  claim result.roads == roads and result.places.size == name_count
  claim every name in 0..name_count { result.places[name] == name }

  Chart { roads, places: List.filled_by(name_count, name => name) }
}

pub fn Chart.has_name(self, name: Int) -> Bool { 0 <= name < @places.size }

pub fn Chart.is_one_place(self, a: Int, b: Int) -> Bool {
  require @has_name(a) and @has_name(b)
  claim never panics

  @places[a] == @places[b]
}

// Whether a road ends at the place that has this name.
pub fn Chart.meets(self, road: Int, name: Int) -> Bool {
  @is_one_place(@roads[road].from, name) or @is_one_place(@roads[road].to, name)
}

pub fn Chart.roads_at(self, name: Int) -> List<Int> {
  require @has_name(name)
  claim every road: Int {
    result.has(road) == (0 <= road < @roads.size and @meets(road, name))
  }

  var found = List<Int>()
  for road in 0..@roads.size {
    if @meets(road, name) { found.push(road) }
  }

  found
}

// The name at the other end of a road, for someone who sets out from `name`.
pub fn Chart.far_end(self, road: Int, name: Int) -> Int {
  require 0 <= road < @roads.size and @has_name(name) and @meets(road, name)
  claim (@places[@roads[road].from], @roads[road].to) == (@places[name], result)
    or (@places[@roads[road].to], @roads[road].from) == (@places[name], result)

  if @is_one_place(@roads[road].from, name) { @roads[road].to } else { @roads[road].from }
}

pub type Standing = untried | truthful | exaggerates

// What her journeys have shown of a merchant.
pub fn Chart.standing(self, teller: Int) -> Standing {
  // Nobody is accused unless she has traveled one of his roads, and found it other than he said.
  claim (result == :exaggerates) == (any road in @roads {
    road.teller == teller and road.traveled is some(leg) and leg != road.rumor
  })

  claim (result == :untried)
    == (every road in @roads { road.teller != teller or road.traveled is none })

  if @roads.any(
    road => road.teller == teller and road.is_traveled() and road.traveled != road.rumor
  ) {
    return :exaggerates
  }

  if @roads.any(road => road.teller == teller and road.is_traveled()) {
    :truthful
  } else {
    :untried
  }
}

// Writes down what a road was found to be.
pub fn Chart.record(edit self, road: Int, leg: Leg) {
  require 0 <= road < @roads.size
  claim @places == old @places and @roads.size == old @roads.size
  claim @roads[road] == Road { ..old @roads[road], traveled: leg }
  claim every other in 0..@roads.size { other == road or @roads[other] == old @roads[other] }

  @roads[road].traveled = leg
}

// Writes her guess beside a road's rumor.
pub fn Chart.pencil(edit self, road: Int, days: Days) {
  require 0 <= road < @roads.size
  claim @places == old @places and @roads.size == old @roads.size
  claim @roads[road] == Road { ..old @roads[road], guess: days }
  claim every other in 0..@roads.size { other == road or @roads[other] == old @roads[other] }

  @roads[road].guess = days
}

// Makes one place of two, which is then known as the first was.
pub fn Chart.merge(edit self, kept: Int, joined: Int) {
  require @has_name(kept) and @has_name(joined)
  claim @roads == old @roads and @places.size == old @places.size
  claim every name in 0..@places.size {
    @places[name] == old @places[if (old self).is_one_place(name, joined) { kept } else { name }]
  }

  // The merged town has every road of both, and no others.
  claim every road in 0..@roads.size {
    @meets(road, kept) == ((old self).meets(road, kept) or (old self).meets(road, joined))
  }

  (stays, goes) = (@places[kept], @places[joined])
  @places = @places.map(place => if place == goes { stays } else { place })
}
