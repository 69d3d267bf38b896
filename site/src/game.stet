// The game itself: which world it is, where she has been, and whom she doubts.
import json { Json }
import ./doubt { Doubts }
import ./landscape
import ./shortest { Guide }
import ./world { Seed }

// The rest of a game can be worked out again from its map's number, the roads that she took and
// the merchants whom she doubts.
pub data Saved { seed: Seed = 1, roads: List<Int> = [], doubts: List<Int> = [] }
Saved is Json

pub const save_key = "expedition"

// This file has to start before saving.stet, so it reads the first save for itself.
var first_save = json.try_decode<Saved>(Storage.get(:local, save_key) else "") else Saved {}

pub var land = world.generate(@first_save.seed)
pub var expedition = @land.replay(@first_save.roads)
pub var doubts: Doubts = Set.of(@first_save.doubts)

pub fn reset(saved: Saved) {
  if saved.seed != @land.seed { @land = world.generate(saved.seed) }
  @expedition = @land.replay(saved.roads)
  @doubts = Set.of(saved.doubts)
}

pub fn as_saved() -> Saved {
  Saved { seed: @land.seed, roads: @expedition.roads_taken(), doubts: @doubts.keys() }
}

// Returns false if the road doesn't start where she is.
pub fn travel(road: Int) -> Bool { @expedition.travel(road) }

pub fn set_doubts(take doubted: Doubts) { @doubts = doubted }

pub live real = landscape.survey(@land)

// The expedition's chart with her guesses added. She plays on this one.
pub live penciled_chart = doubt.pencil_in(@expedition.chart, @doubts)

// Whether she has set out on a game that isn't finished, which starting another would forget.
pub live is_under_way = not @expedition.journeys.is_empty() and not @expedition.is_map_true()

live guide = Guide(@land)
pub live fewest_days = @guide.fewest_days()
pub live shortest_way = @guide.shortest_way()
pub live losses = @guide.losses(@expedition.roads_taken())
