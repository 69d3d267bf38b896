// The state of the page: which world it is, where she has been, and what's moving.
import json { Json }
import storage
import ./atlas { Entry }
import ./doubt { Doubts }
import ./drawing { Drawing }
import ./landscape
import ./lettering { Hand }
import ./route { Goal }
import ./shelf
import ./shortest { Guide }
import ./sketch
import ./world { Seed }

const walking_ms_a_day = 420.0
const redrawing_ms = 1500.0

// She hurries along a road that she knows.
const retracing_ms_a_day = 130.0

// `share` is how much of the real road is behind her, and `inked_share` is how much of the road on
// the map. They differ if the map has the wrong days, since she then arrives early or late. Once
// she has arrived, the walk lasts until her pin is on the town.
pub data Walk {
  road: Int,
  is_forward: Bool,
  share: F64 = 0.0,
  inked_share: F64 = 0.0,
  has_arrived: Bool = false,
}

// The rest of a game can be worked out again from its map's number, the roads that she took and
// the merchants whom she doubts.
data Saved { seed: Seed = 1, roads: List<Int> = [], doubts: List<Int> = [] }
Saved is Json

live saved = storage.slot("expedition", Saved {}, on.outside_change: catch_up())

pub var land = world.generate(@saved.value.seed)
pub var expedition = @land.replay(@saved.value.roads)
pub var doubts: Doubts = Set.of(@saved.value.doubts)

live roads_taken = @expedition.journeys.map(journey => journey.road)

// The expedition's chart with her guesses added. She plays on this one.
pub live penciled_chart = doubt.pencil_in(@expedition.chart, @doubts)

// Whether she has set out on a game that isn't finished, which starting another would forget.
pub live is_under_way = not @expedition.journeys.is_empty() and not @expedition.is_map_true()

live guide = Guide(@land)
pub live fewest_days = @guide.fewest_days()
pub live shortest_way = @guide.shortest_way()
pub live losses = @guide.losses(@roads_taken)

pub var hand = hand_for_screen()

fn hand_for_screen() -> Hand {
  if Window.matches_media("(max-width: 40rem)") { :large } else { :fine }
}

task follow_screen {
  loop {
    await Window.wait_for(["resize"])
    @hand = hand_for_screen()
  }
}

pub live real = landscape.survey(@land)
live latest = drawing.draw(@land, @real, @penciled_chart, @hand, @expedition.here)

pub var walk: Walk? = none

// While the scribe redraws, this is the map that he started from, and how far he has got.
var earlier: Drawing? = none
var redrawn_share = 0.0

pub live shown = if @earlier is some(earlier) {
  earlier.mix(@latest, @redrawn_share)
} else {
  @latest
}

// Bends the map from how it was shown to how it now should be.
action redraw(from: Drawing) {
  restart if running

  (@earlier, @redrawn_share) = (from, 0.0)
  await animate(redrawing_ms, share => { @redrawn_share = eased(share) })
  @earlier = none
}

fn eased(share: F64) -> F64 { share * share * (3.0 - 2.0 * share) }

pub live is_walking = @walk is some(walk) and not walk.has_arrived

// She never turns back in the middle of a road, so any new plan starts from here.
pub live next_stop = if @walk is some(walk) and @is_walking {
  @expedition.chart.far_end(walk.road, @expedition.here)
} else {
  @expedition.here
}

var goal: Goal? = none

// The roads that she'll take from her next stop. They're never stored, since any journey can open a
// quicker way, or show that she's already there.
pub live plan: List<Int> = if @goal is some(goal) {
  route.roads_to(@penciled_chart, @next_stop, goal)
} else {
  []
}

// She's still traveling while the map bends at a town along her way.
pub live is_traveling = @is_walking or not @plan.is_empty()

pub fn set_doubt(teller: Int, is_doubted: Bool) {
  if @is_traveling { return }
  redraw(copy @shown)
  if is_doubted { @doubts.add(teller) } else { @doubts.swap_remove(teller) }
  save()
}

pub fn head_for(wanted: Goal) {
  @goal = wanted
  travel()
}

// She still finishes the road that she's on.
pub fn halt() { @goal = none }

action travel() {
  skip if running

  while copy @plan.first() is some(road) {
    if @goal == some(:road(road)) { halt() }
    was_true = @expedition.is_map_true()
    await walk_along(road)
    await arrive()
    @walk = none
    if @expedition.is_map_true() and not was_true { finish() }
  }

  halt()
}

pub var is_comparing = @expedition.is_map_true()

pub fn compare() {
  halt()
  @is_comparing = true
}

pub fn return_to_road() {
  finish.stop()
  @is_comparing = false
}

// She gets a moment to see the finished map before it's laid beside the first.
action finish() {
  skip if running

  halt()
  await sleep(1.5s)
  compare()
}

fn walk_along(road: Int) {
  charted = copy @penciled_chart.roads[road]
  is_forward = @penciled_chart.is_one_place(charted.from, @expedition.here)
  true_days = F64(@land.country.ways[road].leg.days)
  pace = if charted.is_traveled() { retracing_ms_a_day } else { walking_ms_a_day }
  @walk = Walk { road, is_forward }
  await animate(true_days * pace, share => {
    // Another tab can change her guess on the way. If it's too short, her pin waits at the end.
    believed_days = F64(@penciled_chart.roads[road].believed().days)
    inked_share = min(share * true_days / believed_days, 1.0)
    @walk = Walk { road, is_forward, share, inked_share }
  })
}

// She stays at her spot on the parchment while it bends, so the town seems to come to meet her.
fn arrive() {
  ended = copy @walk else return
  road = ended.road
  before = copy @shown
  is_news = not @expedition.chart.roads[road].is_traveled()
  if not @expedition.travel(road) { panic("a plan starts where she is") }
  save()
  if not is_news { return }

  redraw(before)
  @walk = Walk { ..ended, has_arrived: true }
  await animate(redrawing_ms, share => {
    inked_share = ended.inked_share + (1.0 - ended.inked_share) * eased(share)
    @walk = Walk { ..ended, inked_share, has_arrived: true }
  })
}

// Calls `show` on each frame, with a share that rises from 0 to 1. For someone who would rather
// not see things move, it pauses and then jumps to the end.
fn animate(milliseconds: F64, show: fn(F64)) {
  if Window.matches_media("(prefers-reduced-motion: reduce)") {
    await sleep(400ms)
    show(1.0)
    return
  }

  var last_frame = await Window.next_frame(), elapsed = 0.0
  while elapsed < milliseconds {
    now = await Window.next_frame()

    // A hidden tab gets no frames, so a long gap counts as a short one.
    elapsed += min(now - last_frame, 250.0)
    last_frame = now
    show(min(elapsed / milliseconds, 1.0))
  }
}

pub fn start(seed: Seed) {
  resume(Saved { seed })
  save()
}

// Another tab has played on. If it has only changed a doubt, whatever is under way here goes on.
fn catch_up() {
  heard = copy @saved.value
  if heard.seed == @land.seed and heard.roads == @roads_taken and heard.doubts != @doubts.keys() {
    redraw(copy @shown)
    @doubts = Set.of(heard.doubts)
  } else {
    resume(heard)
  }

  update_atlas()
}

// Drops whatever is under way, and takes up another game.
fn resume(game: Saved) {
  travel.stop()
  redraw.stop()
  finish.stop()
  (@goal, @walk, @earlier) = (none, none, none)
  if game.seed != @land.seed { @land = world.generate(game.seed) }
  @expedition = @land.replay(game.roads)
  @doubts = Set.of(game.doubts)
  @is_comparing = @expedition.is_map_true()
}

fn save() {
  @saved.set(Saved { seed: @land.seed, roads: @roads_taken, doubts: @doubts.keys() })
  update_atlas()
}

// A finished save may be older than the atlas.
task enter_saved_game { update_atlas() }

fn update_atlas() {
  if @expedition.is_map_true() {
    coast = sketch.of(@real.coasts)
    shelf.enter(Entry {
      seed: @land.seed,
      best: @expedition.score.days,
      fewest: @fewest_days,
      coast,
    })
  }

  shelf.store_entries()
}
