// Where she's heading, and how far along a road she has got.
import ./animation { animate, eased }
import ./comparison
import ./game
import ./redrawing
import ./route { Goal }
import ./saving

const walking_ms_a_day = 420.0

// She hurries along a road that she knows.
const retracing_ms_a_day = 130.0

// `share` is how much of the real road is behind her, and `inked_share` is how much of the road on
// the map. They differ if the map has the wrong days, since she then arrives early or late. Once
// she has arrived, the walk lasts until her pin is on the town.
pub data Walk {
  road: Int,
  is_forward: Bool,
  share: F64 = 0.0,
  inked_share: F64 = 0.0,
  has_arrived: Bool = false,
}

var goal: Goal? = none
pub var walk: Walk? = none

// Drops her plan, and any journey that she hasn't finished.
pub fn reset() {
  travel.stop()
  (@goal, @walk) = (none, none)
}

pub live is_on_road = @walk is some(walk) and not walk.has_arrived

// She never turns back in the middle of a road, so any new plan starts from here.
pub live next_stop = if @walk is some(walk) and @is_on_road {
  game.penciled_chart.far_end(walk.road, game.expedition.here)
} else {
  game.expedition.here
}

// The roads that she'll take from her next stop. They're never stored, since any journey can open a
// quicker way, or show that she's already there.
pub live plan: List<Int> = if @goal is some(goal) {
  route.roads_to(game.penciled_chart, @next_stop, goal)
} else {
  []
}

// She's still traveling while the map bends at a town along her way.
pub live is_traveling = @is_on_road or not @plan.is_empty()

pub fn head_for(wanted: Goal) {
  @goal = wanted
  travel()
}

// She still finishes the road that she's on.
pub fn halt() { @goal = none }

action travel() {
  skip if running

  while copy @plan.first() is some(road) {
    if @goal == some(:road(road)) { halt() }
    was_true = game.expedition.is_map_true()
    await walk_along(road)
    await arrive()
    @walk = none
    if game.expedition.is_map_true() and not was_true { comparison.open_as_ending() }
  }

  halt()
}

fn walk_along(road: Int) {
  charted = copy game.penciled_chart.roads[road]
  is_forward = game.penciled_chart.is_one_place(charted.from, game.expedition.here)
  true_days = F64(game.land.country.ways[road].leg.days)
  pace = if charted.is_traveled() { retracing_ms_a_day } else { walking_ms_a_day }
  @walk = Walk { road, is_forward }
  await animate(true_days * pace, share => {
    // Another tab can change her guess on the way. If it's too short, her pin waits at the end.
    believed_days = F64(game.penciled_chart.roads[road].believed().days)
    inked_share = min(share * true_days / believed_days, 1.0)
    @walk = Walk { road, is_forward, share, inked_share }
  })
}

// She stays at her spot on the parchment while it bends, so the town seems to come to meet her.
fn arrive() {
  ended = copy @walk else return
  before = copy redrawing.shown
  is_news = not game.penciled_chart.roads[ended.road].is_traveled()
  if not game.travel(ended.road) { panic("a plan starts where she is") }
  saving.save()
  if not is_news { return }

  redrawing.bend_from(before)
  @walk = Walk { ..ended, has_arrived: true }
  await animate(redrawing.bend_ms, share => {
    inked_share = ended.inked_share + (1.0 - ended.inked_share) * eased(share)
    @walk = Walk { ..ended, inked_share, has_arrived: true }
  })
}
