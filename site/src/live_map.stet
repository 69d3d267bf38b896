// The map that she plays on.
import ./drawing
import ./game
import ./geometry { Point }
import ./parchment { Halo, InkedRoad, InkedTown, Sheet, Token }
import ./redrawing
import ./route { Goal }
import ./walking

live penciled = game.penciled_chart

// Where she is on the parchment.
live token: Point = if walking.walk is some(walk) {
  curve = redrawing.shown.curve_of(@penciled, walk.road)
  curve.at(if walk.is_forward { walk.inked_share } else { 1.0 - walk.inked_share })
} else {
  redrawing.shown.towns[game.expedition.here]
}

fn is_inked(name: Int) -> Bool { redrawing.shown.shows(@penciled, name) }

// On every frame, whatever has interrupted a bend, a town is shown at each end of each road.
tested claim every road in @penciled.roads {
  [road.from, road.to].all(end => {
    List.filled_by(@penciled.places.size, name => name).any(name => {
      is_inked(name)
        and @penciled.is_one_place(name, end)
        and redrawing.shown.towns[name] == redrawing.shown.towns[end]
    })
  })
}

// A town that's merged away isn't told that it has lost the focus.
fn is_on_map(goal: Goal) -> Bool {
  if goal is :town(name) { is_inked(name) } else { true }
}

fn aim(chosen: Goal) -> Goal { route.aim(@penciled, walking.next_stop, chosen) }

fn go(chosen: Goal) {
  // A second click on the road that she's on doesn't send her back along it.
  is_already_on_it =
    walking.is_on_road and walking.walk is some(walk) and chosen == :road(walk.road)
  if is_already_on_it { walking.halt() } else { walking.head_for(aim(chosen)) }
}

// A road or a town, which she can be sent to. A click ends the preview of the way there. Without
// its tabindex, Chromium would stop on it at a Tab, since it listens for the focus.
view Target(goal: Goal, edit hovered: Goal?, children: view()) {
  <g
    role="presentation"
    tabindex="-1"
    on.click={
      @hovered = none
      go(goal)
    }
    on.pointerenter={@hovered = goal}
    on.pointerleave={@hovered = none}
    on.focusin={@hovered = goal}
    on.focusout={@hovered = none}
  >
    children()
  </g>
}

view Town(name: Int) {
  <InkedTown
    land={game.land}
    chart={@penciled}
    name={name}
    drawing={redrawing.shown}
    role="button"
    tabindex="0"
    aria-label="Travel to {game.land.names[name].text}"
    on.keydown.enter={go(:town(name))}
    on.keydown.space.prevent={go(:town(name))}
  />
}

// `picked` is the merchant whose roads are picked out.
pub view LiveMap(picked: Int?) {
  // The map traces her plan, or else the way to whatever has the pointer or the focus.
  var hovered: Goal? = none
  live traced = if @hovered is some(goal) and is_on_map(goal) and walking.plan.is_empty() {
    route.roads_to(@penciled, walking.next_stop, aim(goal))
  } else {
    walking.plan
  }

  <svg class="map" viewBox="0 0 {drawing.width} {drawing.height}" role="group" aria-label="The map">
    <Sheet id="sheet" drawing={redrawing.shown}/>
    <g class="roads">
      for index, road in @penciled.roads key index {
        <Target goal={:road(index)} hovered={edit @hovered}>
          <InkedRoad
            chart={@penciled}
            index={index}
            drawing={redrawing.shown}
            class.guessed={road.is_guessed()}
            class.picked={picked == road.teller}
            class.traced={
              @traced.has(index) or (walking.is_on_road and walking.walk?.road == index)
            }
          />
        </Target>
      }
    </g>
    <Halo at={@token}/>
    for name in 0..@penciled.places.size {
      if not is_inked(name) { continue }
      <Target goal={:town(name)} hovered={edit @hovered}><Town name={name}/></Target>
    }
    <Token at={@token} is_resting={walking.walk is none}/>
  </svg>
}
