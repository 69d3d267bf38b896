// The map that she plays on.
import ./drawing
import ./game
import ./geometry { Point }
import ./ink
import ./merchants
import ./parchment { InkedRoad, InkedTown, Sheet, curve_of }

live chart = game.expedition.chart

// Where she is on the parchment.
live token: Point = if game.walk is some(walk) {
  curve = curve_of(walk.road, @chart, game.shown)
  curve.at(if walk.is_forward { walk.inked_share } else { 1.0 - walk.inked_share })
} else {
  game.shown.towns[game.expedition.here]
}

// A second name stays on the map while it slides into its town.
fn is_inked(name: Int) -> Bool {
  @chart.places[name] == name or (game.is_redrawing and game.expedition.journeys.last()?.to == name)
}

fn go_to(name: Int) {
  here = game.expedition.here
  road = @chart.roads_at(here)
      .first_where(road => @chart.is_one_place(@chart.far_end(road, here), name))
    else return
  game.take_road(road)
}

pub view LiveMap() {
  <svg class="map" viewBox="0 0 {drawing.width} {drawing.height}" role="group" aria-label="The map">
    <Sheet id="sheet" drawing={game.shown}/>
    <g>
      for i, road in @chart.roads key i {
        <InkedRoad
          chart={@chart}
          index={i}
          drawing={game.shown}
          class.picked={merchants.in_question == road.teller}
        />
      }
    </g>
    <circle class="halo" r="23" cy="-5" transform={ink.translate(@token)}/>
    for name, at in game.shown.towns key name {
      if not is_inked(name) { continue }
      <InkedTown
        land={game.land}
        chart={@chart}
        name={name}
        at={at}
        role="button"
        tabindex="0"
        aria-label="Travel to {game.land.names[name].text}"
        on.click={go_to(name)}
        on.keydown.enter={go_to(name)}
        on.keydown.space.prevent={go_to(name)}
      />
    }
    <g class="token" class.resting={game.walk is none} transform={ink.translate(@token)}>
      <g class="pin">
        <path d="M0 0C-3-8-9-11-9-18A9 9 0 0 1 9-18C9-11 3-8 0 0Z"/>
        <circle cy="-18" r="3.4"/>
      </g>
    </g>
  </svg>
}
