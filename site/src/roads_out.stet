// Where she is, and a button for each road that leads out of it.
import ./compass { Heading }
import ./game
import ./lore { Merchant }
import ./walking

live penciled = game.penciled_chart

fn destination(road: Int) -> Text {
  game.land.name_on(@penciled, @penciled.far_end(road, game.expedition.here))
}

fn outward_heading(road: Int) -> Heading {
  heading = @penciled.roads[road].believed().heading
  is_forward = @penciled.is_one_place(@penciled.roads[road].from, game.expedition.here)
  if is_forward { heading } else { heading.opposite() }
}

pub view Whereabouts() {
  <div class="whereabouts">
    if walking.walk is some(walk) and walking.is_on_road {
      true_days = F64(game.land.country.ways[walk.road].leg.days)
      day = (walk.share * true_days).ceil().to_int_clamped(1, 99)
      road = @penciled.roads[walk.road]
      <h2>"Bound for {destination(walk.road)}"</h2>
      <p>
        "Day {day} of "
        if road.is_guessed() { "a guessed " } else if not road.is_traveled() { "a rumored " }
        "{road.believed().days}"
      </p>
    } else {
      <h2>{game.land.name_on(@penciled, game.expedition.here)}</h2>
      <p>"The town of the {game.land.names[game.expedition.here].look.words()}"</p>
    }
    if not walking.plan.is_empty() {
      <button class="small stop" on.click={walking.halt()}>
        "Stop at {game.land.name_on(@penciled, walking.next_stop)}"
      </button>
    }
  </div>
}

pub view RoadsOut() {
  <ul class="roads-out" aria-label="Roads from here" tabindex="-1">
    for road in @penciled.roads_at(game.expedition.here) {
      <li><RoadButton road={road}/></li>
    }
  </ul>
}

view RoadButton(road: Int) {
  live charted = @penciled.roads[road]
  live teller = Merchant.all[@charted.teller].title
  live heading = outward_heading(road)

  <button
    class="plain"
    aria-disabled={walking.is_on_road}
    on.click={if not walking.is_on_road { walking.head_for(:road(road)) }}
  >
    <svg viewBox="-10 -10 20 20" role="img" aria-label="{@heading.words}:">
      <path
        d="M0-9L5 7 0 3-5 7Z"
        transform="rotate({@heading.radians().to_degrees().to_fixed(1)})"
      />
    </svg>
    <strong>{destination(road)}</strong>
    <span class="days">
      "{@charted.believed().days} days, "
      if @charted.is_traveled() {
        "traveled"
      } else if @charted.believed().days == @charted.rumor.days {
        "says {@teller}"
      } else {
        "not {@teller}’s {@charted.rumor.days}"
      }
    </span>
  </button>
}
