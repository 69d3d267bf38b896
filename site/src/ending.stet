// The first and last maps, side by side.
import ./drawing
import ./expedition { Expedition, Journey }
import ./game
import ./ink
import ./layout
import ./ledger { Ledger }
import ./lost_days { Legend, LostDays }
import ./parchment { Halo, InkedRoad, InkedTown, Sheet, Token }
import ./screen
import ./seal
import ./shortest { Loss }
import ./wax_seal { WaxSeal }

table Replay   | title: Str         | slider: Str {
  her_journeys | "Her journeys"     | "Replay her journeys"
  shortest_way | "The shortest way" | "Replay the shortest way"
}

pub view Ending() {
  var shows_truth = false
  var replay = Replay.her_journeys

  // How many of the latest journeys the second map leaves out.
  var rewound = 0

  // The line of her lost days that was chosen, by its journey. It counts for more than `rewound`.
  var picked_journey: Int? = none

  live is_true = game.expedition.is_map_true()
  live is_shortest = @is_true and @replay == :shortest_way
  live replayed = if @is_shortest { game.shortest_way } else { game.expedition }
  live journeys = @replayed.journeys
  live losses: List<Loss> = if @is_true { game.losses } else { [] }
  live picked: Loss? = @losses.first_where(loss => loss.journey == @picked_journey)
  live journey_count: Int = @picked?.journey else max(@journeys.size - @rewound, 0)
  live later = game.land.replay(@replayed.roads_taken()[..@journey_count])
  live is_last_map = not @is_shortest and @journey_count == @journeys.size

  fn watch(chosen: Replay, left_out: Int = 0) {
    (@replay, @rewound, @picked_journey) = (chosen, left_out, none)
  }

  fn pick(loss: Loss) {
    watch(:her_journeys)
    @picked_journey = loss.journey
    Window.focus("second-map")
    Window.scroll_into_view("second-map")
  }

  <main class="ending">
    <hgroup>
      <h2 tabindex="-1" autofocus>
        if @is_true { "The map is true" } else { "The map so far" }
      </h2>
      <p class="summary">{summary(game.expedition)}</p>
    </hgroup>
    if @is_true {
      <Verdict days={game.expedition.score.days} fewest={game.fewest_days}/>
    }
    <div class="pair">
      <Plate
        id="first"
        title="The first map"
        stage={game.land.set_out()}
        shows_truth={@shows_truth}
      />
      <div id="second-map" tabindex="-1">
        <Plate
          id="last"
          title={if @is_last_map { "The last map" } else { "The map on day {@later.days_gone()}" }}
          stage={@later}
          here={@later.here}
          picked={@picked}
          shows_truth={@shows_truth}
        />
        if @picked is some(loss) { <Legend loss={loss}/> }
      </div>
    </div>
    <div class="controls">
      if @is_true {
        <label>
          <input type="checkbox" checked={edit @shows_truth}/>"Trace the real coast over both"
        </label>
        <div class="segmented" role="group" aria-label="What the second map replays">
          for choice in Replay.all {
            <button aria-pressed={@replay == choice} on.click={watch(choice)}>
              {choice.title}
            </button>
          }
        </div>
      }
      if not @journeys.is_empty() {
        <label class="replay">
          {@replay.slider}
          <input
            type="range"
            key={@replay}
            aria-valuetext="Day {@later.days_gone()}, at {game.land.name_on(@later.chart, @later.here)}"
            min="0"
            max={@journeys.size}
            value={@journey_count}
            on.input={watch(@replay, left_out: @journeys.size - value)}
          />
        </label>
      }
    </div>
    if @is_shortest { <Stops journeys={@journeys} taken={@journey_count}/> }
    if not @losses.is_empty() {
      <LostDays losses={@losses} picked={@picked} on.pick={pick(value)}/>
    }
    <Ledger/>
  </main>
}

fn summary(expedition: Expedition) -> Text {
  if expedition.journeys.is_empty() { return "She hasn’t set out yet, so it’s all still hearsay." }
  score = expedition.score
  tales = score.tall_tales.with_noun("tall tale", "tall tales")
  twins = score.twins.with_noun("pair", "pairs")
  since = expedition.days_gone() - score.days
  "In {score.days} days she traveled {score.roads} of the {expedition.chart.roads.size} roads, "
    + "caught {tales} and merged {twins} of twins."
    + (if since > 0 { " She has traveled {since} days since." } else { "" })
}

view Verdict(days: Int, fewest: Int) {
  <div class="verdict">
    <p>
      if days == fewest {
        "Nobody could have done it sooner."
      } else {
        "The shortest way takes {fewest} days, and she took {days - fewest} more."
      }
    </p>
    <WaxSeal seal={seal.award(days, fewest)}/>
  </div>
}

// As in the journal, each stop has the name that the map showed when she set out for it.
view Stops(journeys: [Journey], taken: Int) {
  live names = [game.land.home] + journeys.map(journey => journey.to)

  <ol class="stops" aria-label="The stops of the shortest way">
    for i, name in @names key i {
      <li aria-current={if i == taken { "step" } else { "false" }}>
        {game.land.names[name].text}
      </li>
    }
  </ol>
}

// If there's a `here`, her pin marks that name. A `picked` loss has its two roads picked out.
view Plate(
  id: Literal,
  title: Str,
  stage: Expedition,
  shows_truth: Bool,
  here: Int? = none,
  picked: Loss? = none,
) {
  live drawn = drawing.draw(game.land, game.real, stage.chart, screen.hand, here)
  live astray = game.land.days_astray(layout.spots(stage.chart))
  live places = Set.of(stage.chart.places)

  <figure class="plate-{id}">
    <svg viewBox="0 0 {drawing.width} {drawing.height}" role="img" aria-label={title}>
      <Sheet id={id} drawing={@drawn}/>
      <g class="roads">
        for index in 0..stage.chart.roads.size {
          <InkedRoad
            chart={stage.chart}
            index={index}
            drawing={@drawn}
            class.taken={picked?.road == index}
            class.better={picked?.better_road == index}
          />
        }
      </g>
      if here is some(name) { <Halo at={@drawn.towns[name]}/> }
      for name in @places {
        <InkedTown land={game.land} chart={stage.chart} name={name} drawing={@drawn}/>
      }
      if here is some(name) { <Token at={@drawn.towns[name]} is_resting={true}/> }
      if shows_truth {
        <path class="truth" d={ink.outlines(@drawn.true_coasts(game.land, game.real))}/>
      }
    </svg>
    <figcaption>
      <h3>{title}</h3>
      <p>
        "{@places.size} towns and "
        {@drawn.margins.monsters
          .count(monster => not monster.has_fled)
          .with_noun("monster", "monsters")}
        ". The average town is {@astray.to_fixed(1)} days from its true place."
      </p>
    </figcaption>
  </figure>
}
