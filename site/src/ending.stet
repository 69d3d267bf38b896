// The first and last maps, side by side.
import ./drawing
import ./expedition { Expedition }
import ./game
import ./ink
import ./layout
import ./ledger { Ledger }
import ./parchment { InkedRoad, InkedTown, Sheet }
import ./seal
import ./wax_seal { WaxSeal }

pub view Ending() {
  var shows_truth = false

  // How many of her latest journeys the second map leaves out.
  var rewound = 0

  live journeys = game.expedition.journeys
  live journey_count: Int = max(@journeys.size - @rewound, 0)
  live later = game.land.replay(@journeys[..@journey_count].map(journey => journey.road))
  live is_true = game.expedition.is_map_true()

  <main class="ending">
    <hgroup>
      <h2 tabindex="-1" autofocus>
        if @is_true { "The map is true" } else { "The map so far" }
      </h2>
      <p class="summary">{summary(game.expedition)}</p>
    </hgroup>
    if @is_true {
      <Verdict days={game.expedition.score.days} fewest={game.fewest_days}/>
    }
    <div class="pair">
      <Plate
        id="first"
        title="The first map"
        stage={game.land.set_out()}
        shows_truth={@shows_truth}
      />
      <Plate
        id="last"
        title={if @rewound > 0 { "The map on day {@later.days_gone()}" } else { "The last map" }}
        stage={@later}
        shows_truth={@shows_truth}
      />
    </div>
    <div class="controls">
      if @is_true {
        <label>
          <input type="checkbox" checked={edit @shows_truth}/>"Trace the real coast over both"
        </label>
      }
      if not @journeys.is_empty() {
        <label class="replay">
          "Replay her journeys"
          <input
            type="range"
            min="0"
            max={@journeys.size}
            value={@journey_count}
            on.input={@rewound = @journeys.size - value}
          />
        </label>
      }
    </div>
    <Ledger/>
  </main>
}

fn summary(expedition: Expedition) -> Text {
  if expedition.journeys.is_empty() { return "She hasn’t set out yet, so it’s all still hearsay." }
  score = expedition.score
  tales = score.tall_tales.with_noun("tall tale", "tall tales")
  twins = score.twins.with_noun("pair", "pairs")
  since = expedition.days_gone() - score.days
  "In {score.days} days she traveled {score.roads} of the {expedition.chart.roads.size} roads, "
    + "caught {tales} and merged {twins} of twins."
    + (if since > 0 { " She has traveled {since} days since." } else { "" })
}

view Verdict(days: Int, fewest: Int) {
  <div class="verdict">
    <p>
      if days == fewest {
        "Nobody could have done it sooner."
      } else {
        "The shortest way takes {fewest} days, and she took {days - fewest} more."
      }
    </p>
    <WaxSeal seal={seal.award(days, fewest)}/>
  </div>
}

view Plate(id: Literal, title: Str, stage: Expedition, shows_truth: Bool) {
  live drawn = drawing.draw(game.land, game.real, stage.chart, game.hand)
  live astray = game.land.days_astray(layout.spots(stage.chart))
  live places = Set.of(stage.chart.places)

  <figure class="plate-{id}">
    <svg viewBox="0 0 {drawing.width} {drawing.height}" role="img" aria-label={title}>
      <Sheet id={id} drawing={@drawn}/>
      <g class="roads">
        for index in 0..stage.chart.roads.size {
          <InkedRoad chart={stage.chart} index={index} drawing={@drawn}/>
        }
      </g>
      for name in @places {
        <InkedTown land={game.land} chart={stage.chart} name={name} drawing={@drawn}/>
      }
      if shows_truth {
        <path class="truth" d={ink.outlines(@drawn.true_coasts(game.land, game.real))}/>
      }
    </svg>
    <figcaption>
      <h3>{title}</h3>
      <p>
        "{@places.size} towns and "
        {@drawn.margins.monsters
          .count(monster => not monster.has_fled)
          .with_noun("monster", "monsters")}
        ". The average town is {@astray.to_fixed(1)} days from its true place."
      </p>
    </figcaption>
  </figure>
}
