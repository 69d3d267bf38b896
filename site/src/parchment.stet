// The scribe's map. These views go inside an <svg> that's the size of a drawing.
import ./chart { Chart, Road }
import ./drawing { Drawing }
import ./geometry { Point }
import ./ink { Curve }
import ./landscape { Landscape }
import ./town_art { TownArt }
import ./world { World }

pub view Sheet(landscape: Landscape) {
  live edge = ink.outlines([landscape.edge])
  live coast = ink.outlines(landscape.coasts)

  <g class="sheet">
    <path class="paper" d={@edge}/>
    for ripple in 1..=3 { <path class="ripple ripple-{ripple}" d={@coast}/> }
    <path class="land" d={@coast}/>
    <path class="graticule" d={ink.lines(landscape.graticule)}/>
    <path class="scorch" d={@edge}/>
  </g>
}

pub fn curve_of(road: Int, chart: Chart, drawing: Drawing) -> Curve {
  ink.road_curve(road, drawing.towns[chart.roads[road].from], drawing.towns[chart.roads[road].to])
}

pub view InkedRoad(road: Road, curve: Curve, ...g) {
  <g class="road" class.traveled={road.is_traveled()} ...>
    <path class="track" d={curve.path()}/>
    <g class="days" transform={ink.translate(curve.at(0.5))}>
      <circle r="9.5"/>
      <text y="4.5">"{road.believed().days}"</text>
    </g>
  </g>
}

pub view InkedTown(land: World, name: Int, at: Point, ...g) {
  <g class="town" transform={ink.translate(at)} ...>
    <TownArt look={land.names[name].look}/>
    <text class="name" y="19">{land.names[name].text}</text>
  </g>
}
