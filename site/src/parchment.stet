// The scribe's map. These views go inside an <svg> that's the size of a drawing.
import math { pi }
import ./chart { Chart }
import ./drawing { Drawing }
import ./geometry { Point }
import ./ink
import ./landscape { Landscape }
import ./lettering
import ./sea_art { CompassRose, MonsterArt, ScaleBar }
import ./town_art { TownArt }
import ./world { World }

// `id` tells this sheet from any other on the page.
pub view Sheet(id: Literal, drawing: Drawing) {
  live edge = ink.outlines([drawing.edge])
  live coast = ink.outlines(drawing.landscape.coasts + drawing.towns.map(islet))

  <g class="sheet">
    <clipPath id={id}><path d={@edge}/></clipPath>
    <path class="paper" d={@edge}/>
    <g clip-path="url(#{id})">
      for ripple in 1..=3 { <path class="ripple ripple-{ripple}" d={@coast}/> }
      <Marginalia drawing={drawing}/>
      <path class="shore" d={@coast}/>
      <path class="land" d={@coast}/>
      <Scenery landscape={drawing.landscape}/>
      <path class="graticule" d={ink.lines(drawing.landscape.graticule)}/>
      for scorch in 1..=3 { <path class="scorch scorch-{scorch}" d={@edge}/> }
    </g>
  </g>
}

view Marginalia(drawing: Drawing) {
  <g transform={ink.translate(drawing.margins.rose)}><CompassRose/></g>
  <g transform={ink.translate(drawing.margins.scale_bar)}>
    <ScaleBar day_length={drawing.day_length}/>
  </g>
  for kind, monster in drawing.margins.monsters key kind {
    if monster.presence == 0.0 { continue }

    // It faces the land until it turns to flee.
    faces_east = (monster.at.x < drawing.towns.sum(town => town.x) / F64(drawing.towns.size))
      != monster.has_fled
    size = 0.45 + 0.5 * monster.presence
    <g
      class="monster"
      opacity={min(monster.presence * 2.0, 1.0)}
      transform="{ink.translate(monster.at)} scale({if faces_east { -size } else { size }} {size})"
    >
      <MonsterArt kind={kind}/>
    </g>
  }
}

view Scenery(landscape: Landscape) {
  <path class="rivers" d={ink.lines(landscape.rivers)}/>
  <path class="trees" d={ink.stamps(landscape.trees, "m0 4v-3a2.6 3 0 1 1 .1 0")}/>
  <path class="peaks" d={ink.stamps(landscape.peaks, "m-10 5q6-5 10-14q4 9 10 14")}/>
  <path class="shade" d={ink.stamps(landscape.peaks, "m0-9q4 9 10 14h-7l-3-5 1-3z")}/>
}

// If the tales put a town out at sea, the scribe invents an island for it. Inland, this is hidden.
fn islet(town: Point) -> List<Point> {
  radii = [27.0, 30.0, 26.0, 31.0, 35.0, 31.0, 28.0, 22.0, 25.0, 24.0, 32.0, 34.0, 29.0, 24.0]
  List.filled_by(
    radii.size,
    i => town + geometry.toward(F64(i) * 2.0 * pi / F64(radii.size)) * radii[i],
  )
}

// A road is suspect if its teller has been caught out on another.
pub view InkedRoad(chart: Chart, index: Int, drawing: Drawing, ...g) {
  live road = chart.roads[index]
  live curve = drawing.curve_of(chart, index)
  live is_suspect = not @road.is_traveled() and chart.standing(@road.teller) == :exaggerates

  <g class="road" class.traveled={@road.is_traveled()} class.suspect={@is_suspect} ...>
    <path class="glow" d={@curve.path()}/>
    <path class="track" d={@curve.path()}/>
    <g class="days" transform={ink.translate(drawing.days_at(chart, index))}>
      <g transform="scale({drawing.hand.days_scale})">
        <circle r={lettering.disc_radius}/>
        <text y="4.5">"{@road.believed().days}"</text>
      </g>
    </g>
  </g>
}

pub view InkedTown(land: World, chart: Chart, name: Int, drawing: Drawing, ...g) {
  live hand = drawing.hand

  <g class="town" transform={ink.translate(drawing.towns[name])} ...>
    <circle class="reach" r="26" cy="-2"/>
    <TownArt look={land.names[name].look}/>
    <g transform={ink.translate(drawing.name_shifts[name])}>
      <text class="name" y={@hand.name_baseline} font-size={@hand.name_size}>
        {land.names[name].text}
      </text>
      for other, place in chart.places key other {
        if place == name and other != name {
          <text class="alias" y={@hand.alias_baseline} font-size={@hand.alias_size}>
            "or {land.names[other].text}"
          </text>
        }
      }
    </g>
  </g>
}

// These two mark where she is. The halo goes under the towns, and the token over them.
pub view Halo(at: Point) {
  <circle class="halo" r="23" cy="-5" transform={ink.translate(at)}/>
}

pub view Token(at: Point, is_resting: Bool) {
  <g class="token" class.resting={is_resting} transform={ink.translate(at)}>
    <g class="pin">
      <path d="M0 0C-3-8-9-11-9-18A9 9 0 0 1 9-18C9-11 3-8 0 0Z"/>
      <circle cy="-18" r="3.4"/>
    </g>
  </g>
}
