// Her small window onto the real country, which is never bent.
import ./contour
import ./game
import ./geometry { Point }
import ./ink { Curve }
import ./terrain { height, width }
import ./town_art { TownArt }
import ./walking

// She can see a little over two days in each direction.
const sight = 60.0

fn real_curve(road: Int) -> Curve {
  tale = game.land.roads[road]
  ink.road_curve(road, game.land.site(tale.from), game.land.site(tale.to))
}

live position: Point = if walking.walk is some(walk) {
  real_curve(walk.road).at(if walk.is_forward { walk.share } else { 1.0 - walk.share })
} else {
  game.land.site(game.expedition.here)
}

live is_afloat = not game.land.country.terrain.is_land(@position)

live faces_west = if walking.walk is some(walk) {
  curve = real_curve(walk.road)
  (curve.to.x < curve.from.x) == walk.is_forward
} else {
  false
}

pub view Porthole() {
  <div class="porthole">
    <svg
      viewBox="{-sight} {-sight} {2.0 * sight} {2.0 * sight}"
      role="img"
      aria-label="The real country round her"
    >
      <g class="ground" transform={ink.translate(-@position)}><Ground/></g>
      <g class="traveler" class.walking={walking.is_on_road} class.west={@faces_west}>
        if @is_afloat { <Boat/> } else { <Walker/> }
      </g>
    </svg>
  </div>
}

// The outline of all that's above an elevation.
fn above(level: F64) -> Text {
  terrain = game.land.country.terrain
  shapes = contour.trace(width, height, 8.0, at => terrain.elevation(at) - level)
  ink.rounded_outlines(shapes)
}

view Ground() {
  live coast = above(0.0)
  live roads = List.filled_by(game.land.roads.size, road => real_curve(road).path()).join("")

  <defs>
    <pattern id="waves" width="34" height="26" patternUnits="userSpaceOnUse">
      <path class="wave" d="M3 7q2-2 4 0t4 0M20 20q2-2 4 0t4 0"/>
    </pattern>
    <pattern id="tufts" width="31" height="27" patternUnits="userSpaceOnUse">
      <path class="tuft" d="M6 8l-1-2m2 2l1-2.4M21 22l-1-2.4m2 2.4l1-2"/>
    </pattern>
    <clipPath id="dry-land"><path d={@coast}/></clipPath>
  </defs>
  <rect fill="url(#waves)" width={width} height={height}/>
  <path class="shallows" d={@coast}/>
  <path class="lane" d={@roads}/>
  <path class="beach" d={@coast}/>
  <path class="meadow" d={above(0.03)}/>
  <path class="upland" d={above(0.18)}/>
  <path class="moor" d={above(0.36)}/>
  <g clip-path="url(#dry-land)">
    <rect fill="url(#tufts)" width={width} height={height}/>
    <path class="river" d={ink.lines(game.real.rivers)}/>
    <path class="verge" d={@roads}/>
    <path class="dirt" d={@roads}/>
  </g>
  <Growth/>
  for town, site in game.land.country.towns key town {
    <g transform={ink.translate(site)}>
      <ellipse class="square" rx="15" ry="8"/>
      <g transform="translate(0 -8)"><TownArt look={game.land.names[town].look}/></g>
    </g>
  }
}

view Growth() {
  <path class="shadow" d={ink.stamps(game.real.trees, "m-3 4a4 1.5 0 1 0 0-.1")}/>
  <path class="trunks" d={ink.stamps(game.real.trees, "v4")}/>
  <path class="crowns" d={ink.stamps(game.real.trees, "m0 1.5a4.2 4.4 0 1 1 .1 0z")}/>
  <path class="glints" d={ink.stamps(game.real.trees, "m-1.2-2a2 2 0 1 1 .1 0z")}/>
  <path class="rock" d={ink.stamps(game.real.peaks, "m-13 6l13-20 13 20q-13 4-26 0z")}/>
  <path class="cliff" d={ink.stamps(game.real.peaks, "m0-14l13 20q-4 1.5-9 1.8l-5-9z")}/>
  <path class="snow" d={ink.stamps(game.real.peaks, "m0-14l4.5 7-3-1-1.8 2.5-1.5-2.5-2.7 1z")}/>
}

view Walker() {
  <ellipse class="shadow" cy="3" rx="4.5" ry="1.4"/>
  <g class="figure">
    <path class="staff" d="M4.5 3L5.2-11"/>
    <rect class="pack" x="-5" y="-7" width="3.6" height="5" rx="1.2"/>
    <path class="cloak" d="M-3.6 2.5Q-3-6 0-8Q3-6 3.4 2.5Z"/>
    <circle class="face" cx="0.3" cy="-9" r="2.1"/>
    <path class="hat" d="M-3.8-9.8Q0-11 4.2-10L2-11Q0-14.5-1.8-11Z"/>
  </g>
}

view Boat() {
  <g class="figure">
    <path class="staff" d="M0 1V-16"/>
    <path class="sail" d="M1-15Q10-9 8-2H1ZM-1-13L-7-2H-1Z"/>
    <path class="cloak" d="M0-16V-19L-5-17.5Z"/>
    <path class="pack" d="M-10-1H11Q9 4.5 4 4.5H-5Q-9 4-10-1Z"/>
  </g>
}
