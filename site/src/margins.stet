// What the scribe fills the sea with: a compass rose, a scale, and a monster for each tall tale.
import ./chart { Chart }
import ./geometry { Point, point }
import ./sea { Sea }
import ./terrain
import ./world { World }

// `presence` falls from 1 to 0 as it goes under.
pub data Monster { road: Int, at: Point, presence: F64 = 1.0, has_fled: Bool = false }

pub data Margins { rose: Point, scale_bar: Point, monsters: List<Monster> }

const flight = 150.0

// Each monster lives in the real water that's nearest to its tale's road, so that it keeps to the
// same shore however the map is bent.
pub fn monsters_at_home(land: World, coasts: [List<Point>]) -> List<Monster> {
  var water = Sea(point(0.0, 0.0), point(terrain.width, terrain.height), coasts, [])
  var monsters = List<Monster>()
  for i, road in land.roads {
    if road.rumor == land.country.ways[i].leg { continue }
    at = water.moor_near(land.site(road.from).mix(land.site(road.to), 0.5))
    monsters.push(Monster { road: i, at })
  }

  monsters
}

// Finds each thing a place on a picture of this size. A monster whose road has been traveled has
// fled toward the edge.
pub fn arrange(
  size: Point,
  coasts: [List<Point>],
  towns: [Point],
  chart: Chart,
  monsters: [Monster],
) -> Margins {
  lanes = chart.roads.flat_map(
    road => List.filled_by(17, i => towns[road.from].mix(towns[road.to], F64(i) / 16.0))
  )
  inset = point(82.0, 68.0)
  var water = Sea(inset, size - inset, coasts, lanes)
  rose = water.moor_near(inset + point(0.0, 30.0))
  scale_bar = water.moor_near(point(inset.x, size.y))
  var placed = List<Monster>()
  for monster in monsters {
    at = water.moor_near(monster.at)
    placed.push(
      if chart.roads[monster.road].is_traveled() {
        Monster {
          ..monster,
          at: at + (at - size / 2.0).normalize_or_zero() * flight,
          presence: 0.0,
          has_fled: true,
        }
      } else {
        Monster { ..monster, at }
      }
    )
  }

  Margins { rose, scale_bar, monsters: placed }
}

pub fn Margins.mix(self, other: Margins, share: F64) -> Margins {
  Margins {
    rose: @rose.mix(other.rose, share),
    scale_bar: @scale_bar.mix(other.scale_bar, share),
    monsters: List.filled_by(@monsters.size, i => @monsters[i].mix(other.monsters[i], share)),
  }
}

// A redrawing can start from the middle of another, so this monster may be partly under already.
fn Monster.mix(self, other: Monster, share: F64) -> Monster {
  if other.has_fled or geometry.distance(@at, other.at) < 80.0 {
    presence = @presence + (other.presence - @presence) * share
    return Monster { ..other, at: @at.mix(other.at, share), presence }
  }

  // There may be land in the way of a longer move, so it dives and comes up again.
  if share < 0.5 {
    Monster { ..self, presence: @presence * (1.0 - 2.0 * share) }
  } else {
    Monster { ..other, presence: 2.0 * share - 1.0 }
  }
}
