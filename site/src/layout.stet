// Where the scribe puts each town. He has only the chart to go by, and he works in days.
//
// The tales contradict each other, so the untraveled roads are springs, which settle on a
// compromise. The traveled roads are rods, which take their exact lengths and stay near their
// headings, whatever the springs want.
//
// He works in four stages, which each have a file in layout/:
//
// 1. frozen.stet finds the springs' compromise. It also decides which country a number means, so
//    none of it may change. The other stages may.
// 2. rods.stet draws every road exactly, if the tales agree.
// 3. room.stet, if they don't, gives each town room and each traveled road its heading.
// 4. drafts.stet tries other drafts, if roads cross or are drawn far from their days.
import ./chart { Chart, Road }
import ./geometry { Point }
import ./layout/drafts
import ./layout/frozen { Span }
import ./layout/rods
import ./layout/room

// Returns a spot for every name. The names of a merged town share one, so all their roads meet.
pub fn spots(chart: Chart) -> List<Point> {
  claim result.size == chart.places.size
  claim every a in 0..result.size {
    every b in 0..result.size {
      if chart.is_one_place(a, b) { identical(result[a], result[b]) }
    }
  }

  (spans, places) = frozen.between_places(chart)
  points = lay_out(chart.places.size, spans, places)
  chart.places.map(place => points[place])
}

// What was said or guessed of a road has no say in where any town goes, once she has traveled it.
pub proof fn ignores_outranked_rumors(a: Chart, b: Chart) {
  require a.places == b.places and a.roads.size == b.roads.size
  require every i, road in a.roads {
    b.roads[i]
      == if road.is_traveled() {
        Road { ..road, rumor: b.roads[i].rumor, guess: b.roads[i].guess }
      } else {
        road
      }
  }

  claim if spots(a) returns these {
    if spots(b) returns those { identical(these, those) }
  }
}

fn lay_out(name_count: Size, spans: [Span], places: [Int]) -> List<Point> {
  arranged = frozen.arrange(name_count, spans, places)
  fit = rods.reconcile(arranged, spans, places) else room.make_room(arranged, spans, places)
  drafts.redraft(fit, spans, places)
}
