// The chart that she gets by halving the tales of the merchants whom she doubts. Doubts are kept
// apart from the expedition, so nothing that's counted or judged can depend on them.
import ./chart { Chart, Days, Leg, Road }

// The doubted merchants, who are known by their positions, as they are on a chart.
pub type Doubts = Set<Int>

const least_guess = 4

fn guess(told: Days) -> Days {
  claim if told <= 8 { result == 4 } else { told <= 2 * result <= told + 1 }

  max(told.ceil_div(2), least_guess)
}

// The chart with her guesses beside the rumors that she doubts.
pub fn pencil_in(told: Chart, doubts: Doubts) -> Chart {
  // No place or road is added, lost or moved, and nothing changes but the guesses.
  claim result.places == told.places and result.roads.size == told.roads.size
  claim every i, was in told.roads {
    result.roads[i] == Road { ..was, guess: result.roads[i].guess }
  }

  claim every i, was in told.roads {
    if doubts.has(was.teller) and was.traveled is none {
      result.roads[i].is_guessed()
        and result.roads[i].believed() == Leg { ..was.rumor, days: guess(was.rumor.days) }
    }
  }

  // No other merchant's road changes, and nor does one that she has traveled.
  claim every i, was in told.roads {
    if not doubts.has(was.teller) or was.traveled is not none { result.roads[i] == was }
  }

  // A doubt never accuses a merchant, or clears one.
  claim every teller: Int { result.standing(teller) == told.standing(teller) }

  var penciled = copy told
  for i, road in told.roads {
    // A traveled distance outranks a guess, as it does a rumor.
    if doubts.has(road.teller) and not road.is_traveled() {
      penciled.pencil(i, guess(road.rumor.days))
    }
  }

  penciled
}

// Whether or not one merchant is doubted, everyone else's roads are the same.
pub proof fn spares_other_merchants(told: Chart, a: Doubts, b: Doubts, teller: Int) {
  require every other: Int { other == teller or a.has(other) == b.has(other) }
  claim every i, road in told.roads {
    road.teller == teller or pencil_in(told, a).roads[i] == pencil_in(told, b).roads[i]
  }
}

// The chart depends only on who is doubted now, and not on the order of her ticks or on any that
// she has cleared. With no doubts, it's the merchants' own.
pub proof fn forgets_cleared_doubts(told: Chart, a: Doubts, b: Doubts) {
  require every teller: Int { a.has(teller) == b.has(teller) }
  claim identical(pencil_in(told, a), pencil_in(told, b))
  claim if a.is_empty() { identical(pencil_in(told, a), told) }
}
