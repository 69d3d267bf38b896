// The chart that she gets by halving the tales of the merchants whom she doubts. Doubts are kept
// apart from the expedition, so nothing that's counted or judged can depend on them.
import ./chart { Chart, Days, Road }

// The doubted merchants, who are known by their positions, as they are on a chart.
pub type Doubts = Set<Int>

const least_guess = 4

fn guess(told: Days) -> Days { max(told.ceil_div(2), least_guess) }

// A traveled distance outranks a guess, as it does a rumor.
pub fn is_guessed(road: Road, doubts: Doubts) -> Bool {
  doubts.has(road.teller) and not road.is_traveled()
}

// The chart with her guesses in place of the rumors that she doubts.
pub fn pencil_in(told: Chart, doubts: Doubts) -> Chart {
  var penciled = copy told
  for i, road in told.roads {
    if is_guessed(road, doubts) { penciled.retell(i, guess(road.rumor.days)) }
  }

  penciled
}
