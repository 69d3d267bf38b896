// The changes that reach several parts of the page's state at once.
//
// Four files have state that belongs to one game. Each keeps its vars together, with a `reset` for
// them just below.
import ./comparison
import ./doubt { Doubts }
import ./game { Saved }
import ./redrawing
import ./saving
import ./walking
import ./world { Seed }

// Drops whatever is under way, and takes up another game.
pub fn resume(saved: Saved) {
  walking.reset()
  redrawing.reset()
  game.reset(saved)
  comparison.reset()
}

pub fn start(seed: Seed) {
  resume(Saved { seed })
  saving.save()
}

pub fn set_doubt(teller: Int, is_doubted: Bool) {
  if walking.is_traveling { return }
  var doubts = copy game.doubts
  if is_doubted { doubts.add(teller) } else { doubts.swap_remove(teller) }
  bend_to_doubts(doubts)
  saving.save()
}

pub fn bend_to_doubts(take doubts: Doubts) {
  redrawing.bend_from(copy redrawing.shown)
  game.set_doubts(doubts)
}
