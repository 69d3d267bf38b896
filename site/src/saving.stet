// Keeps her game in the browser, and follows what other tabs do to it.
import storage
import ./game { Saved }
import ./session
import ./shelf

live slot = storage.slot(game.save_key, Saved {}, on.outside_change: catch_up())

pub fn save() {
  @slot.set(game.as_saved())
  shelf.update()
}

// Another tab has played on. If it has only changed a doubt, whatever is under way here goes on.
fn catch_up() {
  (heard, own) = (copy @slot.value, game.as_saved())
  if heard.seed == own.seed and heard.roads == own.roads and heard.doubts != own.doubts {
    session.bend_to_doubts(Set.of(heard.doubts))
  } else {
    session.resume(heard)
  }

  shelf.update()
}
