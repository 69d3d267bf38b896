// The drawing that she plays on, which bends from one state of the game to the next.
import ./animation { animate, eased }
import ./drawing { Drawing }
import ./game
import ./screen

pub const bend_ms = 1500.0

// While the scribe redraws, this is the map that he started from, and how far he has got.
var earlier: Drawing? = none
var redrawn_share = 0.0

// Drops any bend that's under way.
pub fn reset() {
  bend_from.stop()
  (@earlier, @redrawn_share) = (none, 0.0)
}

live latest =
  drawing.draw(game.land, game.real, game.penciled_chart, screen.hand, game.expedition.here)

pub live shown = if @earlier is some(earlier) {
  earlier.mix(@latest, @redrawn_share)
} else {
  @latest
}

// Bends the map from how it was shown to how it now should be.
pub action bend_from(start: Drawing) {
  restart if running

  (@earlier, @redrawn_share) = (start, 0.0)
  await animate(bend_ms, share => { @redrawn_share = eased(share) })
  @earlier = none
}
