// Whether the first and last maps are laid side by side, in place of the one that she plays on.
import ./game
import ./walking

pub var is_open = game.expedition.is_map_true()

// A finished game opens at its ending, and any other on the road.
pub fn reset() {
  open_as_ending.stop()
  @is_open = game.expedition.is_map_true()
}

pub fn open() {
  walking.halt()
  @is_open = true
}

pub fn close() {
  open_as_ending.stop()
  @is_open = false
}

// She gets a moment to see the finished map before it's laid beside the first.
pub action open_as_ending() {
  skip if running

  walking.halt()
  await sleep(1.5s)
  open()
}
