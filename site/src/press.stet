// A press of a button, and whether it only repeats the one before.
import ./geometry { Point, distance, point }

// A repeat comes within a second. This allows for one that's let go more slowly than the first.
const repeat_ms = 1200.0

// How many pixels a finger may stray, when it's aimed at the same spot.
const stray = 40.0

// `at` is a point of the screen, or none for a key.
pub data Press { at: Point?, ms: F64 }

// A key sends a button a click too, but one that isn't counted.
pub fn Press.of(click: PointerEvent) -> Press {
  at = if click.click_count == 0 { none } else { some(point(click.client_x, click.client_y)) }
  Press { at, ms: click.time_stamp }
}

pub fn Press.repeats(self, earlier: Press) -> Bool {
  is_alike = match (@at, earlier.at) {
    (some(here), some(there)) => distance(here, there) <= stray
    (none, none) => true
    else => false
  }

  is_alike and @ms - earlier.ms <= repeat_ms
}
