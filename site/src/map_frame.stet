// The frame in which the map is zoomed and panned.
import browser
import page { Rect }
import extra/gestures { Motion }
import extra/zoomable { Zoomable }
import extra/zoomable/zoom { Extent, Zoom, drawn_at }

const most_zoom = 4.0

pub view MapFrame(children: view()) {
  var shown = Zoom()

  // Pans a town that's tabbed to toward the middle, unless it's wholly in view.
  action follow_focus() {
    restart if running

    if @shown.scale == 1.0 { return }
    town = focused_town(@shown) else return
    frame = box_of(".zoomable-frame")
    if is_inside(town, frame) and not town.overlaps(box_of(".zoomable-buttons")) { return }

    dx = frame.x + frame.width / 2.0 - (town.x + town.width / 2.0)
    dy = frame.y + frame.height / 2.0 - (town.y + town.height / 2.0)
    (across, down) = extents()
    @shown.follow(Motion { x: 0.0, y: 0.0, dx, dy }, across, down, most_zoom)

    // On a small screen, the browser may have scrolled the page to where the town was.
    _ = await Window.next_frame()
    panned = focused_town(@shown) else return
    window.scroll_by(top: panned.y + (panned.height - F64(Window.size().1)) / 2.0)
  }

  <Zoomable
    label="The parchment"
    most={most_zoom}
    fills={true}
    zoom={edit @shown}
    on.focusin={follow_focus()}
  >
    children()
  </Zoomable>
}

// Where the town that was tabbed to comes to rest, with its name. The map may still be gliding, so
// the town is measured as a share of it. One that was clicked doesn't match `:focus-visible`.
fn focused_town(shown: Zoom) -> Rect? {
  town = try page.rect(".map .town:focus-visible")
  (map, frame, (across, down)) = (box_of(".map"), box_of(".zoomable-frame"), extents())
  Rect {
    x: frame.x + drawn_at((town.x - map.x) / map.width, shown.x, shown.scale, across),
    y: frame.y + drawn_at((town.y - map.y) / map.height, shown.y, shown.scale, down),
    width: town.width / map.width * across.picture * shown.scale,
    height: town.height / map.height * down.picture * shown.scale,
  }
}

fn extents() -> (Extent, Extent) {
  (frame, whole) = (box_of(".zoomable-frame"), box_of(".zoomable-fit"))
  (Extent(frame.width, whole.width), Extent(frame.height, whole.height))
}

fn is_inside(inner: Rect, outer: Rect) -> Bool {
  outer.x <= inner.x <= outer.x + outer.width - inner.width
    and outer.y <= inner.y <= outer.y + outer.height - inner.height
}

fn box_of(selector: Str) -> Rect {
  page.rect(selector) else panic("the frame has all its parts")
}
