// A pointer's hold on the romer. It has a slack of its own, since the map's would take a nudge for
// a tap, and send the corner to the finger.
import ../rules/grid { Point }
import ./camera { Camera, frame }

// These are in pixels. `rim` takes in the numbers, which are outside the arms.
const rim = 20.0
const slack = 3.0

// `press` is in pixels, and `corner`, which is where the romer's then was, in the drawing's units.
pub type Grip { press: (F64, F64), corner: (F64, F64), pub readonly has_moved: Bool = false }

// Returns none unless the press is on the romer that has its corner at this place.
pub fn Grip.new(event: PointerEvent, camera: Camera, place: Point) -> Grip? {
  (x, y) = camera.position_of(place)
  pixels = event.width / frame
  arm = 1000.0 * camera.scale() * pixels
  depths = [x * pixels - event.x, event.y - y * pixels]
  if not depths.all(depth => -rim <= depth <= arm + rim) { return none }
  Grip { press: (event.x, event.y), corner: (x, y) }
}

// Where the corner has been dragged to, or none if this may still be a tap. It stays in the frame.
pub fn Grip.follow(edit self, event: PointerEvent) -> (F64, F64)? {
  (dx, dy) = (event.x - @press.0, event.y - @press.1)
  if not @has_moved and dx.hypot(dy) < slack { return none }
  @has_moved = true
  units = frame / event.width
  ((@corner.0 + dx * units).clamp(0.0, frame), (@corner.1 + dy * units).clamp(0.0, frame))
}
