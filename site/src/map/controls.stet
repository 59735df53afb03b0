// What a tap or a key does to the map, the pin and the romer.
import extra/gestures { Motion }
import ../rules/grid { Point, Precision, Reference }
import ../rules/sheet { Sheet }
import ./camera { frame }
import ./viewport

// What the map is being used for. While reading, the volunteer is also typing an answer.
pub type Mode =
  | plotting(pin: Point?, precision: Precision)
  | reading(casualty: Point)
  | showing_outcome(casualty: Point)

// The place that zooming keeps in sight.
pub fn Mode.subject(self) -> Point? {
  match self {
    :plotting(pin, _) => pin
    :reading(casualty) | :showing_outcome(casualty) => casualty
  }
}

pub fn Mode.pin(self) -> Point? {
  if self is :plotting(pin, _) { pin } else { none }
}

// `romer_corner` is none unless the romer is out.
pub data Controls { sheet: Sheet, mode: Mode, romer_corner: Point? }

// What a tap or an arrow key moves. If the romer is out, a pin goes with it.
type Target = ground | romer(corner: Point) | pin(from: Point?, precision: Precision)

table target_of(mode: Mode, romer_corner: Point?) -> Target {
  :plotting(_, precision)   | some(corner) => :pin(corner, precision)
  :plotting(pin, precision) | none         => :pin(pin, precision)
  _                         | some(corner) => :romer(corner)
  _                         | none         => :ground
}

fn Controls.target(self) -> Target { target_of(@mode, @romer_corner) }

pub fn Controls.takes_taps(self) -> Bool { @target() is not :ground }

// Returns the place that the pin or the romer is to go to, if either is.
pub fn Controls.tap(self, event: PointerEvent) -> Point? {
  if not @takes_taps() { return none }
  units = frame / event.width
  place = @place_at(event.x * units, event.y * units)
  if @target() is :pin(_, precision) { viewport.close_in(place, precision) }
  place
}

// Returns the place that the pin or the romer is to go to, if either is.
pub fn Controls.press_key(self, event: KeyEvent) -> Point? {
  // Zero would show the whole map, but here it's more likely to begin a reference.
  if event.key == "0" { return none }
  motion = try gestures.key(event, frame, frame)
  event.prevent_default()
  if motion.scale == 1.0 { return @press_arrow(motion, is_long: event.shift) }
  viewport.zoom(if motion.scale > 1.0 { 2.5 } else { 0.4 }, @mode.subject())
  none
}

fn Controls.press_arrow(self, motion: Motion, is_long: Bool) -> Point? {
  match @target() {
    :ground => {
      viewport.follow(motion, frame)
      none
    }
    // A jump to the corner's square could lose sight of the casualty.
    :romer(corner) => {
      place = @stepped(corner, viewport.paper_stride(is_long), motion)
      viewport.keep_in_sight(place)
      place
    }
    :pin(from, _) if viewport.is_paper => {
      place = @stepped(from, viewport.paper_stride(is_long), motion)
      viewport.keep_square_in_sight(place)
      place
    }
    :pin(from, precision) => {
      place = Reference.to(@stepped(from, viewport.stride(precision), motion), precision).middle()
      viewport.keep_in_sight(place)
      place
    }
  }
}

// With no pin to step from, an arrow key only puts one in the middle of the view.
fn Controls.stepped(self, from: Point?, stride: Int, motion: Motion) -> Point {
  start = from else return @place_at(frame / 2.0, frame / 2.0)

  // The motion is the ground's, which is the opposite of the key's.
  @sheet.nearest(
    start.east - stride * sign_of(motion.dx),
    start.north + stride * sign_of(motion.dy),
  )
}

fn sign_of(distance: F64) -> Int { distance.to_int_clamped(-1, 1) }

// The place on the sheet that's nearest to what's drawn here.
pub fn Controls.place_at(self, x: F64, y: F64) -> Point {
  (east, north) = viewport.view.ground_at(x, y)
  @sheet.nearest(east, north)
}
