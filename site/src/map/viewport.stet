// Where the map's camera is, and the ways that it moves.
import extra/gestures { Motion }
import ../rules/grid { Point, Precision }
import ../rules/sheet { Sheet }
import ./camera { Camera, frame }
import ./graticule

const least_span = 50.0
const flight_ms = 800.0

// All the ground, with room round it for a label at its very edge.
const far_off = Camera { east: 50_000.0, north: 50_000.0, span: 116_000.0 }

// The whole of the sheet that's on show.
var home = Camera.over(Sheet { west: 0, south: 0 })

// The camera never shows anything outside this.
var limit = @home

pub var view = @home

// Where the camera will be once it stops. Buttons count from here, so quick presses add up.
var destination = @home

pub live sees_beyond_sheet = @limit != @home or @view.span > @home.span
pub live can_zoom_in = @destination.span > least_span
pub live can_zoom_out = @destination.span < @limit.span

// From this far off, squares of this precision are large enough to count and to tap.
table spans(precision: Precision, is_small_screen: Bool) -> F64 {
  :four  | _     => 5000.0
  :six   | false => 2000.0
  :six   | true  => 1250.0
  :eight | false => 200.0
  :eight | true  => 140.0
}

fn working_span(precision: Precision) -> F64 {
  (width, height) = Window.size()
  spans(precision, min(width, height) < 600)
}

// Shows the whole of a new sheet, and keeps the camera on it.
pub fn unfold(sheet: Sheet) {
  @home = Camera.over(sheet)
  @limit = @home
  cut_to(@home)
}

// Brings a place on the sheet to the middle, near enough to count squares of this precision.
pub fn work_on(point: Point, precision: Precision) {
  @limit = @home
  fly_to(Camera.centred_on(point, working_span(precision)))
}

// Shows these places together, and lets the camera leave the sheet if one of them is off it.
pub fn take_in(points: [Point], sheet: Sheet, precision: Precision) {
  @limit = if points.all(point => sheet.holds(point)) { @home } else { far_off }
  fly_to(Camera.framing(points, max(5.0 * F64(precision.side()), least_span)))
}

// `motion` is in pixels, of a frame that's `width` across.
pub fn follow(motion: Motion, width: F64) {
  units = frame / width
  dragged = @view.dragged(motion.dx * units, motion.dy * units)
  span = allowed(@view.span / motion.scale)
  cut_to(dragged.zoomed_at(motion.x * units, motion.y * units, span))
}

// A factor of zero shows the whole sheet. Otherwise `subject` is kept in sight, if it's there now.
pub fn zoom(factor: F64, subject: Point?) {
  if factor == 0.0 { return fly_to(@home) }
  span = allowed(@destination.span / factor)
  if subject is some(point) and @destination.holds(point) {
    fly_to(Camera.centred_on(point, span))
  } else {
    fly_to(Camera { ..@destination, span })
  }
}

// Goes a stage nearer to a pin, which stays under the pointer, so that the next tap can be finer.
pub fn close_in(pin: Point, precision: Precision) {
  span = max(@view.span / 6.0, working_span(precision))
  if span >= @view.span { return }
  (x, y) = @view.position_of(pin)
  fly_to(@view.zoomed_at(x, y, span))
}

pub fn keep_in_sight(point: Point) {
  if not @destination.shows(point) { fly_to(Camera.centred_on(point, @destination.span)) }
}

// How far an arrow key moves a pin: to the next of the finest lines that can be seen.
pub fn stride(precision: Precision) -> Int {
  max(graticule.finest_spacing(@destination.span), precision.side())
}

action fly_to(target: Camera) {
  restart if running

  @destination = target.within(@limit)
  if Window.matches_media("(prefers-reduced-motion: reduce)") { @view = @destination }
  start = @view
  started_at = await Window.next_frame()
  while @view != @destination {
    progress = min((await Window.next_frame() - started_at) / flight_ms, 1.0)
    @view = start.toward(@destination, progress * progress * (3.0 - 2.0 * progress))
  }
}

fn cut_to(target: Camera) {
  fly_to.stop()
  @destination = target.within(@limit)
  @view = @destination
}

fn allowed(span: F64) -> F64 { span.clamp(least_span, @limit.span) }
