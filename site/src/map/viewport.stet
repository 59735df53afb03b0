// Where the map's camera is, and the ways that it moves.
import extra/gestures { Motion }
import ../rules/grid { Point, Precision, Reference }
import ../rules/question { MapKind }
import ../rules/sheet { Sheet }
import ./camera { Camera, frame, square_span }
import ./graticule

const least_span = 50.0
const paper_span = 1500.0
const flight_ms = 800.0

// All the ground, with room round it for a label at its very edge.
const far_off = Camera { east: 50_000.0, north: 50_000.0, span: 116_000.0 }

// The whole of the sheet that's on show.
var home = Camera.over(Sheet { west: 0, south: 0 })

// The camera never shows anything outside this.
var limit = @home

pub var view = @home

var map = MapKind.training
var shows_outcome = false

// Counts the times that the map has turned to something new: a sheet, or an outcome.
pub var scene = 0

// An outcome has the training grid's lines, and its zoom, whichever map the call was on.
pub live is_paper = @map == :paper and not @shows_outcome
live nearest_span = if @is_paper { square_span } else { least_span }

// Where the camera will be once it stops. Buttons count from here, so quick presses add up.
pub var destination = @home

pub live sees_beyond_sheet = @limit != @home or @view.span > @home.span
pub live can_zoom_in = @destination.span > @nearest_span
pub live can_zoom_out = @destination.span < @limit.span

// From this far off, squares of this precision are large enough to count and to tap.
table spans(precision: Precision, is_small_screen: Bool) -> F64 {
  :four  | _     => 5000.0
  :six   | false => 2000.0
  :six   | true  => 1250.0
  :eight | false => 200.0
  :eight | true  => 140.0
}

fn working_span(precision: Precision) -> F64 {
  if @is_paper and precision != :four { return paper_span }
  (width, height) = Window.size()
  spans(precision, min(width, height) < 600)
}

// Shows the whole of a new sheet, and keeps the camera on it.
pub fn unfold(sheet: Sheet, map: MapKind) {
  @scene += 1
  (@map, @shows_outcome) = (map, false)
  @home = Camera.over(sheet)
  @limit = @home
  cut_to(@home)
}

// Brings a place on the sheet to the middle, near enough to count squares of this precision. On
// paper it's the place's kilometre square that goes there.
pub fn work_on(point: Point, precision: Precision) {
  (@limit, @shows_outcome) = (@home, false)
  middle = if @is_paper { Reference.to(point, :four).middle() } else { point }
  fly_to(Camera.centred_on(middle, working_span(precision)))
}

// Shows these places together, and lets the camera leave the sheet if one of them is off it.
pub fn take_in(points: [Point], sheet: Sheet, precision: Precision) {
  @scene += 1
  @shows_outcome = true
  @limit = if points.all(point => sheet.holds(point)) { @home } else { far_off }
  fly_to(Camera.framing(points, max(5.0 * F64(precision.side()), least_span)))
}

// `motion` is in pixels, of a frame that's `width` across.
pub fn follow(motion: Motion, width: F64) {
  units = frame / width
  dragged = @view.dragged(motion.dx * units, motion.dy * units)
  span = allowed(@view.span / motion.scale)
  cut_to(dragged.zoomed_at(motion.x * units, motion.y * units, span))
}

pub fn show_all() { fly_to(@home) }

// `subject` is kept in sight, if it's there now.
pub fn zoom(factor: F64, subject: Point?) {
  span = allowed(@destination.span / factor)
  if subject is some(point) and @destination.holds(point) {
    closer = Camera.centred_on(point, span)
    fly_to(if @is_paper { closer.with_square_of(point) } else { closer })
  } else {
    fly_to(Camera { ..@destination, span })
  }
}

// Goes a stage nearer to a pin, which stays under the pointer, so that the next tap can be finer.
pub fn close_in(pin: Point, precision: Precision) {
  span = max(@view.span / 6.0, working_span(precision))
  (x, y) = @view.position_of(pin)
  if @is_paper {
    fly_to(@view.zoomed_at(x, y, min(span, @view.span)).with_square_of(pin))
  } else if span < @view.span {
    fly_to(@view.zoomed_at(x, y, span))
  }
}

pub fn keep_square_in_sight(point: Point) {
  wanted = @destination.with_square_of(point).within(@limit)
  if wanted != @destination { fly_to(wanted) }
}

pub fn keep_in_sight(point: Point) {
  if not @destination.shows(point) { fly_to(Camera.centred_on(point, @destination.span)) }
}

// How far an arrow key moves a pin: to the next of the finest lines that can be seen.
pub fn stride(precision: Precision) -> Int {
  max(graticule.finest_spacing(@destination.span), precision.side())
}

// Neither of paper's steps divides a tenth evenly, so presses can't be counted off in tenths.
pub fn paper_stride(is_long: Bool) -> Int {
  (if @destination.span > 2500.0 { 59 } else { 23 }) * (if is_long { 6 } else { 1 })
}

action fly_to(target: Camera) {
  restart if running

  @destination = target.within(@limit)
  if Window.matches_media("(prefers-reduced-motion: reduce)") { @view = @destination }
  start = @view
  started_at = await Window.next_frame()
  while @view != @destination {
    progress = min((await Window.next_frame() - started_at) / flight_ms, 1.0)
    @view = start.toward(@destination, progress * progress * (3.0 - 2.0 * progress))
  }
}

fn cut_to(target: Camera) {
  fly_to.stop()
  @destination = target.within(@limit)
  @view = @destination
}

fn allowed(span: F64) -> F64 { span.clamp(@nearest_span, @limit.span) }
