// Which square of ground fills the map's frame.
import ../rules/grid { Point, Reference }
import ../rules/sheet { Sheet, sheet_size }

// The frame's side, in the drawing's units.
pub const frame = 1000.0

// The narrowest view of a kilometre square that leaves room round it for its numbers.
pub const square_span = 1200.0

// `east` and `north` are the middle of the view, and `span` is its side. All are in metres.
pub data Camera { east: F64, north: F64, span: F64 }

pub fn Camera.over(sheet: Sheet) -> Camera {
  span = F64(sheet_size)
  corner = sheet.corner()
  Camera { east: F64(corner.east) + span / 2.0, north: F64(corner.north) + span / 2.0, span }
}

pub fn Camera.west(self) -> F64 { @east - @span / 2.0 }

pub fn Camera.south(self) -> F64 { @north - @span / 2.0 }

// The drawing's units in a metre.
pub fn Camera.scale(self) -> F64 { frame / @span }

pub fn Camera.x_of(self, east: F64) -> F64 { (east - @west()) * @scale() }

// A screen counts downward, and a map counts upward.
pub fn Camera.y_of(self, north: F64) -> F64 { frame - (north - @south()) * @scale() }

// A point stands for a square metre, and is drawn in the middle of it, so it's never on a line.
pub fn Camera.position_of(self, point: Point) -> (F64, F64) {
  (@x_of(F64(point.east) + 0.5), @y_of(F64(point.north) + 0.5))
}

// The point that a reference names is where two lines cross, so it isn't drawn as a place is.
pub fn Camera.corner_of(self, reference: Reference) -> (F64, F64) {
  (@x_of(F64(reference.corner().east)), @y_of(F64(reference.corner().north)))
}

// The whole metres east and north of what's drawn here. They may be off the ground.
pub fn Camera.ground_at(self, x: F64, y: F64) -> (Int, Int) {
  east = @west() + x / @scale()
  north = @south() + (frame - y) / @scale()
  (east.floor().to_int_clamped(), north.floor().to_int_clamped())
}

// Somewhere in sight for the romer's corner. The middle won't do, since the casualty may be there.
pub fn Camera.off_middle(self) -> (Int, Int) {
  // A reading opens on the middle of the casualty's kilometre square, and this is well outside it.
  // At the sheet's edge the view stops 250 m short, and it's still past any casualty's tenth.
  metres = 640.0

  // From closer in, it stops at this share of the frame, which is inside what `shows` allows.
  share = 0.43

  reach = min(share * frame, metres * @scale())
  @ground_at(frame / 2.0 + reach, frame / 2.0 - reach)
}

// Whether any of the point's square metre is in the frame.
pub fn Camera.holds(self, point: Point) -> Bool {
  (x, y) = @position_of(point)
  max((x - frame / 2.0).abs(), (y - frame / 2.0).abs()) <= (frame + @scale()) / 2.0
}

// Whether the point is in the frame, and not right at its edge.
pub fn Camera.shows(self, point: Point) -> Bool {
  max((F64(point.east) - @east).abs(), (F64(point.north) - @north).abs()) < @span * 0.47
}

pub fn Camera.centred_on(point: Point, span: F64) -> Camera {
  Camera { east: F64(point.east), north: F64(point.north), span }
}

// A view of all these points, with room round them for their labels.
pub fn Camera.framing(points: [Point], least_span: F64) -> Camera {
  require not points.is_empty()

  (west, east) = extent(points.map(point => F64(point.east)))
  (south, north) = extent(points.map(point => F64(point.north)))
  span = max(max(east - west, north - south) * 1.7, least_span)
  Camera { east: (west + east) / 2.0, north: (south + north) / 2.0, span }
}

fn extent(values: [F64]) -> (F64, F64) {
  sorted = values.sorted()
  (sorted[0], sorted[sorted.size - 1])
}

// What's drawn at `x` and `y` stays there.
pub fn Camera.zoomed_at(self, x: F64, y: F64, span: F64) -> Camera {
  shrinkage = (@span - span) / frame
  Camera {
    east: @east + (x - frame / 2.0) * shrinkage,
    north: @north - (y - frame / 2.0) * shrinkage,
    span,
  }
}

// The view after the ground has been dragged so far across the frame.
pub fn Camera.dragged(self, dx: F64, dy: F64) -> Camera {
  Camera { ..self, east: @east - dx / @scale(), north: @north + dy / @scale() }
}

// The nearest view to this one that shows nothing outside `limit`.
pub fn Camera.within(self, limit: Camera) -> Camera {
  span = min(@span, limit.span)
  slack = (limit.span - span) / 2.0
  Camera {
    east: @east.clamp(limit.east - slack, limit.east + slack),
    north: @north.clamp(limit.north - slack, limit.north + slack),
    span,
  }
}

// The nearest view to this one that has all of the point's kilometre square in it.
pub fn Camera.with_square_of(self, point: Point) -> Camera {
  span = max(@span, square_span)
  Camera { ..self, span }.within(
    Camera.centred_on(Reference.to(point, :four).middle(), 2.0 * span - square_span)
  )
}

// The view part of the way through a flight. The span changes by a steady factor, and the middle
// moves in step with it, so that what's being closed in on doesn't swing out of the frame.
pub fn Camera.toward(self, target: Camera, progress: F64) -> Camera {
  if progress >= 1.0 { return target }
  span = @span * (target.span / @span).pow(progress)
  share = if target.span.is_near(@span, 1.0) {
    progress
  } else {
    (span - @span) / (target.span - @span)
  }

  Camera {
    east: @east + (target.east - @east) * share,
    north: @north + (target.north - @north) * share,
    span,
  }
}
