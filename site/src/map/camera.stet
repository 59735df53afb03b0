// Which square of ground fills the map's frame.
import ../rules/grid { Point }
import ../rules/sheet { Sheet, sheet_size }

// The frame's side, in the drawing's units.
pub const frame = 1000.0

// `east` and `north` are the middle of the view, and `span` is its side. All are in metres.
pub data Camera { east: F64, north: F64, span: F64 }

pub fn Camera.over(sheet: Sheet) -> Camera {
  span = F64(sheet_size)
  corner = sheet.corner()
  Camera { east: F64(corner.east) + span / 2.0, north: F64(corner.north) + span / 2.0, span }
}

pub fn Camera.west(self) -> F64 { @east - @span / 2.0 }

pub fn Camera.south(self) -> F64 { @north - @span / 2.0 }

// The drawing's units in a metre.
pub fn Camera.scale(self) -> F64 { frame / @span }

pub fn Camera.x_of(self, east: F64) -> F64 { (east - @west()) * @scale() }

// A screen counts downward, and a map counts upward.
pub fn Camera.y_of(self, north: F64) -> F64 { frame - (north - @south()) * @scale() }

// A point stands for a square metre, and is drawn in the middle of it, so it's never on a line.
pub fn Camera.position_of(self, point: Point) -> (F64, F64) {
  (@x_of(F64(point.east) + 0.5), @y_of(F64(point.north) + 0.5))
}
