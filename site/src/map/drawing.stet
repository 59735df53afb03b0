// The map as it's drawn, in pixels: where its places are, and the room that its marks take.
import ../rules/grid { Point, Reference }
import ./camera { Camera, frame }
import ./room { Box, Extent, Name }

// These two follow styles/marks.css, and have to change with it. The first is the size of
// `.pin svg`. The second is half the width of `.casualty svg` at its largest, which covers
// `.corner i` too.
const pin_extent = Extent { width: 26, height: 37 }
const mark_reach = 9

// `side` is the map's, and `extents` are its labels', as they've been measured.
pub data Drawing { camera: Camera, side: Int, extents: Map<Name, Extent> }

// A label takes no room until it has been drawn and measured.
pub fn Drawing.extent(self, name: Name) -> Extent { @extents.get(name) else Extent {} }

pub fn Drawing.dot(self, reference: Reference) -> Box { mark_at(@corner_pixel(reference)) }

pub fn Drawing.cross(self, casualty: Point) -> Box { mark_at(@pixel_of(casualty)) }

pub fn Drawing.pin(self, point: Point) -> Box {
  (x, y) = @pixel_of(point)
  Box { left: x - pin_extent.width / 2, top: y - pin_extent.height, extent: pin_extent }
}

fn mark_at(pixel: (Int, Int)) -> Box {
  around(pixel, Extent { width: 2 * mark_reach, height: 2 * mark_reach })
}

pub fn around(pixel: (Int, Int), extent: Extent) -> Box {
  Box { left: pixel.0 - extent.width / 2, top: pixel.1 - extent.height / 2, extent }
}

pub fn Drawing.pixel_of(self, point: Point) -> (Int, Int) { @in_pixels(@camera.position_of(point)) }

pub fn Drawing.corner_pixel(self, reference: Reference) -> (Int, Int) {
  @in_pixels(@camera.corner_of(reference))
}

fn Drawing.in_pixels(self, position: (F64, F64)) -> (Int, Int) {
  (@pixels(position.0), @pixels(position.1))
}

fn Drawing.pixels(self, units: F64) -> Int { (units * F64(@side) / frame).round().to_int_clamped() }
