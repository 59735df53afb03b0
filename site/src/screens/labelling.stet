// Says where each of the map's labels belongs. room.stet then finds it the nearest room to that.
import ../map/camera { Camera, frame }
import ../map/room { Box, Boxes, Extent, Name, arrange, overlap }
import ../rules/grid { Point, Reference }
import ../rules/marking { Leg, Verdict }
import ../rules/question { Question }

// These are in pixels. `mark_reach` is the radius of the dot or the cross, and a little to spare.
const mark_reach = 9
const pin_extent = Extent { width: 26, height: 37 }
const tag_gap = 16
const pin_gap = 42
const route_gap = 10

// The map as it's drawn. Its side, and the labels, are measured in pixels.
pub data Drawing { camera: Camera, side: Int, extents: Map<Name, Extent> }

// An outcome's labels. One whose point is out of sight has no box.
pub fn lay_out(drawing: Drawing, question: Question, verdict: Verdict) -> Boxes {
  spec dot = drawing.dot(question.reference().corner())
  spec cross = drawing.cross(question.casualty)
  claim every name, box in result {
    not overlap(box, dot)
      and not overlap(box, cross)
      and every other_name, other in result { other_name == name or not overlap(box, other) }
  }

  claim result.has(:casualty) == drawing.camera.holds(
    if verdict is :missed(_) { question.casualty } else { question.reference().corner() }
  )
  claim result.has(:team) == (verdict is :missed(miss) and drawing.camera.holds(miss.team))

  corner = question.reference().corner()
  var wanted = Boxes()
  var marks: List<Box> = [drawing.dot(corner), drawing.cross(question.casualty)]
  if verdict is :missed(miss) {
    // A pin stands up from its point, so it counts as above even when it's a little below.
    is_team_above = F64(miss.team.north - question.casualty.north) > -0.06 * drawing.camera.span
    marks.push(drawing.pin(miss.team))
    drawing.add_tag(edit wanted, :casualty, question.casualty, not is_team_above)
    drawing.add_tag(edit wanted, :team, miss.team, is_team_above)
  } else {
    drawing.add_tag(edit wanted, :casualty, corner, false)
  }

  spec tags = wanted
  for leg in long_legs(drawing.camera, verdict) {
    invariant wanted.has(:casualty) == tags.has(:casualty) and wanted.has(:team) == tags.has(:team)

    name = Name.slip(leg.slip)
    wanted[name] = around(drawing.pixel_of(middle(leg)), drawing.extent(name))
  }

  arrange(wanted, drawing.side, marks)
}

// A leg is labelled only while it's long enough on the screen, and its middle is in sight.
pub fn long_legs(camera: Camera, verdict: Verdict) -> List<Leg> {
  :missed(miss) = verdict else return []
  miss.legs.filter(leg => F64(leg.metres()) > camera.span * 0.36 and camera.holds(middle(leg)))
}

fn middle(leg: Leg) -> Point {
  Point { east: (leg.from.east + leg.to.east) / 2, north: (leg.from.north + leg.to.north) / 2 }
}

// The lesson's labels go beside the way north, at its foot and at its head.
pub fn lay_out_route(drawing: Drawing, reference: Reference, pin: Point) -> Boxes {
  (x, y) = drawing.corner_pixel(reference.corner())
  (side, east, north) = (drawing.side, drawing.extent(:east), drawing.extent(:north))
  is_west = 10 * x > 7 * side or (2 * x > side and x + route_gap + north.width > side)
  var wanted = Boxes()
  wanted[:east] = beside(x, is_west, side - side / 40 - east.height, east)
  wanted[:north] = beside(x, is_west, min(y + side / 50, wanted[:east].top - north.height), north)
  arrange(wanted, side, [drawing.dot(reference.corner()), drawing.pin(pin)])
}

fn beside(x: Int, is_west: Bool, top: Int, extent: Extent) -> Box {
  Box { left: if is_west { x - route_gap - extent.width } else { x + route_gap }, top, extent }
}

// A tag goes on the side of its point that it's asked to, unless only the other is on the map.
// Near the side of the map, it hangs inward.
fn Drawing.add_tag(self, edit wanted: Boxes, name: Name, point: Point, is_above: Bool) {
  if not @camera.holds(point) { return }
  ((x, y), extent) = (@pixel_of(point), @extent(name))
  left = x - extent.width * x / max(@side, 1)
  rise = if name == :team { pin_gap } else { tag_gap }
  above = Box { left, top: y - rise - extent.height, extent }
  below = Box { left, top: y + tag_gap, extent }
  (asked, other) = if is_above { (above, below) } else { (below, above) }
  wanted[name] = if other.is_on_map(@side) and not asked.is_on_map(@side) { other } else { asked }
}

// A label takes no room until it has been drawn and measured.
fn Drawing.extent(self, name: Name) -> Extent { @extents.get(name) else Extent {} }

fn Drawing.dot(self, corner: Point) -> Box { mark_at(@corner_pixel(corner)) }

fn Drawing.cross(self, casualty: Point) -> Box { mark_at(@pixel_of(casualty)) }

fn Drawing.pin(self, point: Point) -> Box {
  (x, y) = @pixel_of(point)
  Box { left: x - pin_extent.width / 2, top: y - pin_extent.height, extent: pin_extent }
}

fn mark_at(pixel: (Int, Int)) -> Box {
  around(pixel, Extent { width: 2 * mark_reach, height: 2 * mark_reach })
}

fn around(pixel: (Int, Int), extent: Extent) -> Box {
  Box { left: pixel.0 - extent.width / 2, top: pixel.1 - extent.height / 2, extent }
}

fn Drawing.pixel_of(self, point: Point) -> (Int, Int) {
  (x, y) = @camera.position_of(point)
  (@pixels(x), @pixels(y))
}

// A corner is where two lines cross, and not in the middle of a square metre as a place is.
fn Drawing.corner_pixel(self, corner: Point) -> (Int, Int) {
  (@pixels(@camera.x_of(F64(corner.east))), @pixels(@camera.y_of(F64(corner.north))))
}

fn Drawing.pixels(self, units: F64) -> Int { (units * F64(@side) / frame).round().to_int_clamped() }
