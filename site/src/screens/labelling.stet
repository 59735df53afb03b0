// Says where each of the map's labels belongs. room.stet then finds it the nearest room to that.
import ../map/camera { Camera }
import ../map/drawing { Drawing, around }
import ../map/room { Box, Boxes, Extent, Name, arrange, overlap }
import ../rules/grid { Point, Reference }
import ../rules/marking { Leg, Verdict }
import ../rules/question { Question }

// These are the pixels between a label and its point, the pin's point, or the lesson's route.
const point_gap = 16
const pin_gap = 42
const route_gap = 10

// An outcome's labels. One whose point is out of sight has no box.
pub fn lay_out(drawing: Drawing, question: Question, verdict: Verdict) -> Boxes {
  spec dot = drawing.dot(question.reference())
  spec cross = drawing.cross(question.casualty)
  claim every name, box in result {
    not overlap(box, dot)
      and not overlap(box, cross)
      and every other_name, other in result { other_name == name or not overlap(box, other) }
  }

  claim result.has(:casualty) == drawing.camera.holds(
    if verdict is :missed(_) { question.casualty } else { question.reference().corner() }
  )
  claim result.has(:team) == (verdict is :missed(miss) and drawing.camera.holds(miss.team))

  right = question.reference()
  var wanted = Boxes()
  var marks: List<Box> = [drawing.dot(right), drawing.cross(question.casualty)]
  if verdict is :missed(miss) {
    // A pin stands up from its point, so it counts as above even when it's a little below.
    is_team_above = F64(miss.team.north - question.casualty.north) > -0.06 * drawing.camera.span
    marks.push(drawing.pin(miss.team))
    add_label(edit wanted, drawing, :casualty, question.casualty, not is_team_above)
    add_label(edit wanted, drawing, :team, miss.team, is_team_above)
  } else {
    add_label(edit wanted, drawing, :casualty, right.corner(), false)
  }

  spec at_points = wanted
  for leg in long_legs(drawing.camera, verdict) {
    invariant wanted.has(:casualty) == at_points.has(:casualty)
      and wanted.has(:team) == at_points.has(:team)

    name = Name.slip(leg.slip)
    wanted[name] = around(drawing.pixel_of(middle(leg)), drawing.extent(name))
  }

  arrange(wanted, drawing.side, marks)
}

// A leg is labelled only while it's long enough on the screen, and its middle is in sight.
pub fn long_legs(camera: Camera, verdict: Verdict) -> List<Leg> {
  :missed(miss) = verdict else return []
  miss.legs.filter(leg => F64(leg.metres()) > camera.span * 0.36 and camera.holds(middle(leg)))
}

fn middle(leg: Leg) -> Point {
  Point { east: (leg.from.east + leg.to.east) / 2, north: (leg.from.north + leg.to.north) / 2 }
}

// The lesson's labels go beside the way north, at its foot and at its head.
pub fn lay_out_route(drawing: Drawing, reference: Reference, pin: Point) -> Boxes {
  (x, y) = drawing.corner_pixel(reference)
  (side, east, north) = (drawing.side, drawing.extent(:east), drawing.extent(:north))

  // The way east runs along the foot of the map, and its label sits on top of it. The other hangs a
  // little below the corner, so that it's clear of the square.
  (above_foot, below_corner) = (side / 40, side / 50)

  // They go east of the way north, unless that's in the last three tenths of the map, or is past
  // the middle and leaves the longer one no room.
  (is_near_edge, is_past_middle) = (10 * x > 7 * side, 2 * x > side)
  is_west = is_near_edge or (is_past_middle and x + route_gap + north.width > side)

  var wanted = Boxes()
  wanted[:east] = beside(x, is_west, side - above_foot - east.height, east)
  wanted[:north] =
    beside(x, is_west, min(y + below_corner, wanted[:east].top - north.height), north)
  arrange(wanted, side, [drawing.dot(reference), drawing.pin(pin)])
}

fn beside(x: Int, is_west: Bool, top: Int, extent: Extent) -> Box {
  Box { left: if is_west { x - route_gap - extent.width } else { x + route_gap }, top, extent }
}

// A label goes on the side of its point that it's asked to, unless only the other is on the map.
// Near the side of the map, it hangs inward.
fn add_label(edit wanted: Boxes, drawing: Drawing, name: Name, point: Point, is_above: Bool) {
  if not drawing.camera.holds(point) { return }
  ((x, y), extent) = (drawing.pixel_of(point), drawing.extent(name))
  left = x - extent.width * x / max(drawing.side, 1)
  rise = if name == :team { pin_gap } else { point_gap }
  above = Box { left, top: y - rise - extent.height, extent }
  below = Box { left, top: y + point_gap, extent }
  (asked, other) = if is_above { (above, below) } else { (below, above) }
  wanted[name] = if other.is_on_map(drawing.side) and not asked.is_on_map(drawing.side) {
    other
  } else {
    asked
  }
}
