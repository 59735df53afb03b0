// Finds room on the map for an outcome's labels. They keep out of the rows of pixels that the
// corner's dot is in, so it doesn't matter how wide their words are.
import ../map/camera { Camera, frame }
import ../rules/grid { Point }
import ../rules/marking { Leg, Verdict }
import ../rules/question { Question }

// These are in pixels. `dot_reach` is the dot's radius, and a little to spare.
const dot_reach = 9
const tag_gap = 16
const pin_gap = 42

// The map as it's drawn. Its side, and the height of a tag, are measured in pixels.
pub data Drawing { camera: Camera, side: Int, tag_height: Int }

// A band across the map, in pixels from its top.
pub data Rows { top: Int, bottom: Int }

// `row` is the one that `point` is drawn in.
pub data Label { point: Point, row: Int, rows: Rows }

pub data Labels { casualty: Label, team: Label? = none, legs: List<(Leg, Label)> = [] }

pub fn lay_out(drawing: Drawing, question: Question, verdict: Verdict) -> Labels {
  spec covered = drawing.dot_rows(question)
  claim not result.casualty.rows.meets(covered)
  claim every (_, label) in result.legs { not label.rows.meets(covered) }
  claim (result.team is none) == (verdict is not :missed(_))
  claim if result.team is some(team) {
    not team.rows.meets(covered) and not team.rows.meets(result.casualty.rows)
  }

  dot = drawing.dot_rows(question)
  :missed(miss) = verdict else return Labels {
    casualty: drawing.tag(question.reference().corner(), tag_gap, false, [dot]),
  }

  // A pin stands up from its point, so it counts as above even when it's a little below.
  is_team_above = F64(miss.team.north - question.casualty.north) > -0.06 * drawing.camera.span
  casualty = drawing.tag(question.casualty, tag_gap, not is_team_above, [dot])
  team = drawing.tag(miss.team, pin_gap, is_team_above, [dot, casualty.rows])

  // A leg is labelled only while it's long enough on the screen to have room for that.
  long_legs = miss.legs.filter(leg => F64(leg.metres()) > drawing.camera.span * 0.36)
  Labels { casualty, team, legs: long_legs.map(leg => (leg, drawing.leg_label(leg, dot))) }
}

fn Drawing.dot_rows(self, question: Question) -> Rows {
  row = @row_at(@camera.y_of(F64(question.reference().corner().north)))
  Rows { top: row - dot_reach, bottom: row + dot_reach }
}

fn Drawing.row_at(self, y: F64) -> Int { (y * F64(@side) / frame).round().to_int_clamped() }

// `rise` is the gap that's left if the tag goes above its point.
fn Drawing.tag(self, point: Point, rise: Int, is_above: Bool, taken: [Rows]) -> Label {
  row = @row_at(@camera.position_of(point).1)
  above = Rows { top: row - rise - @tag_height, bottom: row - rise }
  below = Rows { top: row + tag_gap, bottom: row + tag_gap + @tag_height }
  Label { point, row, rows: @find_room(above, below, is_above, taken) }
}

// A leg's label has two lines, and lies across the middle of the leg.
fn Drawing.leg_label(self, leg: Leg, dot: Rows) -> Label {
  point = Point {
    east: (leg.from.east + leg.to.east) / 2,
    north: (leg.from.north + leg.to.north) / 2,
  }

  row = @row_at(@camera.position_of(point).1)
  across = Rows { top: row - @tag_height, bottom: row + @tag_height }
  Label { point, row, rows: @find_room(across, across, row < dot.middle(), [dot]) }
}

// A label goes on the side that it's asked to, unless only the other is on the map.
fn Drawing.find_room(self, above: Rows, below: Rows, is_above: Bool, taken: [Rows]) -> Rows {
  (up, down) = (above.slid_past(taken, is_upward: true), below.slid_past(taken))
  (wanted, other) = if is_above { (up, down) } else { (down, up) }
  if @holds(other) and not @holds(wanted) { other } else { wanted }
}

fn Drawing.holds(self, rows: Rows) -> Bool { 0 <= rows.top and rows.bottom <= @side }

pub fn Rows.middle(self) -> Int { (@top + @bottom) / 2 }

fn Rows.meets(self, other: Rows) -> Bool { @top < other.bottom and other.top < @bottom }

fn Rows.slid_past(self, taken: [Rows], is_upward: Bool = false) -> Rows {
  claim every other in taken { not result.meets(other) }

  var rows = self
  loop {
    blocker = taken.first_where(other => rows.meets(other)) else return rows
    shift = if is_upward { blocker.top - rows.bottom } else { blocker.bottom - rows.top }
    rows = Rows { top: rows.top + shift, bottom: rows.bottom + shift }
  }
}
