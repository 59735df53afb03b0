import ../rules/grid { Precision, reference }
import ../rules/marking { mark }

test "the labels of a miss by one square are clear of its corner, on a screen 390 wide" {
  (precision, east, north, sent) =
    each((Precision.six, 60_970, 27_030, "609 271"), (Precision.four, 16_700, 43_300, "17 43"))
  question = Question { task: :read, precision, casualty: Point { east, north } }
  verdict = mark(question, :figures(reference(sent)))
  camera = Camera.framing(verdict.places(question), 5.0 * F64(precision.side()))
  labels = lay_out(Drawing { camera, side: 335, tag_height: 20 }, question, verdict)

  // The dot is three tenths of a square below the casualty, and its label is just below that.
  dot = labels.casualty.row + 335 / 5 * 3 / 10
  expect 6 < labels.casualty.rows.top - dot < 12
  expect labels.team is some(team) and team.rows.bottom < dot - 6 and labels.legs.is_empty()
}
