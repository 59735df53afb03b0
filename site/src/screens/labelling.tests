import random
import ../rules/dealing { deal }
import ../rules/grid { Precision, reference }
import ../rules/marking { mark }
import ../rules/question { on_grid }
import ../rules/slips { Slip }

// The labels are as large as they are on a phone, with the usual font.
fn drawing_of(camera: Camera, side: Int, precision: Precision) -> Drawing {
  var extents = Map.of(Slip.all, slip => (Name.slip(slip), Extent { width: 97, height: 36 }))
  figures = 14 * precision.digits
  extents[:casualty] = Extent { width: 67 + figures, height: 22 }
  extents[:team] = Extent { width: 50 + figures, height: 22 }
  Drawing { camera, side, extents }
}

test "the labels of a miss by one square are clear of its corner, on a screen 390 wide" {
  (precision, east, north, sent) =
    each((Precision.six, 60_970, 27_030, "609 271"), (Precision.four, 16_700, 43_300, "17 43"))
  question = on_grid(:read, precision, east, north)
  verdict = mark(question, :figures(reference(sent)), had_romer: false)
  camera = Camera.framing(verdict.places(question), 5.0 * F64(precision.side()))
  drawing = drawing_of(camera, 335, precision)
  boxes = lay_out(drawing, question, verdict)

  // The dot is seven tenths of a square west of the casualty and three below. Its label is just
  // clear of that, underneath or beside it.
  (x, y) = drawing.pixel_of(question.casualty)
  (across, dot) = (x - 335 / 5 * 7 / 10, y + 335 / 5 * 3 / 10)
  expect 6 < max(boxes[:casualty].top - dot, boxes[:casualty].left - across) < 12
  expect boxes[:team].bottom() < dot - 6 and boxes.keys() == [:casualty, :team]
}

// The smallest maps are paper's at 320 by 568, and the training grid's at 568 by 320.
test "the smallest map has room for all four labels of a swap with dropped zeros" {
  (side, precision) = each((180, Precision.six), (197, Precision.eight))
  var dice = random.new(1), crowded = 0
  for _ in 0..1000 {
    question = deal(:dropped_zeros, :read, precision, edit dice, :training).question
    right = question.reference()
    sent = "{right.north.text().trim_prefix("0")} {right.east.text().trim_prefix("0")}"
    verdict = mark(question, :figures(reference(sent)), had_romer: false)
    camera = Camera.framing(verdict.places(question), 5.0 * F64(precision.side()))
      .within(Camera { east: 50_000.0, north: 50_000.0, span: 116_000.0 })
    boxes = lay_out(drawing_of(camera, side, precision), question, verdict)
    expect (sent, boxes.count((_, box) => box.is_on_map(side)))
      == (sent, 2 + long_legs(camera, verdict).size)
    if boxes.size == 4 { crowded += 1 }
  }

  expect crowded > 200
}

test "a label goes when the map is moved away from its point" {
  question = on_grid(:read, :six, 5770, 38_330)
  verdict = mark(question, :figures(reference("57 383")), had_romer: false)
  camera = Camera.centred_on(question.casualty, 20_000.0)
  expect lay_out(drawing_of(camera, 335, :six), question, verdict).keys() == [:casualty]
}
