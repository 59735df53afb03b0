const whole_sheet = Camera.over(Sheet { west: 23, south: 45 })

test "east is to the right and north is up" {
  expect whole_sheet.ground_at(0.0, 1000.0) == (23_000, 45_000)
  expect whole_sheet.ground_at(200.0, 400.0) == (24_000, 48_000)
}

test "a tap on a point finds that point, at any zoom" (point: Point, middle: Point, span: u16) {
  camera = Camera.centred_on(middle, 50.0 + F64(span))
  (x, y) = camera.position_of(point)
  expect camera.ground_at(x, y) == (Int(point.east), Int(point.north))
}

test "zooming leaves the same ground under the pointer" {
  expect whole_sheet.zoomed_at(200.1, 399.9, 320.0).ground_at(200.1, 399.9) == (24_000, 48_000)
}

test "the ground follows a drag" {
  expect whole_sheet.dragged(100.0, -50.0).ground_at(300.0, 350.0) == (24_000, 48_000)
}

test "a view is kept to its limit" {
  stray = Camera { east: 0.0, north: 99_000.0, span: 1000.0 }
  expect stray.within(whole_sheet) == Camera { east: 23_500.0, north: 49_500.0, span: 1000.0 }
  expect Camera { ..stray, span: 9000.0 }.within(whole_sheet) == whole_sheet
}

test "a flight keeps its destination in sight" {
  corner = Point { east: 27_700, north: 45_300 }
  close = Camera.centred_on(corner, 320.0)
  expect whole_sheet.toward(close, F64(each(0..=10)) / 10.0).shows(corner)
}

test "a framing shows every point" (first: Point, others: List<Point>) {
  points = [first] + others
  expect points.all(point => Camera.framing(points, 200.0).shows(point))
}

test "a view can be moved to hold any place's kilometre square" (
  point: Point,
  middle: Point,
  span: u16,
) {
  camera = Camera.centred_on(middle, 50.0 + F64(span)).with_square_of(point)
  (west, south) = (F64(point.east / 1000 * 1000), F64(point.north / 1000 * 1000))
  expect camera.west() < west and west + 1000.0 < camera.west() + camera.span
  expect camera.south() < south and south + 1000.0 < camera.south() + camera.span
  expect camera.with_square_of(point) == camera
}
