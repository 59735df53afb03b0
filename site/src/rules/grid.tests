// Reads a reference that's written with a space, for the tests of every module.
pub fn reference(text: Str) -> Reference {
  (east, some(north)) = text.cut(' ') else panic("a reference has two halves")
  Reference {
    east: Half.parse(east) else panic("the easting isn't digits"),
    north: Half.parse(north) else panic("the northing isn't digits"),
  }
}

test "a reference gives east before north, and never rounds up" {
  place = Point { east: 23_789, north: 45_678 }
  expect Reference.to(place, :four).text() == "23 45"
  expect Reference.to(place, :six).text() == "237 456"
  expect Reference.to(place, :eight).text() == "2378 4567"
}

test "leading zeros are kept" {
  place = Point { east: 42, north: 7050 }
  expect Reference.to(place, :four).text() == "00 07"
  expect Reference.to(place, :six).text() == "000 070"
  expect Reference.to(place, :eight).text() == "0004 0705"
  expect Half.parse("034") != Half.parse("34")
}

test "a square lies north and east of its point" {
  square = reference("237 456")
  expect square.corner() == Point { east: 23_700, north: 45_600 }
  expect square.middle() == Point { east: 23_750, north: 45_650 }
  expect square.holds(Point { east: 23_700, north: 45_600 })
  expect square.holds(Point { east: 23_799, north: 45_699 })
  expect not square.holds(Point { east: 23_699, north: 45_650 })
  expect not square.holds(Point { east: 23_750, north: 45_599 })
  expect not square.holds(Point { east: 23_800, north: 45_650 })
  expect not square.holds(Point { east: 23_750, north: 45_700 })
}

test "a half reads back as it was written" (half: Half) { expect Half.parse(half.text()) == half }

expect Half.parse(each("", "12345", "-1", "+1", "1 2", "1e1")) is none

test "a half can't be moved off the ground" {
  edge = reference("00 99")
  expect edge.east.moved(-1) is none and edge.north.moved(1) is none
  expect edge.east.moved(1) == Half.parse("01") and edge.north.moved(-1) == Half.parse("98")
}

test "a distance is the one that floats would give" (from: Point, to: Point) {
  exact = F64(to.east - from.east).hypot(F64(to.north - from.north))
  expect F64(from.distance_to(to)) == exact.round()
}

expect Point { east: 400, north: 100 }.distance_to(Point { east: 100, north: 500 }) == 500
expect Point { east: 0, north: 0 }.distance_to(Point { east: 99_999, north: 99_999 }) == 141_420
