// Points on the ground, and the references that name the squares they lie in.

// The numbers of the grid lines start again every 100 km, so that's all the ground there is.
pub const ground_size = 100_000

pub type Metres = Int where 0 <= it < ground_size

// A place, measured from the south-west corner of the ground.
pub data Point { east: Metres, north: Metres }

// The straight distance between two places, to the nearest metre.
pub fn Point.distance_to(self, other: Point) -> Size {
  claim is_nearest_root(result, (other.east - @east).power(2) + (other.north - @north).power(2))

  (across, up) = (other.east - @east, other.north - @north)
  square = across * across + up * up
  root = square.isqrt()
  if square > root * (root + 1) { root + 1 } else { root }
}

// Whether the square root is within a half of `root`. Both sides are doubled to keep them whole.
pub spec fn is_nearest_root(root: Int, square: Int) -> Bool {
  max(2 * root - 1, 0).power(2) <= 4 * square < (2 * root + 1).power(2)
}

pub type Digits = Int where 1 <= it <= 4

// `digits` is the length of each half of a reference.
pub table Precision | digits: Digits {
  four              | 2
  six               | 3
  eight             | 4
}

// The side of the square that a reference names, in metres.
pub fn Precision.side(self) -> Int { step_of(@digits) }

// How many metres the last of so many digits counts.
table step_of(digits: Digits) -> Int {
  1    => 10_000
  2    => 1000
  3    => 100
  else => 10
}

// One half of a reference. It knows its length, so 034 and 34 are different halves.
pub data Half { number: Size, digits: Digits } where number * step_of(digits) < ground_size

pub fn Half.at(metres: Metres, digits: Digits) -> Half {
  Half { number: metres / step_of(digits), digits }
}

// Returns none unless the text is one to four digits.
pub fn Half.parse(text: [u8]) -> Half? {
  // A half is read from just the figures that it's written with.
  claim every half: Half { (result == some(half)) == (text == half.figures()) }
  claim (result is not none) == (1 <= text.size <= 4 and every byte in text { '0' <= byte <= '9' })

  digits = try Digits.of(text.size)
  number = try text.parse_digits(10)
  if number >= ground_size / step_of(digits) { return none }
  Half { number, digits }
}

pub fn Half.step(self) -> Int { step_of(@digits) }

// Where the line that this half names is.
pub fn Half.start(self) -> Metres { @number * @step() }

pub fn Half.covers(self, metres: Int) -> Bool { @start() <= metres < @start() + @step() }

fn Half.moved(self, lines: i8) -> Half? {
  Half.at(try Metres.of(@start() + lines * @step()), @digits)
}

pub fn Half.text(self) -> Text {
  // Leading zeros are kept.
  claim result.size == @digits
  claim result.parse_digits(10) == some(@number)
  claim result.bytes == @figures()

  @number.zero_pad(@digits)
}

pub spec fn Half.figures(self) -> [u8] {
  claim result.size == @digits and value_of_digits(result, 10) == @number
  claim every byte in result { '0' <= byte <= '9' }

  zero_padded(@number, @digits)
}

// A half's number, with the worth of each of its figures written out.
pub proof fn spell_out(half: Half) {
  spec figures = half.figures()
  claim if half.digits == 1 { half.number == worth(figures, 0, 1) }
  claim if half.digits == 2 { half.number == worth(figures, 0, 10) + worth(figures, 1, 1) }
  claim if half.digits == 3 {
    half.number == worth(figures, 0, 100) + worth(figures, 1, 10) + worth(figures, 2, 1)
  }

  claim if half.digits == 4 {
    half.number
      == worth(figures, 0, 1000)
        + worth(figures, 1, 100)
        + worth(figures, 2, 10)
        + worth(figures, 3, 1)
  }
}

pub spec fn worth(figures: [u8], at: Int, place: Int) -> Int { (Int(figures[at]) - '0') * place }

// The halves of a true reference are equally long. Those of one that has lost a zero may not be.
pub data Reference { east: Half, north: Half }

pub fn Reference.to(point: Point, precision: Precision) -> Reference {
  // The point that a reference names is never north or east of the place, or a whole square short.
  claim 0 <= point.east - result.east.number * precision.side() < precision.side()
  claim 0 <= point.north - result.north.number * precision.side() < precision.side()
  claim result.east.digits == precision.digits and result.north.digits == precision.digits

  Reference {
    east: Half.at(point.east, precision.digits),
    north: Half.at(point.north, precision.digits),
  }
}

// The point that the figures name, which is the south-west corner of their square.
pub fn Reference.corner(self) -> Point { Point { east: @east.start(), north: @north.start() } }

pub fn Reference.middle(self) -> Point {
  claim 2 * result.east == (2 * @east.number + 1) * @east.step()
  claim 2 * result.north == (2 * @north.number + 1) * @north.step()

  Point { east: @east.start() + @east.step() / 2, north: @north.start() + @north.step() / 2 }
}

// A square owns its south and west edges, and its neighbours own the other two.
pub fn Reference.holds(self, point: Point) -> Bool {
  @east.covers(point.east) and @north.covers(point.north)
}

// The square so many squares away, or none if that's off the ground.
pub fn Reference.moved(self, across: i8, up: i8) -> Reference? {
  Reference { east: try @east.moved(across), north: try @north.moved(up) }
}

pub fn Reference.swapped(self) -> Reference { Reference { east: @north, north: @east } }

pub fn Reference.text(self) -> Text {
  // The distance east comes before the distance north.
  claim result == @east.text() + " " + @north.text()

  "{@east.text()} {@north.text()}"
}

// Other claims measure in these sides, so they're pinned to what each precision means on a map.
pub proof fn squares_have_their_usual_sides() {
  claim Precision.four.side() == 1000
    and Precision.six.side() == 100
    and Precision.eight.side() == 10
  claim every half: Half { half.step() == 10.power(5 - half.digits) }
}

// The squares cover the ground without overlapping, so a place has just one right reference.
pub proof fn squares_tile_the_ground(place: Point, other: Point, precision: Precision) {
  spec square = Reference.to(place, precision)
  claim square.holds(other) == (Reference.to(other, precision) == square)
}
