import ./rules/grid { Metres, Point, Precision, Reference, reference }
import ./rules/marking { Answer, mark, missed }
import ./rules/question { MapKind, on_grid, on_paper }
import ./rules/recall { gravity_of }

// Each slip that's blamed for this answer at six figures, and what's said of it.
fn blamed(task: Task, casualty: Point, answer: Str) -> List<(Slip, Text)> {
  (question, made) = (on_grid(task, :six, casualty.east, casualty.north), reference(answer))
  miss = missed(question, if task == :plot { :pin(made.middle()) } else { :figures(made) })
  miss.legs.map(leg => (leg.slip, what_happened(question.task, miss, leg)))
}

// Just the words, for a casualty at 004 027 who is well to the east of that square.
fn said(task: Task, answer: Str) -> Text {
  blamed(task, Point { east: 480, north: 2720 }, answer).map(((_, words)) => words).join(" ")
}

expect said(:plot, "003 027") == "You took the point for the square's south-east corner."
expect said(:plot, "004 026") == "You took the point for the square's north-west corner."
expect said(:plot, "003 026") == "You took the point for the square's north-east corner."
expect said(:read, "004 028") == "You named the square by its north-west corner."
expect said(:read, "005 027") == "You rounded the easting up to the nearer line."
expect said(:plot, "004 028") == "You ran on to the next line for the northing."
expect said(:read, "4 27") == "You left a zero out of both halves."

expect said(:read, "400 027")
  == "You left a zero out of the easting. One at the end doesn't make up for one at the front."

expect said(:plot, "040 027")
  == "That's where the figures lead with a zero missing from the easting."

expect said(:read, "027 005")
  == "You rounded the easting up to the nearer line. You gave the distance north first."

expect miscount(reference("004 027"), reference("004 024"))
  == "The easting is right, and the northing is 3 too low."

expect miscount(reference("004 027"), reference("014 027"))
  == "The easting is 10 too high, and the northing is right."

fn way(question: Question, answer: Answer) -> Text {
  way_astray(question, missed(question, answer))
}

test "a pin in the south-west of 72 23, for 71 23, is too far east" {
  casualty = Point { east: 71_700, north: 23_700 }
  question = Question { task: :plot, precision: :four, casualty, map: :training }
  expect way(question, :pin(Point { east: 72_050, north: 23_100 })) == "east"
}

test "a half that's right is never named, and two that are wrong give the bearing" (
  question: Question,
  across: i8,
  up: i8,
) {
  // The team is within two squares or so, where its place in its square counts for most.
  (from, side) = (question.casualty, question.precision.side())
  pin = Point {
    east: Metres.of(from.east + across * side / 50) else return,
    north: Metres.of(from.north + up * side / 50) else return,
  }

  made = Reference.to(pin, question.precision)
  (answer, team) = each((Answer.pin(pin), pin), (Answer.figures(made), made.middle()))
  wanted: Text = match (pin.east / side - from.east / side, pin.north / side - from.north / side) {
    (0, 0) => return
    (east, 0) => if east > 0 { "east" } else { "west" }
    (0, north) => if north > 0 { "north" } else { "south" }
    else => wording.direction(from, team)
  }

  expect way(question, answer) == wanted
}

test "a half that has lost a zero is wrong in the way that it sent the team" {
  casualty = Point { east: 23_020, north: 45_090 }
  question = Question { task: :read, precision: :six, casualty, map: :training }
  expect way(question, :figures(reference("23 450"))) == "east"
  expect way(question, :figures(reference("230 45"))) == "north"
}

test "430 597, for 043 597, is dropped zeros that send the team 38.7 km too far east" {
  question = on_grid(:read, :six, 4330, 59_730)
  miss = missed(question, :figures(reference("430 597")))
  expect cause(miss) == "Dropped zeros" and way_astray(question, miss) == "east"
  expect wording.distance(miss.metres) == "38.7\u{a0}km" and gravity_of(miss.metres).owed == 4
}

test "03 05, for a casualty at 03300 02700, is a miscount of 2.8 km" {
  question = on_grid(:read, :four, 3300, 2700)
  miss = missed(question, :figures(reference("03 05")))
  expect cause(miss) == "Miscounted" and wording.distance(miss.metres) == "2.8\u{a0}km"
}

test "042 597, for 043 597 on paper, is a tenth too far west, with one retest to pass" {
  question = on_paper(:read, 4330, 59_730)
  miss = missed(question, :figures(reference("042 597")))
  expect cause(miss) == "Misjudged tenths" and way_astray(question, miss) == "west"
  expect wording.distance(miss.metres) == "82\u{a0}m" and gravity_of(miss.metres).owed == 1
  expect what_happened(question.task, miss, miss.legs[0])
    == "The easting's tenth was given as 2 and is 3."
}

test "each wrong tenth is given, as it was before any swap" {
  question = on_paper(:plot, 26_270, 81_730)
  miss = missed(question, :pin(reference(each("265 810", "810 265")).middle()))
  expect what_happened(question.task, miss, miss.legs[0])
    == "The easting's tenth was plotted as 5 and is 2. The northing's tenth was plotted as 0 and is 7."
}

test "after a swap, a zero is said to be left out of the half that had it" {
  (right, answer, halves) = each(
    ("039 381", "381 39", "the easting"),
    ("039 381", "381 390", "the easting"),
    ("634 036", "36 634", "the northing"),
    ("039 081", "81 39", "both halves"),
  )

  [(first, _), (second, words)] =
    blamed(:read, reference(right).middle(), answer) else panic("it should be two slips")
  expect (first, second) == (:swapped_halves, :dropped_zeros)
  expect words.cut('.').0 == "You left a zero out of {halves}"
}

expect blamed(:read, reference("039 381").middle(), "39 381")
  == [(:dropped_zeros, "You left a zero out of the easting.")]

expect blamed(:plot, reference("004 038").middle(), "038 040") == [
  (:swapped_halves, "You took the first half up the map, and the second along it."),
  (:dropped_zeros, "That's where the figures lead with a zero missing from the easting."),
]

// The half itself, and what a slip could make of it.
fn slips_of(half: Text) -> List<Text> {
  number = half.to_int() else panic("not figures")
  spellings: List<Text> = [
    half,
    (number + 1).zero_pad(half.size),
    (number - 1).zero_pad(half.size),
    half.trim_prefix("0"),
    half.trim_suffix("0"),
    half.trim_prefix("0").pad_end(half.size, '0'),
  ]

  Set.of(spellings).keys()
}

// Whether the words find fault with the easting, and whether with the northing. The south-west
// corner is the right one, so any other is at fault on the sides where it differs.
fn halves_named(words: Str) -> (Bool, Bool) {
  is_both = words.contains("both halves")
  (
    is_both or words.contains("easting") or words.contains("-east corner"),
    is_both
      or words.contains("northing")
      or words.contains("'s north-")
      or words.contains("its north-"),
  )
}

test "a slip names just the halves of the right reference that it spoilt, swapped or not" {
  (task, map) = (each(Task.all), each(MapKind.all))
  (precision, halves) = each(
    (Precision.four, "04 09 30 57"),
    (Precision.six, "004 039 081 380 634"),
    (Precision.eight, "0036 0361 0743 4120 5569"),
  )

  is_past_halfway = each(true, false)
  var zeros_after_swaps = 0
  for east in halves.words() {
    for north in halves.words() {
      right = reference("{east} {north}")
      casualty = if is_past_halfway { right.middle() } else { right.corner() }
      question = Question { task, precision, casualty, map }
      for made in answers_near(question) {
        :missed(miss) = mark(question, made, had_romer: false) else continue
        [leg] = miss.legs.filter(it => it.slip != :swapped_halves) else continue
        is_swapped = miss.legs.size == 2
        sent = if is_swapped { miss.made.swapped() } else { miss.made }
        case = (right.text(), miss.made.text())
        expect (case, halves_named(what_happened(question.task, miss, leg)))
          == (case, (sent.east != right.east, sent.north != right.north))
        if is_swapped and leg.slip == :dropped_zeros { zeros_after_swaps += 1 }
      }
    }
  }

  // At four figures, no pin can show a dropped zero.
  expect zeros_after_swaps > 0 or (task == :plot and precision == :four)
}

// Every answer with a slip in either half or both, in either order.
fn answers_near(question: Question) -> List<Answer> {
  right = question.reference()
  slips_of(right.east.text())
    .flat_map(east => slips_of(right.north.text()).map(north => reference("{east} {north}")))
    .flat_map(made => [made, made.swapped()])
    .map(made => if question.task == :plot { Answer.pin(made.middle()) } else { :figures(made) })
}
