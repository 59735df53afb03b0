import ./grid { Half, Reference }
import ./marking { Answer, mark }
import ./slips { grid_slips }

// What someone who always makes this slip would answer, worked out without the drill's own rules.
pub fn answer_with(slip: Slip, question: Question) -> Answer {
  side = question.precision.side()
  (east, north) = (question.casualty.east, question.casualty.north)
  way = if question.task == :read { side } else { -side }
  place = match (slip, question.task) {
    (:swapped_halves, _) => Point { east: north, north: east }
    (:wrong_corner, _) => Point { east: east + way, north: north + way }
    (:rounded_up, :read) => Point { east: east + side / 2, north: north + side / 2 }
    (:rounded_up, :plot) => Point { east: east + side, north: north + side }
    (:dropped_zeros, :read) => return :figures(as_plain_numbers(question.reference()))
    (:dropped_zeros, :plot) => Point { east: without_zero(east), north: without_zero(north) }
    (:misjudged_tenths, _) => Point { east: east / 1000 * 1000 + (east + 500) % 1000, north }
  }

  if question.task == :plot {
    :pin(place)
  } else {
    :figures(Reference.to(place, question.precision))
  }
}

fn without_zero(metres: Int) -> Int {
  if metres < 10_000 { metres * 10 } else { metres }
}

fn as_plain_numbers(right: Reference) -> Reference {
  grid.reference("{right.east.number} {right.north.number}")
}

test "whoever has the slip that a call tests is caught, and told which it was" (seed: u32) {
  var dice = random.new(seed)
  for trap in grid_slips {
    for task in Task.all {
      for precision in Precision.all {
        call = deal(trap, task, precision, edit dice, :training)
        answer = answer_with(trap, call.question)
        if answer is :pin(pin) { expect call.sheet.holds(pin) }
        :missed(miss) =
          mark(call.question, answer, had_romer: false) else panic("the slip went unnoticed")
        expect miss.legs.map(leg => leg.slip) == [trap]
      }
    }
  }
}

test "whoever moves a leading zero to the end is caught by each reading that tests for it" (
  seed: u32,
  precision: Precision,
) {
  var dice = random.new(seed)
  question = deal(:dropped_zeros, :read, precision, edit dice, :training).question
  halves = question.reference()
    .text()
    .split_text(" ")
    .map(half => if half.starts_with("0") { "{half[1..]}0" } else { "{half}" })
  expect mark(question, :figures(grid.reference(halves.join(" "))), had_romer: false)
      is :missed(miss)
    and miss.legs.map(leg => leg.slip) == [Slip.dropped_zeros]
}

test "a casualty is well inside its square, and clear of the sheet's edge" (
  seed: u32,
  trap: Slip,
  task: Task,
  precision: Precision,
) {
  var dice = random.new(seed)
  call = if trap == :misjudged_tenths {
    deal(trap, task, :six, edit dice, :paper)
  } else {
    deal(trap, task, precision, edit dice, :training)
  }

  (casualty, side) = (call.question.casualty, call.question.precision.side())
  (metres, first_line) = each((casualty.east, call.sheet.west), (casualty.north, call.sheet.south))
  expect metres % side * 10 / side is 3 | 7
  expect 200 <= metres - first_line * 1000 <= 4800
}

test "plottings that test dropped zeros are at varied places, with the zero in either half" {
  precision = each(Precision.six, Precision.eight)
  var dice = random.new(1), places = List<Point>()
  for _ in 0..200 {
    call = deal(:dropped_zeros, :plot, precision, edit dice, :training)
    expect call.question.task == :plot
    places.push(call.question.casualty)
  }

  expect places.count(place => place.east < 10_000 and place.north >= 10_000) > 60
  expect places.count(place => place.north < 10_000 and place.east >= 10_000) > 60
  expect places.any(place => place.east < 10_000 and place.north < 10_000)
  expect Set.of(places.map(place => Reference.to(place, :four).text())).size > 90
}
