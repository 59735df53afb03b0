import ./grid { reference }
import ./question { Task, on_grid }

fn asked(task: Task) -> Question { on_grid(task, :six, 3480, 6720) }

// The miss that this answer makes, with the romer away.
pub fn missed(question: Question, answer: Answer) -> Miss {
  :missed(miss) = mark(question, answer, had_romer: false) else panic("the answer should be a miss")
  miss
}

test "a pin is right in every corner of the square, and wrong a metre outside it" {
  pin = Point { east: each(3399, 3400, 3499, 3500), north: each(6699, 6700, 6799, 6800) }
  is_inside = pin.east is 3400 | 3499 and pin.north is 6700 | 6799
  expect (mark(asked(:plot), :pin(pin), had_romer: false) is :found) == is_inside
}

expect mark(asked(:read), :figures(reference("034 067")), had_romer: false) is :found
expect mark(asked(:read), none, had_romer: false) is :unanswered

test "a pin sends the team to the pin" {
  miss = missed(asked(:plot), :pin(Point { east: 6780, north: 3420 }))
  expect miss.made.text() == "067 034" and miss.metres == 4667
  expect miss.legs.map(leg => (leg.slip, leg.metres())) == [(Slip.swapped_halves, 4667)]
}

test "figures send the team to the middle of the square that they name" {
  miss = missed(asked(:read), :figures(reference("34 67")))
  expect miss.team == Point { east: 34_500, north: 67_500 } and miss.metres == 68_238
}

test "each of two slips answers only for its own part of the way" {
  miss = missed(asked(:read), :figures(reference("067 035")))
  expect miss.metres == 4554
  expect miss.legs.map(leg => (leg.slip, leg.metres()))
    == [(Slip.rounded_up, 76), (Slip.swapped_halves, 4525)]
}

test "the places to show are the casualty's, any between two slips, and the team's" {
  places = mark(asked(:read), :figures(reference("067 035")), had_romer: false).places(asked(:read))
  expect places.map(place => "{place.east} {place.north}")
    == ["3480 6720", "3550 6750", "6750 3550"]
}

test "a miss that no slip explains still has a distance" {
  miss = missed(asked(:plot), :pin(Point { east: 3780, north: 7120 }))
  expect miss.legs.is_empty() and miss.metres == 500
}
