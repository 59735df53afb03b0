import ./grid { Point, reference }
import ./question { Task, on_grid }

expect grid_slips == [:swapped_halves, :wrong_corner, :rounded_up, :dropped_zeros]

// The slip behind a six-figure answer to a casualty at this place.
fn blamed(task: Task, east: grid.Metres, north: grid.Metres, answer: Str) -> Slip? {
  question = on_grid(task, :six, east, north)
  slip_between(question, question.reference(), reference(answer))
}

expect blamed(each(Task.plot, Task.read), 23_720, 45_620, "456 237") == Slip.swapped_halves
expect blamed(each(Task.plot, Task.read), 23_720, 23_780, "237 237") is none

test "figures that are one too high are rounding only where the next line is nearer" {
  expect blamed(:read, 23_750, 45_649, "238 456") == Slip.rounded_up
  expect blamed(:read, 23_750, 45_649, "237 457") == Slip.wrong_corner
  expect blamed(:read, 23_750, 45_649, "238 457") == Slip.wrong_corner
  expect blamed(:read, 23_749, 45_650, "237 457") == Slip.rounded_up
  expect blamed(:read, 23_749, 45_650, "238 456") == Slip.wrong_corner
  expect blamed(:read, 23_780, 45_680, "238 457") == Slip.rounded_up
  expect blamed(:read, 23_780, 45_680, "238 456") == Slip.rounded_up
}

expect blamed(:plot, 23_720, 45_620, each("236 456", "237 455", "236 455")) == Slip.wrong_corner
expect blamed(:plot, 23_720, 45_620, each("238 456", "237 457", "238 457")) == Slip.rounded_up

// Miscounting isn't one of the slips.
expect blamed(:plot, 23_780, 45_680, each("238 455", "239 456", "237 454", "247 456")) is none
expect blamed(:read, 23_780, 45_680, each("236 456", "238 455", "239 456", "237 458")) is none

test "a zero may be dropped from anywhere in either half" {
  expect blamed(:read, 3420, 6720, each("34 67", "034 67", "34 067")) == Slip.dropped_zeros
  expect blamed(:read, 420, 20, each("04 00", "4 0", "004 0")) == Slip.dropped_zeros
  expect blamed(:read, 20_320, 45_020, each("23 450", "203 45")) == Slip.dropped_zeros
  expect blamed(:read, 3420, 6720, each("03 06", "34 68")) is none
}

test "leading zeros that are moved to the end of a half have been dropped" {
  expect blamed(:read, 3420, 6720, each("340 670", "340 67", "34 670", "034 670"))
    == Slip.dropped_zeros
  expect blamed(:read, 3420, 6720, each("304 067", "430 067", "3400 067", "340 068")) is none

  casualty = Point { east: 253, north: 46_283 }
  question = Question { task: :read, precision: :eight, casualty, map: :training }
  made = reference(each("0250 4628", "2500 4628"))
  expect slip_between(question, reference("0025 4628"), made) == Slip.dropped_zeros
}

test "of all halves at full length, just those with leading zeros moved show dropped zeros" {
  question = on_grid(:read, :six, 0, 0)
  for number in 0..120 {
    meant = number.zero_pad(3)
    var moved = List<Text>(), figures = copy meant
    while number > 0 and figures.starts_with("0") {
      figures = figures[1..] + "0"
      moved.push(figures)
    }

    found = List.filled_by(1000, other => other.zero_pad(3)).filter(made => {
      slip_between(question, reference("{meant} 555"), reference("{made} 555"))
        == Slip.dropped_zeros
    })

    expect found == moved
  }
}

test "a pin has dropped a zero if it's where the shorter figures lead" {
  expect blamed(:plot, 420, 2720, each("040 027", "045 027", "049 027")) == Slip.dropped_zeros
  expect blamed(:plot, 420, 2720, each("050 027", "039 027", "045 028")) is none
  expect blamed(:plot, 20_320, 40_420, "235 445") == Slip.dropped_zeros
}

test "a pin that's merely in the right kilometre hasn't dropped a zero" {
  expect blamed(:plot, 23_020, 45_020, "235 455") is none
}
