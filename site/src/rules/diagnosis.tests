import ./grid { Point, Precision, reference }
import ./question { on_grid }

fn story(task: Task, east: grid.Metres, north: grid.Metres, answer: Str) -> Text {
  question = on_grid(task, :six, east, north)
  diagnose_on_grid(question, reference(answer))
    .map(step => "{step.slip.name} {step.made.text()}")
    .join(", ")
}

expect story(:read, 3420, 6720, "034 067") == ""
expect story(:read, 3420, 6720, "067 034") == "swapped_halves 067 034"
expect story(:read, 3420, 6720, "512 888") == ""

test "two slips are told in the order that they were made" {
  expect story(:read, 3480, 6720, "067 035") == "rounded_up 035 067, swapped_halves 067 035"
  expect story(:read, 3420, 6720, "068 035") == "wrong_corner 035 068, swapped_halves 068 035"
  expect story(:read, 3420, 6720, "67 34") == "swapped_halves 067 034, dropped_zeros 67 34"
  expect story(:read, 3980, 6720, "40 67") == "rounded_up 040 067, dropped_zeros 40 67"
  expect story(:read, 3420, 6720, "35 68") == "wrong_corner 035 068, dropped_zeros 35 68"
  expect story(:plot, 3420, 6720, "066 033") == "wrong_corner 033 066, swapped_halves 066 033"
}

test "zeros that are moved to the end go with other slips as dropped zeros do" {
  expect story(:read, 4330, 59_730, "597 430") == "swapped_halves 597 043, dropped_zeros 597 430"
  expect story(:read, 4330, 59_730, "440 597") == "wrong_corner 044 597, dropped_zeros 440 597"
  expect story(:read, 4370, 59_730, "440 597") == "rounded_up 044 597, dropped_zeros 440 597"
  expect story(:read, 4330, 59_730, "403 597") == ""
}

test "a pin can have swapped halves as well as rounding or a lost zero" {
  expect story(:plot, 3420, 6720, "068 034") == "rounded_up 034 068, swapped_halves 068 034"
  expect story(:plot, 420, 2720, "027 045") == "swapped_halves 027 004, dropped_zeros 027 045"
}

test "a pin isn't blamed on the zeros of the square next door" {
  expect story(:plot, 21_020, 45_620, "295 456") == ""
}

test "two squares of miscounting aren't called two slips" {
  expect story(:read, 3480, 6780, "036 067") == ""
  expect story(:plot, 3480, 6780, "035 066") == ""
}

test "a swap isn't blamed where the halves are the same" (
  task: Task,
  precision: Precision,
  metres: grid.Metres,
) {
  question = on_grid(task, precision, metres, metres)
  for made in one_slip_from(question.reference()) {
    expect diagnose_on_grid(question, made).all(step => step.slip != :swapped_halves)
  }
}
