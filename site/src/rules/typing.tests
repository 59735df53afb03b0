import ./grid { Point, Precision }
import ./question { on_grid }

fn heard(east: grid.Metres, north: grid.Metres, typed: Str) -> Text {
  question = on_grid(:read, :six, east, north)
  read_figures(question, typed).text()
}

test "the right number of figures is split in the middle, however it's spaced" {
  typed = each("034067", "034 067", " 034,  067 ", "03 4 06 7", "0340 67", "034/067")
  expect heard(3420, 6720, typed) == "034 067"
}

expect heard(3420, 6720, "999 000") == "999 000"

test "figures that have lost zeros are taken as they are, and not mended" {
  expect heard(3420, 6720, each("34 67", "3467")) == "34 67"
  expect heard(3420, 6720, each("34 067", "34067")) == "34 067"
  expect heard(3420, 6720, each("034 67", "03467")) == "034 67"
  expect heard(320, 46_720, "3467") == "3 467"
}

test "a half whose zero was moved to its end is taken as it was typed" {
  expect heard(3420, 6720, each("340 670", "340670")) == "340 670"
  expect heard(3420, 6720, "340 67") == "340 67"
}

test "with no gap, zeros are only taken to have moved if that blames fewer slips" {
  expect heard(20, 1020, "00110") == "001 10"
  expect heard(20, 120, "00100") == "00 100"
}

test "where two splits would do, the gap that was typed decides" {
  expect heard(10_020, 1020, each("10 10", "1010")) == "10 10"
  expect heard(10_020, 1020, "1 010") == "1 010"
}

test "a swap isn't hidden by moving the gap that was typed" {
  expect heard(320, 3320, "33 3") == "33 3"
  expect heard(320, 3320, each("3 33", "333")) == "3 33"
}

test "halves that no two slips account for aren't made into ones that they do" {
  expect heard(44_320, 4320, "44 444") fails Unclear.wrong_count(5)
}

test "short figures are split at one of their gaps, if they have any between them" {
  expect heard(3420, 6720, each("3 4 6 7", " 3467 ")) == "34 67"
  expect heard(3420, 6720, each("3 467", "346 7")) fails Unclear.wrong_count(4)
}

expect heard(3420, 6720, each("", "  ", ",")) fails Unclear.blank
expect heard(3420, 6720, each("NY 034 067", "O34 067", "+34 067", "٠٣٤")) fails Unclear.not_figures
expect heard(3420, 6720, "03 06") fails Unclear.wrong_count(4)
expect heard(3420, 6720, "034 06") fails Unclear.wrong_count(5)
expect heard(3420, 6720, "0342 0672") fails Unclear.wrong_count(8)

// A half that has lost every figure can't be told from one that was forgotten.
expect heard(20, 6720, "067") == "0 67"
expect heard(20, 6720, "67") fails Unclear.wrong_count(2)
expect heard(3420, 6720, "7") fails Unclear.wrong_count(1)

test "the right reference always reads back" (precision: Precision, casualty: Point) {
  question = Question { task: :read, precision, casualty, map: :training }
  right = question.reference()
  expect read_figures(question, each(right.text(), right.text().replace(" ", ""))) == right
}

test "what's taken has just the digits that were typed" (
  question: Question,
  anything: Text,
  figures: Reference,
) {
  // Random text is hardly ever taken.
  typed = each(anything, figures.text())
  made = read_figures(question, typed) catch Unclear(_) { return }
  expect made.text().replace(" ", "").bytes == typed.bytes.filter(byte => byte.is_digit())
}
