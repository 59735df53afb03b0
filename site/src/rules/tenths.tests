import random
import ./dealing { answer_with, deal }
import ./diagnosis { also_fits }
import ./grid { Point, reference }
import ./marking { Answer, mark }
import ./question { on_paper }
import ./slips { Slip }
import ./typing { Unclear, read_figures }

// Each slip that's blamed, with the metres that it answers for.
fn story(question: Question, answer: Answer, had_romer: Bool) -> Text {
  :missed(miss) = mark(question, answer, had_romer) else return "found"
  miss.legs.map(leg => "{leg.slip.name} {leg.metres()}").join(", ")
}

fn typed(question: Question, figures: Str, had_romer: Bool) -> Text {
  story(question, :figures(read_figures(question, figures)), had_romer)
}

const reading = on_paper(:read, 4330, 59_730)

test "a miss in the right kilometre square is misjudged tenths, unless the romer shows better" {
  expect typed(reading, "043 597", each(true, false)) == "found"
  expect typed(reading, "042 597", each(true, false)) == "misjudged_tenths 82"
  expect typed(reading, "044 597", false) == "misjudged_tenths 122"
  expect typed(reading, "044 597", true) == "wrong_corner 122"
  expect typed(Question { ..reading, map: :training }, "042 597", false) == ""
}

test "misjudged tenths go with a swap" {
  expect typed(reading, "597 043", false) == "swapped_halves 78347"
  expect typed(reading, "597 042", false) == "misjudged_tenths 82, swapped_halves 78489"
  expect typed(reading, "597 044", false) == "misjudged_tenths 122, swapped_halves 78206"
  expect typed(reading, "597 044", true) == "wrong_corner 122, swapped_halves 78206"
}

test "every other miss is as it is on the training grid" {
  had_romer = each(true, false)
  expect typed(reading, "43 597", had_romer) == "dropped_zeros 39170"
  expect typed(reading, "053 597", had_romer) == ""
  expect typed(reading, "44 597", had_romer) == "wrong_corner 122, dropped_zeros 40050"
  expect typed(reading, "04 59", had_romer) fails Unclear.wrong_count(4)
  expect typed(reading, "42 597", had_romer) fails Unclear.wrong_count(5)
  expect typed(on_paper(:read, 4970, 59_730), "050 597", had_romer) == "rounded_up 82"
}

test "where the kilometres are the same, only an exact swap is a swap" {
  (question, had_romer) = (on_paper(:read, 34_330, 34_730), each(true, false))
  expect typed(question, "347 343", had_romer) == "swapped_halves 566"
  expect typed(question, "346 343", had_romer) == "misjudged_tenths 497"
  expect typed(question, "348 343", had_romer) == "misjudged_tenths 644"
}

test "a pin is judged in the same way" {
  question = on_paper(:plot, 26_270, 81_730)
  (near, far) = (Point { east: 26_340, north: 81_750 }, Point { east: 26_550, north: 81_750 })
  expect story(question, :pin(near), false) == "misjudged_tenths 73"
  expect story(question, :pin(near), true) == "rounded_up 73"
  expect story(question, :pin(far), each(true, false)) == "misjudged_tenths 281"
}

test "whoever has the slip that a paper call tests is caught, and with the romer told which" (
  seed: u32,
  trap: Slip,
  task: Task,
) {
  var dice = random.new(seed)
  question = deal(trap, task, :six, edit dice, :paper).question
  answer = answer_with(trap, question)
  expect mark(question, answer, had_romer: true) is :missed(miss)
    and miss.legs.map(leg => leg.slip) == [trap]
  expect mark(question, answer, had_romer: false) is :missed(by_eye)
    and by_eye.legs is [leg]
    and (leg.slip == trap or also_fits(question, leg.slip, leg.made) == trap)
}
