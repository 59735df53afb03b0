import ./marking { mark }
import ./question { on_grid }

const home = Sheet { west: 0, south: 0 }

fn tests(
  trap: Slip,
  task: Task,
  precision: Precision,
  east: grid.Metres,
  north: grid.Metres,
) -> Bool {
  Call(on_grid(task, precision, east, north), home, trap) is not none
}

test "a place can't test for swapping at a precision where its halves are the same" {
  task = each(Task.plot, Task.read)
  expect not tests(:swapped_halves, task, :four, 2320, 2380)
  expect not tests(:swapped_halves, task, :six, 2320, 2380)
  expect tests(:swapped_halves, task, :eight, 2320, 2380)
}

test "rounding and the wrong corner are tested in places that tell them apart" {
  expect tests(:rounded_up, :read, :six, 2370, 1420)
    and not tests(:wrong_corner, :read, :six, 2370, 1420)
  expect tests(:wrong_corner, :read, :six, 2320, 1420)
    and not tests(:rounded_up, :read, :six, 2320, 1420)
}

test "a slip is tested by plotting only if it leads to a place on the sheet" {
  expect tests(:wrong_corner, :plot, :four, 1200, 1200)
    and not tests(:wrong_corner, :plot, :four, 200, 1200)
  expect tests(:rounded_up, :plot, :four, 3200, 1200)
    and not tests(:rounded_up, :plot, :four, 4200, 1200)
  expect tests(:dropped_zeros, :plot, :six, 320, 420)
    and not tests(:dropped_zeros, :plot, :six, 320, 520)
  expect not tests(:dropped_zeros, :plot, :six, 20, 20)
}

fn plotting(east: grid.Metres, north: grid.Metres) -> Question { on_grid(:plot, :six, east, north) }

test "003 038 and 000 438 never test dropped zeros by plotting, on any sheet" {
  for south in 0..=94 {
    sheet = Sheet { west: 0, south }
    expect Call(plotting(330, 3830), sheet, :dropped_zeros) is none
    expect Call(plotting(30, 43_830), sheet, :dropped_zeros) is none
  }
}

test "003 438 may, and a pin in 030 438 is then dropped zeros" {
  question = plotting(330, 43_830)
  expect Call(question, Sheet { west: 0, south: 41 }, :dropped_zeros) is not none
  expect mark(question, :pin(Point { east: 3050, north: 43_850 }), had_romer: false)
      is :missed(miss)
    and miss.legs.map(leg => leg.slip) == [Slip.dropped_zeros]
}

expect not tests(:swapped_halves, :read, :six, 5000, 1420)

test "on paper, swapping is tested only where the kilometres differ" {
  (task, sheet) = (each(Task.plot, Task.read), Sheet { west: 32, south: 32 })
  question = on_grid(task, :six, 34_330, 34_730)
  expect Call(question, sheet, :swapped_halves) is not none
  expect Call(Question { ..question, map: :paper }, sheet, :swapped_halves) is none

  casualty = Point { east: 34_930, north: 35_030 }
  expect Call(Question { ..question, casualty, map: :paper }, sheet, :swapped_halves) is not none
}
