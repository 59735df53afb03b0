// Invents calls. This only proposes places, and `Call.new` decides whether one is a fair test.
import random { Rng }
import ./call { Call, task_to_test }
import ./grid { Point, Precision }
import ./question { MapKind, Question, Task }
import ./sheet { Sheet, sheet_kilometres, sheet_size }
import ./slips { Slip }

const last_first_line: Int = 99 - sheet_kilometres

// Casualties are kept this far from a sheet's edge, so that their markers aren't cut off.
const border = 200

pub fn deal(trap: Slip, wanted: Task, precision: Precision, edit dice: Rng, map: MapKind) -> Call {
  require trap.is_in_play(map.has_tenths(precision))
  claim result.trap == trap
    and result.question.precision == precision
    and result.question.map == map
  claim result.question.task == task_to_test(trap, precision, wanted)

  task = task_to_test(trap, precision, wanted)
  loop {
    sheet = propose_sheet(trap, task, edit dice)
    casualty = Point {
      east: propose_distance(sheet.corner().east, precision, edit dice),
      north: propose_distance(sheet.corner().north, precision, edit dice),
    }

    if Call(Question { task, precision, casualty, map }, sheet, trap) is some(call) { return call }
  }
}

fn propose_sheet(trap: Slip, task: Task, edit dice: Rng) -> Sheet {
  anywhere = dice.between(0, last_first_line)
  (first, second) = match (trap, task) {
    (:swapped_halves, :plot) => (anywhere, min(anywhere + dice.below(2), last_first_line))
    (:dropped_zeros, :plot) => (0, if dice.chance(0.5) { 0 } else { anywhere })
    (:dropped_zeros, :read) =>
      (dice.below(6), if dice.chance(0.5) { dice.below(6) } else { anywhere })
    else => (anywhere, dice.between(0, last_first_line))
  }

  if dice.chance(0.5) {
    Sheet { west: first, south: second }
  } else {
    Sheet { west: second, south: first }
  }
}

// A casualty is never near a line, or near halfway between two, so no answer is a matter of
// opinion.
fn propose_distance(edge: Int, precision: Precision, edit dice: Rng) -> Int {
  side = precision.side()
  rough = edge + dice.between(border, sheet_size - border - 1)
  tenths = if dice.chance(0.5) { 3 } else { 7 }
  rough - rough % side + tenths * side / 10
}
