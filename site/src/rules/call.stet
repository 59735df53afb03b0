// A call is a question on a sheet of map, with a place that's chosen to tempt one slip.
import ./grid { Half, Precision, Reference }
import ./question { Question, Task }
import ./sheet { Sheet }
import ./slips { Slip, is_one_off, is_past_halfway }

// Only `Call.new` can make one, so nothing else has to keep these claims.
pub type Call {
  pub readonly question: Question,
  pub readonly sheet: Sheet,
  pub readonly trap: Slip,
}
  claim @sheet.holds(@question.casualty)
  // A place where swapping the halves changes nothing is never used to test that slip.
  claim if @trap == :swapped_halves {
    @question.casualty.east / @question.precision.side()
      != @question.casualty.north / @question.precision.side()
  }
  // A retest would be cleared for nothing if its slip couldn't be made there.
  claim if @question.task == :read { tempts_reader(@trap, @question) }
  claim if @question.task == :plot { has_room_for(@trap, @question.reference(), @sheet) }

// Rounding needs a nearer next line, and the wrong corner is only told from it where there's none.
pub spec fn tempts_reader(trap: Slip, question: Question) -> Bool {
  (side, right) = (question.precision.side(), question.reference())
  is_next_line_nearer =
    2 * max(question.casualty.east % side, question.casualty.north % side) >= side
  match trap {
    :swapped_halves => right.east != right.north
    :wrong_corner => not is_next_line_nearer
    :rounded_up => is_next_line_nearer
    :dropped_zeros => right.east.figures()[0] == '0' or right.north.figures()[0] == '0'
  }
}

// Whether the slip would put the pin somewhere else on the sheet.
pub spec fn has_room_for(trap: Slip, right: Reference, sheet: Sheet) -> Bool {
  any made: Reference {
    made != right and sheet.holds(made.middle()) and match trap {
      :swapped_halves => made.east == right.north and made.north == right.east
      :wrong_corner =>
        is_one_off(right, made, -1) and made.east != right.east and made.north != right.north
      :rounded_up =>
        is_one_off(right, made, 1) and made.east != right.east and made.north != right.north
      :dropped_zeros => (made.north == right.north
          and is_without_leading_zero(made.east, right.east))
        or (made.east == right.east and is_without_leading_zero(made.north, right.north))
    }
  }
}

pub spec fn is_without_leading_zero(short: Half, full: Half) -> Bool {
  short.digits == full.digits - 1 and short.number == full.number and full.number > 0
}

// Returns none if someone could have this slip and still get the question right.
pub fn Call.new(question: Question, sheet: Sheet, trap: Slip) -> Call? {
  claim if result is some(call) {
    call.question == question and call.sheet == sheet and call.trap == trap
  }

  if not sheet.holds(question.casualty) or not can_test(trap, question, sheet) { return none }
  Call { question, sheet, trap }
}

// At four figures, a dropped zero leads off any sheet, so there would be nowhere to put the pin.
pub table task_to_test(trap: Slip, precision: Precision, wanted: Task) -> Task {
  :dropped_zeros | :four | _ => :read
  _              | _     | _ => wanted
}

fn can_test(trap: Slip, question: Question, sheet: Sheet) -> Bool {
  right = question.reference()
  if trap == :swapped_halves and right.east == right.north { return false }

  match question.task {
    :read => can_test_by_reading(trap, question)
    :plot => can_test_by_plotting(trap, right, sheet)
  }
}

fn can_test_by_reading(trap: Slip, question: Question) -> Bool {
  casualty = question.casualty
  could_round =
    is_past_halfway(question, casualty.east) or is_past_halfway(question, casualty.north)
  match trap {
    :swapped_halves => true
    :wrong_corner => not could_round
    :rounded_up => could_round
    :dropped_zeros => min(casualty.east, casualty.north) < 10_000
  }
}

// The wrong place has to be on the sheet, or its absence would give the slip away.
fn can_test_by_plotting(trap: Slip, right: Reference, sheet: Sheet) -> Bool {
  match trap {
    :swapped_halves => is_on(sheet, right.swapped())
    :wrong_corner => is_on(sheet, right.moved(-1, -1))
    :rounded_up => is_on(sheet, right.moved(1, 1))
    :dropped_zeros => is_on(sheet, east_without_zero(right))
      or is_on(sheet, east_without_zero(right.swapped())?.swapped())
  }
}

fn is_on(sheet: Sheet, square: Reference?) -> Bool {
  sheet.holds((square else return false).middle())
}

// Returns none unless the easting has a leading zero that makes a difference.
fn east_without_zero(right: Reference) -> Reference? {
  if right.east.number == 0 { return none }
  east = try Half.parse(try right.east.text().strip_prefix("0"))
  Reference { east, north: right.north }
}
