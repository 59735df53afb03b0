// A call is a question on a sheet of map, with a place that's chosen to tempt one slip.
import ./grid { Half, Point, Precision, Reference }
import ./question { Question, Task }
import ./sheet { Sheet }
import ./slips { Slip, is_one_off, is_past_halfway, slip_between }
import ./zeros { is_trimmed_by_rule, trimmed }

// Only `Call.new` can make one, so nothing else has to keep these claims.
pub type Call {
  pub readonly question: Question,
  pub readonly sheet: Sheet,
  pub readonly trap: Slip,
}
  claim @sheet.holds(@question.casualty)
  // A place where swapping the halves changes nothing is never used to test that slip.
  claim if @trap == :swapped_halves {
    @question.casualty.east / @question.precision.side()
      != @question.casualty.north / @question.precision.side()
  }
  // On paper, a swap within one kilometre square would look like a poor guess at the tenths.
  claim if @trap == :swapped_halves and @question.map == :paper {
    @question.casualty.east / 1000 != @question.casualty.north / 1000
  }
  // A retest would be cleared for nothing if its slip couldn't be made there.
  claim if @trap == :misjudged_tenths { @question.map == :paper and @question.precision == :six }
  claim if @question.task == :read { tempts_reader(@trap, @question) }
  claim if @question.task == :plot { has_room_for(@trap, @question.reference(), @sheet) }

// Rounding needs a nearer next line, and the wrong corner is only told from it where there's none.
pub spec fn tempts_reader(trap: Slip, question: Question) -> Bool {
  (side, right) = (question.precision.side(), question.reference())
  is_next_line_nearer =
    2 * max(question.casualty.east % side, question.casualty.north % side) >= side
  match trap {
    :swapped_halves => right.east != right.north
    :wrong_corner => not is_next_line_nearer
    :rounded_up => is_next_line_nearer
    :dropped_zeros => has_zero_to_drop(right.east) or has_zero_to_drop(right.north)
    :misjudged_tenths => true
  }
}

// A half that's all zeros is still right if one of them is moved to its end.
pub spec fn has_zero_to_drop(half: Half) -> Bool { half.figures()[0] == '0' and half.number > 0 }

// Whether the slip would put the pin somewhere else on the sheet.
pub spec fn has_room_for(trap: Slip, right: Reference, sheet: Sheet) -> Bool {
  any made: Reference {
    made != right and sheet.holds(made.middle()) and match trap {
      :swapped_halves => made.east == right.north and made.north == right.east
      :wrong_corner =>
        is_one_off(right, made, -1) and made.east != right.east and made.north != right.north
      :rounded_up =>
        is_one_off(right, made, 1) and made.east != right.east and made.north != right.north
      :dropped_zeros =>
        is_trimmed_by_rule(right, made) and right.east.number > 0 and right.north.number > 0
      :misjudged_tenths =>
        made.east.start() / 1000 == right.east.start() / 1000 and made.north == right.north
    }
  }
}

// Returns none if someone could have this slip and still get the question right.
pub fn Call.new(question: Question, sheet: Sheet, trap: Slip) -> Call? {
  claim if result is some(call) {
    call.question == question and call.sheet == sheet and call.trap == trap
  }

  if not sheet.holds(question.casualty) or not can_test(trap, question, sheet) { return none }
  if trap == :misjudged_tenths {
    proof has_another_tenth(question, sheet)
  }

  Call { question, sheet, trap }
}

proof fn has_another_tenth(question: Question, sheet: Sheet) {
  require question.precision == :six and sheet.holds(question.casualty)
  claim has_room_for(:misjudged_tenths, question.reference(), sheet)

  spec right = question.reference()
  spec number = if right.east.number % 10 == 0 {
    right.east.number + 1
  } else {
    right.east.number - 1
  }

  spec made = Reference { ..right, east: Half { number, digits: 3 } }
  prove made != right
    and sheet.holds(made.middle())
    and made.east.start() / 1000 == right.east.start() / 1000
}

// At four figures, a dropped zero leads off any sheet, so there would be nowhere to put the pin.
pub table task_to_test(trap: Slip, precision: Precision, wanted: Task) -> Task {
  :dropped_zeros | :four | _ => :read
  _              | _     | _ => wanted
}

fn can_test(trap: Slip, question: Question, sheet: Sheet) -> Bool {
  if not trap.is_in_play(question.has_tenths()) { return false }
  right = question.reference()
  drawn = if question.map == :paper { Reference.to(question.casualty, :four) } else { right }
  if trap == :swapped_halves and drawn.east == drawn.north { return false }

  match question.task {
    :read => can_test_by_reading(trap, question)
    :plot => can_test_by_plotting(trap, right, sheet)
  }
}

fn can_test_by_reading(trap: Slip, question: Question) -> Bool {
  casualty = question.casualty
  could_round =
    is_past_halfway(question, casualty.east) or is_past_halfway(question, casualty.north)
  match trap {
    :swapped_halves | :misjudged_tenths => true
    :wrong_corner => not could_round
    :rounded_up => could_round
    :dropped_zeros =>
      [casualty.east, casualty.north].any(metres => question.precision.side() <= metres < 10_000)
  }
}

// The wrong place has to be on the sheet, or its absence would give the slip away.
fn can_test_by_plotting(trap: Slip, right: Reference, sheet: Sheet) -> Bool {
  match trap {
    :swapped_halves => is_on(sheet, right.swapped())
    :wrong_corner => is_on(sheet, right.moved(-1, -1))
    :rounded_up => is_on(sheet, right.moved(1, 1))
    :dropped_zeros => is_on(sheet, trimmed(right))
    :misjudged_tenths => true
  }
}

fn is_on(sheet: Sheet, square: Reference?) -> Bool {
  sheet.holds((square else return false).middle())
}

// Whoever drops a leading zero from every half that has one misses, and it's put down to that.
pub proof fn dropped_zeros_are_caught(call: Call, short: Reference, pin: Point) {
  spec (question, right) = (call.question, call.question.reference())
  spec made = Reference.to(pin, question.precision)

  require call.trap == :dropped_zeros and is_trimmed_by_rule(right, short)

  claim if question.task == :read { shows_the_slip(question, short) }
  claim if question.task == :plot and short.holds(pin) {
    call.sheet.holds(pin) and shows_the_slip(question, made)
  }

  // Each half is right or is short of a zero, and a pin where a short one leads isn't next door.
  zeros.trimming_only_drops_a_zero(right.east, short.east)
  zeros.trimming_only_drops_a_zero(right.north, short.north)
  if question.task == :plot and short.holds(pin) {
    prove right.east.number > 0 and right.north.number > 0
    prove if short.east == right.east {
      made.east == right.east
    } else {
      made.east.start() / short.east.step() == short.east.number
        and right.east.start() / short.east.step() != short.east.number
        and made.east.number > right.east.number + 1
    }

    prove if short.north == right.north {
      made.north == right.north
    } else {
      made.north.start() / short.north.step() == short.north.number
        and right.north.start() / short.north.step() != short.north.number
        and made.north.number > right.north.number + 1
    }
  }
}

pub spec fn shows_the_slip(question: Question, made: Reference) -> Bool {
  made != question.reference()
    and if slip_between(question, question.reference(), made) returns slip {
      slip == some(Slip.dropped_zeros)
    }
}
