// How to tell misjudged tenths, which is the slip that only paper has. slips.stet has the other
// four.
import ./grid { Half, Reference }
import ./question { Question, Task }
import ./slips { slip_between }
import ./zeros { half_drops_zeros_by_rule }

// This is the rule in README.md.
pub spec fn is_misjudged_by_rule(question: Question, made: Reference, had_romer: Bool) -> Bool {
  right = question.reference()
  question.map == :paper
    and question.precision == :six
    and made != right
    and made.east.digits == 3
    and made.north.digits == 3
    and made.east.number / 10 == question.casualty.east / 1000
    and made.north.number / 10 == question.casualty.north / 1000
    and made != right.swapped()
    and not (had_romer
      and (slips.is_one_off(right, made, 1)
        or (question.task == :plot and slips.is_one_off(right, made, -1))))
}

pub fn is_misjudged(question: Question, made: Reference, had_romer: Bool) -> Bool {
  claim result == is_misjudged_by_rule(question, made, had_romer)

  right = question.reference()
  is_full_length = made.east.digits == 3 and made.north.digits == 3
  if not question.has_tenths() or not is_full_length or made == right { return false }
  if not Reference.to(question.casualty, :four).holds(made.corner()) { return false }

  match slip_between(question, right, made) {
    some(:swapped_halves) => false
    // By eye, these can't be told from a poor guess.
    some(:wrong_corner | :rounded_up) => not had_romer
    else => true
  }
}

// Dropping a zero always changes a half's kilometre.
pub proof fn zeros_leave_the_square(question: Question, made: Reference, had_romer: Bool) {
  spec right = question.reference()
  claim if is_misjudged_by_rule(question, made, had_romer) {
    (made.east == right.east or not half_drops_zeros_by_rule(question.task, right.east, made.east))
      and (made.north == right.north
        or not half_drops_zeros_by_rule(question.task, right.north, made.north))
  }

  if is_misjudged_by_rule(question, made, had_romer) {
    // The same reasoning serves for each half.
    no_zero_is_lost(question.task, right.east, made.east)
    no_zero_is_lost(question.task, right.north, made.north)
  }
}

proof fn no_zero_is_lost(task: Task, meant: Half, made: Half) {
  require meant.digits == 3 and made.digits == 3 and made.number / 10 == meant.number / 10
  claim not half_drops_zeros_by_rule(task, meant, made)
}
