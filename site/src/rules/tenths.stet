// Adds the fifth slip to a diagnosis, where a call's tenths had to be judged.
import ./diagnosis { Step, diagnose }
import ./grid { Half, Reference }
import ./question { Question, Task }
import ./slips { Slip, slip_between }

// The steps from the right reference to `made`, on either map. `had_romer` says that the romer was
// out at some time in the call.
pub fn blame(question: Question, made: Reference, had_romer: Bool) -> List<Step> {
  spec usual = diagnose(question, made)
  spec is_alone = has_misjudged(question, made, had_romer)
  spec is_swapped_too =
    not is_alone and usual.size != 1 and has_misjudged(question, made.swapped(), had_romer)

  claim if is_alone {
    result is [step] and step.slip == :misjudged_tenths and step.made == made
  }

  claim if is_swapped_too {
    result is [first, second]
      and first.slip == :misjudged_tenths
      and first.made == made.swapped()
      and second.slip == :swapped_halves
      and second.made == made
  }

  // Every other miss is as it is on the training grid.
  claim if not is_alone and not is_swapped_too { result == usual }

  // Nobody is given a slip that their map couldn't show, or that they'd never be able to clear.
  claim if question.map == :training or question.precision != :six {
    every step in result { step.slip != :misjudged_tenths }
  }

  // A poor guess never hides a slip that would cost kilometres.
  claim if usual is [step] and step.slip is :swapped_halves | :dropped_zeros { result == usual }

  // Nobody is told that they swapped two halves that are the same.
  claim if question.reference().east == question.reference().north {
    every step in result { step.slip != :swapped_halves }
  }

  proof zeros_leave_the_square(question, made, had_romer)
  if is_misjudged(question, made, had_romer) { return [Step { slip: :misjudged_tenths, made }] }
  steps = diagnose(question, made)
  if steps.size == 1 or not is_misjudged(question, made.swapped(), had_romer) { return steps }
  [Step { slip: :misjudged_tenths, made: made.swapped() }, Step { slip: :swapped_halves, made }]
}

// Dropping a zero always changes a half's kilometre.
proof fn zeros_leave_the_square(question: Question, made: Reference, had_romer: Bool) {
  spec right = question.reference()
  claim if has_misjudged(question, made, had_romer) {
    (made.east == right.east or not slips.shows_lost_zeros(question.task, right.east, made.east))
      and (made.north == right.north
        or not slips.shows_lost_zeros(question.task, right.north, made.north))
  }

  if has_misjudged(question, made, had_romer) {
    // The same reasoning serves for each half.
    no_zero_is_lost(question.task, right.east, made.east)
    no_zero_is_lost(question.task, right.north, made.north)
  }
}

proof fn no_zero_is_lost(task: Task, meant: Half, made: Half) {
  require meant.digits == 3 and made.digits == 3 and made.number / 10 == meant.number / 10
  claim not slips.shows_lost_zeros(task, meant, made)

  grid.spell_out(made)
}

// This is the rule in README.md.
pub spec fn has_misjudged(question: Question, made: Reference, had_romer: Bool) -> Bool {
  right = question.reference()
  question.map == :paper
    and question.precision == :six
    and made != right
    and made.east.digits == 3
    and made.north.digits == 3
    and made.east.number / 10 == question.casualty.east / 1000
    and made.north.number / 10 == question.casualty.north / 1000
    and made != right.swapped()
    and not (had_romer
      and (slips.is_one_off(right, made, 1)
        or (question.task == :plot and slips.is_one_off(right, made, -1))))
}

fn is_misjudged(question: Question, made: Reference, had_romer: Bool) -> Bool {
  claim result == has_misjudged(question, made, had_romer)

  right = question.reference()
  is_full_length = made.east.digits == 3 and made.north.digits == 3
  if not question.has_tenths() or not is_full_length or made == right { return false }
  if not Reference.to(question.casualty, :four).holds(made.corner()) { return false }

  match slip_between(question, right, made) {
    some(:swapped_halves) => false
    // By eye, these can't be told from a poor guess.
    some(:wrong_corner | :rounded_up) => not had_romer
    else => true
  }
}

// The slip that would have been blamed in place of misjudged tenths, had the romer been out.
pub fn also_fits(question: Question, slip: Slip, made: Reference) -> Slip? {
  if slip == :misjudged_tenths { slip_between(question, question.reference(), made) } else { none }
}
