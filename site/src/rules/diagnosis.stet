// Works back from a wrong answer to the slip, or the two slips, that would have led to it.
import ./grid { Reference }
import ./question { Question, Task }
import ./slips { Slip, is_one_off, slip_between }
import ./tenths { is_misjudged, is_misjudged_by_rule }
import ./zeros { drops_zeros_by_rule }

// A slip, and what it left the reference as.
pub data Step { slip: Slip, made: Reference }

// The steps from the right reference to `made`, on either map. It's empty if no slips account for
// that. `had_romer` says that the romer was out at some time in the call.
pub fn diagnose(question: Question, made: Reference, had_romer: Bool) -> List<Step> {
  spec on_grid = diagnose_on_grid(question, made)
  spec is_alone = is_misjudged_by_rule(question, made, had_romer)
  spec is_swapped_too =
    not is_alone and on_grid.size != 1 and is_misjudged_by_rule(question, made.swapped(), had_romer)

  claim if is_alone {
    result is [step] and step.slip == :misjudged_tenths and step.made == made
  }

  claim if is_swapped_too {
    result is [first, second]
      and first.slip == :misjudged_tenths
      and first.made == made.swapped()
      and second.slip == :swapped_halves
      and second.made == made
  }

  // Every other miss is as it is on the training grid.
  claim if not is_alone and not is_swapped_too { result == on_grid }

  // That includes every answer of the wrong length, which is all that typing.stet asks about.
  claim if made.east.digits + made.north.digits != 2 * question.precision.digits {
    result == on_grid
  }

  // Nobody is given a slip that their map couldn't show, or that they'd never be able to clear.
  claim if question.map == :training or question.precision != :six {
    every step in result { step.slip != :misjudged_tenths }
  }

  // A poor guess never hides a slip that would cost kilometres.
  claim if on_grid is [step] and step.slip is :swapped_halves | :dropped_zeros { result == on_grid }

  // Nobody is told that they swapped two halves that are the same.
  claim if question.reference().east == question.reference().north {
    every step in result { step.slip != :swapped_halves }
  }

  proof tenths.zeros_leave_the_square(question, made, had_romer)
  if is_misjudged(question, made, had_romer) { return [Step { slip: :misjudged_tenths, made }] }
  steps = diagnose_on_grid(question, made)
  if steps.size == 1 or not is_misjudged(question, made.swapped(), had_romer) { return steps }
  [Step { slip: :misjudged_tenths, made: made.swapped() }, Step { slip: :swapped_halves, made }]
}

// The slip that would have been blamed in place of misjudged tenths, had the romer been out.
pub fn also_fits(question: Question, slip: Slip, made: Reference) -> Slip? {
  if slip == :misjudged_tenths { slip_between(question, question.reference(), made) } else { none }
}

// The steps that the training grid would blame, where there are no tenths to misjudge.
pub fn diagnose_on_grid(question: Question, made: Reference) -> List<Step> {
  spec meant = question.reference()

  // Making the slips that are blamed, in order, leads to exactly the answer that was given.
  claim result.size <= 2
  claim if result.size > 0 { result[result.size - 1].made == made }
  claim every i in 0..result.size {
    slip_between(question, if i == 0 { meant } else { result[i - 1].made }, result[i].made)
      == some(result[i].slip)
  }

  // If one slip is enough, it's found, and no other is blamed.
  claim (result.size == 1) == (slip_between(question, meant, made) is not none)
  claim if made == meant { result.is_empty() }
  claim if question.task == :read and drops_zeros_by_rule(:read, meant, made) {
    result is [step] and step.slip == :dropped_zeros
  }

  // Otherwise two are blamed if any two that go together lead there, so a miscount is a last
  // resort.
  claim if result.size == 2 {
    can_follow_by_rule(result[0].slip, result[1].slip, question.task)
  }

  claim if result.is_empty() and made != meant {
    every halfway: Reference { not is_halfway(question, halfway, made) }
  }

  // Nobody is told that they swapped two halves that are the same.
  claim if meant.east == meant.north {
    every step in result { step.slip != :swapped_halves }
  }

  right = question.reference()
  if made == right { return [] }
  if slip_between(question, right, made) is some(slip) { return [Step { slip, made }] }

  for halfway in one_slip_from(right) {
    first = slip_between(question, right, halfway) else continue
    second = slip_between(question, halfway, made) else continue
    if can_follow(first, second, question.task) {
      return [Step { slip: first, made: halfway }, Step { slip: second, made }]
    }
  }

  []
}

// Whether a first slip could leave this reference, and a second turn it into `made`.
pub spec fn is_halfway(question: Question, halfway: Reference, made: Reference) -> Bool {
  slip_between(question, question.reference(), halfway) is some(first)
    and slip_between(question, halfway, made) is some(second)
    and can_follow_by_rule(first, second, question.task)
}

// What a first slip may have left: the same halves swapped, or one of the squares next door.
fn one_slip_from(right: Reference) -> List<Reference> {
  claim result.has(right.swapped())
  claim every next_door: Reference {
    if is_one_off(right, next_door, 1) or is_one_off(right, next_door, -1) { result.has(next_door) }
  }

  var found: List<Reference> = [right.swapped()]
  for across in [i8(-1), 0, 1] {
    for up in [i8(-1), 0, 1] { found.push(right.moved(across, up) else continue) }
  }

  found
}

// A swap goes with any other slip. Zeros go with a square next door only in typed figures.
pub spec fn can_follow_by_rule(first: Slip, second: Slip, task: Task) -> Bool {
  is_next_door = first is :wrong_corner | :rounded_up
  (is_next_door and second == :swapped_halves)
    or (second == :dropped_zeros and (first == :swapped_halves or (is_next_door and task == :read)))
}

// A square is chosen, then its halves are put in order, and then they're written down. Nearly any
// pin could be blamed on a neighbouring square's zeros, so that pair is only for written answers.
table can_follow(first: Slip, second: Slip, task: Task) -> Bool {
  :wrong_corner or :rounded_up | :swapped_halves | _     => true
  :wrong_corner or :rounded_up | :dropped_zeros  | :read => true
  :swapped_halves              | :dropped_zeros  | _     => true
  _                            | _               | _     => false
}
