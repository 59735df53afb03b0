// Works back from a wrong answer to the slip, or the two slips, that would have led to it.
import ./grid { Reference }
import ./question { Question }
import ./slips { Slip, slip_between }

// A slip, and what it left the reference as.
pub data Step { slip: Slip, made: Reference }

// The steps from the right reference to `made`. It's empty if no slips account for that.
pub fn diagnose(question: Question, made: Reference) -> List<Step> {
  spec meant = question.reference()

  // Making the slips that are blamed, in order, leads to exactly the answer that was given.
  claim result.size <= 2
  claim if result.size > 0 { result[result.size - 1].made == made }
  claim every i in 0..result.size {
    slip_between(question, if i == 0 { meant } else { result[i - 1].made }, result[i].made)
      == some(result[i].slip)
  }

  // If one slip is enough, it's found, and no other is blamed.
  claim (result.size == 1) == (slip_between(question, meant, made) is not none)
  claim if made == meant { result.is_empty() }

  // Nobody is told that they swapped two halves that are the same.
  claim if meant.east == meant.north {
    every step in result { step.slip != :swapped_halves }
  }

  right = question.reference()
  if made == right { return [] }
  if slip_between(question, right, made) is some(slip) { return [Step { slip, made }] }

  for halfway in one_slip_from(right) {
    first = slip_between(question, right, halfway) else continue
    second = slip_between(question, halfway, made) else continue
    if can_follow(first, second, question.task) {
      return [Step { slip: first, made: halfway }, Step { slip: second, made }]
    }
  }

  []
}

// What a first slip may have left: the same halves swapped, or one of the squares next door.
fn one_slip_from(right: Reference) -> List<Reference> {
  var found: List<Reference> = [right.swapped()]
  for across in [i8(-1), 0, 1] {
    for up in [i8(-1), 0, 1] { found.push(right.moved(across, up) else continue) }
  }

  found
}

// A square is chosen, then its halves are put in order, and then they're written down. Nearly any
// pin could be blamed on a neighbouring square's zeros, so that pair is only for written answers.
table can_follow(first: Slip, second: Slip, task: question.Task) -> Bool {
  :wrong_corner or :rounded_up | :swapped_halves | _     => true
  :wrong_corner or :rounded_up | :dropped_zeros  | :read => true
  :swapped_halves              | :dropped_zeros  | _     => true
  _                            | _               | _     => false
}
