// Says whether an answer is right, and otherwise where it sent the team and why.
import ./diagnosis { Step, diagnose }
import ./grid { Point, Reference }
import ./question { Question }
import ./slips { Slip }

pub type Answer = pin(Point) | figures(Reference)

// The part of the team's error that's down to one slip, which turned `meant` into `made`.
pub data Leg { slip: Slip, meant: Reference, made: Reference, from: Point, to: Point }

pub fn Leg.metres(self) -> Size { @from.distance_to(@to) }

// The legs run from the casualty to the team, and there are none if no slip accounts for the miss.
pub data Miss { made: Reference, team: Point, metres: Size, legs: List<Leg> }

// Whether an earlier slip of this miss had swapped the halves that this leg began with.
pub fn Miss.was_swapped_before(self, leg: Leg) -> Bool {
  @legs.any(earlier => earlier.slip == :swapped_halves and earlier.made == leg.meant)
}

pub type Verdict = found | missed(Miss) | unanswered

// The casualty's place, and then each place that the answer led the team to.
pub fn Verdict.places(self, question: Question) -> List<Point> {
  :missed(miss) = self else return [question.casualty]
  [question.casualty]
    + (if miss.legs.is_empty() { [miss.team] } else { miss.legs.map(leg => leg.to) })
}

// `had_romer` says that the romer was out at some time in the call.
pub fn mark(question: Question, answer: Answer?, had_romer: Bool) -> Verdict {
  spec side = question.precision.side()
  spec east = question.casualty.east / side
  spec north = question.casualty.north / side
  spec digits = question.precision.digits

  // Any pin in the square to the north and east of the reference's point is right, and no other.
  claim if answer is some(:pin(pin)) {
    (result is :found)
      == (east * side <= pin.east < (east + 1) * side
        and north * side <= pin.north < (north + 1) * side)
  }

  // Figures are right if they're that point's, east first and at their full length.
  claim if answer is some(:figures(figures)) {
    (result is :found)
      == (figures.east.number == east
        and figures.north.number == north
        and figures.east.digits == digits
        and figures.north.digits == digits)
  }

  claim (result is :unanswered) == (answer is none)

  // Nobody is praised for sending the team to search a square that the casualty isn't in.
  claim if result is :found and answer is some(given) {
    square_of(question, given).holds(question.casualty)
  }

  // A miss is blamed on just the slips that lead to the square that was given.
  claim if result is :missed(miss) and answer is some(given) {
    miss.made == square_of(question, given)
      and follows(miss.legs, diagnose(question, miss.made, had_romer))
  }

  // The team goes to the pin, or to the middle of the square that the figures name.
  claim if result is :missed(miss) {
    (if answer is some(:pin(pin)) { miss.team == pin })
      and (if answer is some(:figures(figures)) { miss.team == figures.middle() })
      and miss.metres == question.casualty.distance_to(miss.team)
      and lead_to(miss.legs, question, miss.team)
  }

  // A slip that's made alone answers for the whole miss, and no more.
  claim if result is :missed(miss) and miss.legs is [leg] { leg.metres() == miss.metres }

  given = answer else return :unanswered
  made = square_of(question, given)
  if made == question.reference() { return :found }

  team = match given {
    :pin(pin) => pin
    :figures(figures) => figures.middle()
  }

  metres = question.casualty.distance_to(team)
  :missed(Miss { made, team, metres, legs: legs_to(question, made, team, had_romer) })
}

// The square that the team would search.
fn square_of(question: Question, answer: Answer) -> Reference {
  match answer {
    :pin(pin) => Reference.to(pin, question.precision)
    :figures(figures) => figures
  }
}

spec fn follows(legs: [Leg], steps: [Step]) -> Bool {
  legs.size == steps.size and every i in 0..legs.size {
    legs[i].slip == steps[i].slip and legs[i].made == steps[i].made
  }
}

// The legs run without a gap from the casualty to the team, by the middle of any square between.
spec fn lead_to(legs: [Leg], question: Question, team: Point) -> Bool {
  every i, leg in legs {
    leg.meant == (if i == 0 { question.reference() } else { legs[i - 1].made })
      and leg.from == (if i == 0 { question.casualty } else { legs[i - 1].to })
      and leg.to == (if i == legs.size - 1 { team } else { leg.made.middle() })
  }
}

fn legs_to(question: Question, made: Reference, team: Point, had_romer: Bool) -> List<Leg> {
  claim follows(result, diagnose(question, made, had_romer))
  claim lead_to(result, question, team)

  var legs = List<Leg>(), meant = question.reference(), from = question.casualty
  for step in diagnose(question, made, had_romer) {
    to = if step.made == made { team } else { step.made.middle() }
    legs.push(Leg { slip: step.slip, meant, made: step.made, from, to })
    (meant, from) = (step.made, to)
  }

  legs
}
