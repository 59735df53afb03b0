// Puts the drill's numbers into words.
import ./rules/grid { Point }
import ./rules/question { Question }
import ./rules/typing { Unclear }

// The space is one that a line never breaks at.
pub fn distance(metres: Int) -> Text {
  if metres < 1000 { return "{metres}\u{a0}m" }

  // A miss of 10 km earns another retest, so a shorter one isn't rounded up to that.
  shown = if metres < 10_000 { min(metres, 9900) } else { metres }
  "{(F64(shown) / 1000.0).to_fixed(1)}\u{a0}km"
}

// For the side of a square, which is a whole number of kilometres if it's that large.
pub fn round_distance(metres: Int) -> Text { distance(metres).replace(".0", "") }

const compass_points: List<Text> = [
  "north", "north-east", "east", "south-east", "south", "south-west", "west", "north-west",
]

pub fn direction(from: Point, to: Point) -> Text {
  bearing = F64(to.east - from.east).atan2(F64(to.north - from.north)).to_degrees()
  compass_points[(bearing / 45.0).round().to_int_clamped().floor_mod(8)]
}

// A team on rough ground covers about 4 km in an hour.
pub fn walking_time(metres: Int) -> Text {
  minutes = max((metres * 60 + 2000) / 4000, 1)
  if minutes < 120 { minutes.with_noun("minute", "minutes") } else { "{(minutes + 30) / 60} hours" }
}

const casualties: List<Text> = [
  "a walker with a broken ankle", "a climber stuck on a ledge", "two lost children",
  "a fell runner who's very cold", "a shepherd with a head wound", "a paraglider who's come down",
  "a family caught by the mist", "a cyclist with a broken arm", "a scrambler who has fallen",
  "a walker with chest pains", "a photographer with no torch",
]

// The same question always gets the same casualty.
pub fn casualty(question: Question) -> Text {
  casualties[(question.casualty.east + question.casualty.north) % casualties.size]
}

pub fn say_again(question: Question, why: Unclear) -> Text {
  wanted = "{question.precision.name} figures"
  match why {
    :blank if question.task == :plot => "Put a pin on the map first."
    :blank => "Type the {wanted} first."
    :not_figures => "Say again: control needs just the {wanted}, with no letters."
    :wrong_count(count) => "Say again: control needs {wanted}, and heard {count}."
  }
}
