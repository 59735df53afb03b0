// Says what a slip was, and how to avoid it.
import ./rules/grid { Reference }
import ./rules/marking { Leg, Miss }
import ./rules/question { Question, Task }
import ./rules/slips { Slip, squares_moved }
import ./rules/zeros { moves_zeros }
import ./wording

pub fn cause(miss: Miss) -> Text {
  if miss.legs.is_empty() { return "Miscounted" }
  miss.legs.map(leg => leg.slip.title).join(", ")
}

// Which way the team went wrong. A half that's right has no part in that, wherever the team and the
// casualty are within it.
pub fn way_astray(question: Question, miss: Miss) -> Text {
  (right, from, to) = (question.reference(), question.casualty, miss.team)
  if miss.made.north == right.north {
    return if to.east > from.east { "east" } else { "west" }
  }

  if miss.made.east == right.east {
    return if to.north > from.north { "north" } else { "south" }
  }

  wording.direction(from, to)
}

pub fn what_happened(task: Task, miss: Miss, leg: Leg) -> Text {
  halves = changed_halves(miss, leg)
  match (leg.slip, task) {
    (:swapped_halves, :read) => "You gave the distance north first."
    (:swapped_halves, :plot) => "You took the first half up the map, and the second along it."
    (:wrong_corner, :read) => "You named the square by its {corner_used(leg)} corner."
    (:wrong_corner, :plot) => "You took the point for the square's {corner_used(leg)} corner."
    (:rounded_up, :read) => "You rounded {halves} up to the nearer line."
    (:rounded_up, :plot) => "You ran on to the next line for {halves}."
    (:dropped_zeros, :read) if moves_zeros(leg.meant, leg.made) =>
      "You left a zero out of {halves}. One at the end doesn't make up for one at the front."
    (:dropped_zeros, :read) => "You left a zero out of {halves}."
    (:dropped_zeros, :plot) => "That's where the figures lead with a zero missing from {halves}."
    (:misjudged_tenths, _) => wrong_tenths(leg, task)
  }
}

pub table advice(slip: Slip) -> Str {
  :swapped_halves   => "East comes first: along the corridor, then up the stairs."
  :wrong_corner     => "The figures name the south-west corner, so the square lies north and east of them."
  :rounded_up       => "Stop at the last line you passed, however near the next is."
  :dropped_zeros    => "A zero holds the other figures in their places, so keep every one."
  :misjudged_tenths => "With the romer's corner on the place, each tenth is the last mark before the grid line."
}

fn wrong_tenths(leg: Leg, task: Task) -> Text {
  how = if task == :read { "given" } else { "plotted" }
  var sentences = List<Text>()
  for (name, made, meant) in [
    ("easting", leg.made.east, leg.meant.east),
    ("northing", leg.made.north, leg.meant.north),
  ] {
    if made != meant {
      sentences.push(
        "The {name}'s tenth was {how} as {made.number % 10} and is {meant.number % 10}."
      )
    }
  }

  sentences.join(" ")
}

// For a slip that was set aside in favour of misjudged tenths.
pub fn would_fit(slip: Slip) -> Text {
  name = if slip == :wrong_corner { "The wrong corner" } else { slip.title }
  "{name} would fit too, but without the romer it can't be told from a poor guess."
}

// The halves are those of the right reference, though an earlier slip may have swapped them.
fn changed_halves(miss: Miss, leg: Leg) -> Literal {
  (meant, made) = if miss.was_swapped_before(leg) {
    (leg.meant.swapped(), leg.made.swapped())
  } else {
    (leg.meant, leg.made)
  }

  if made.north == meant.north { return "the easting" }
  if made.east == meant.east { "the northing" } else { "both halves" }
}

fn corner_used(leg: Leg) -> Literal {
  if leg.made.north == leg.meant.north { return "south-east" }
  if leg.made.east == leg.meant.east { "north-west" } else { "north-east" }
}

// For a miss that isn't any of the slips.
pub fn miscount(meant: Reference, made: Reference) -> Text {
  (east, north) = squares_moved(meant, made) else return ""
  "The easting is {how_far_out(east)}, and the northing is {how_far_out(north)}."
}

fn how_far_out(squares: Int) -> Text {
  if squares == 0 { return "right" }
  "{squares.abs()} too {if squares > 0 { "high" } else { "low" }}"
}
