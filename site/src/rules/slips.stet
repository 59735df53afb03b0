// The four slips, and how to tell that one of them has turned one reference into another.
import ./grid { Half, Reference }
import ./question { Question }

pub table Slip   | title: Str {
  swapped_halves | "Swapped halves"
  wrong_corner   | "Wrong corner"
  rounded_up     | "Rounding up"
  dropped_zeros  | "Dropped zeros"
}

// The slip that would turn `meant` into `made`, if there's one. For a pin, `made` is the square
// that it's in.
pub fn slip_between(question: Question, meant: Reference, made: Reference) -> Slip? {
  // A swap is always noticed, and is never blamed where it would have changed nothing.
  claim (result == some(Slip.swapped_halves))
    == (made.east == meant.north and made.north == meant.east and meant.east != meant.north)
  claim if made == meant { result is none }

  // Only a square next door is put down to the wrong corner or to rounding.
  claim if result == some(Slip.wrong_corner) or result == some(Slip.rounded_up) {
    (made.east.start() - meant.east.start()).abs() <= meant.east.step()
      and (made.north.start() - meant.north.start()).abs() <= meant.north.step()
  }

  // Nobody who's reading is told that they rounded up a half whose own line was the nearer.
  spec side = question.precision.side()
  claim if result == some(Slip.rounded_up) and question.task == :read {
    (made.east == meant.east or 2 * (question.casualty.east % side) >= side)
      and (made.north == meant.north or 2 * (question.casualty.north % side) >= side)
  }

  if made == meant { return none }
  if made == meant.swapped() { return :swapped_halves }
  if squares_moved(meant, made) is some((east, north)) {
    if is_rounding(question, east, north) { return :rounded_up }
    if is_other_corner(question, east, north) { return :wrong_corner }
  }

  if has_lost_zeros(question, meant, made) { return :dropped_zeros }
  none
}

// How many squares east and north `made` is from `meant`, if their halves are of the same lengths.
pub fn squares_moved(meant: Reference, made: Reference) -> (Int, Int)? {
  if made.east.digits != meant.east.digits or made.north.digits != meant.north.digits {
    return none
  }

  (made.east.number - meant.east.number, made.north.number - meant.north.number)
}

// Someone who's reading rounds up only where the next line is the nearer one. Someone who's
// plotting has no place to look at, so any pin that has run on to the next line counts.
fn is_rounding(question: Question, east: Int, north: Int) -> Bool {
  tempts_east = question.task == :plot or is_past_halfway(question, question.casualty.east)
  tempts_north = question.task == :plot or is_past_halfway(question, question.casualty.north)
  (east == 0 or (east == 1 and tempts_east)) and (north == 0 or (north == 1 and tempts_north))
}

pub fn is_past_halfway(question: Question, metres: Size) -> Bool {
  side = question.precision.side()
  metres % side >= side / 2
}

// Naming the right square by another corner raises the figures. Taking the right figures for
// another corner moves the pin the other way.
fn is_other_corner(question: Question, east: Int, north: Int) -> Bool {
  way = if question.task == :read { 1 } else { -1 }
  (east == 0 or east == way) and (north == 0 or north == way)
}

fn has_lost_zeros(question: Question, meant: Reference, made: Reference) -> Bool {
  (made.east == meant.east or is_shortened(question, meant.east, made.east))
    and (made.north == meant.north or is_shortened(question, meant.north, made.north))
}

// A pin can't be short of digits, but it can lie where the shorter figures lead. That's only a
// sign of this slip if they name a line of the map, and lead away from the right place.
fn is_shortened(question: Question, meant: Half, made: Half) -> Bool {
  shortenings(meant).any(short => match question.task {
    :read => short == made
    :plot => short.digits >= 2 and short.covers(made.start()) and not short.covers(meant.start())
  })
}

// Each half that's left when one or more of this one's zeros are dropped.
fn shortenings(half: Half) -> List<Half> {
  var spellings: List<Text> = [""]
  for digit in half.text().chars {
    longer = spellings.map(start => "{start}{digit}")
    spellings = if digit == '0' { spellings + longer } else { longer }
  }

  spellings.filter_map(text => Half.parse(text)).filter(short => short != half)
}
