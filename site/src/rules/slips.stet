// The slips, and how to tell that one of the first four has turned one reference into another.
import ./grid { Reference }
import ./question { Question }
import ./zeros { drops_zeros, drops_zeros_by_rule, without_zeros }

pub table Slip     | title: Str {
  swapped_halves   | "Swapped halves"
  wrong_corner     | "Wrong corner"
  rounded_up       | "Rounding up"
  dropped_zeros    | "Dropped zeros"
  misjudged_tenths | "Misjudged tenths"
}

// The four slips that either map can test. Fresh calls and practice are set to tempt only these,
// since any call with tenths to judge tempts the fifth.
pub type GridSlip = Slip where it != :misjudged_tenths

pub const grid_slips: List<GridSlip> = Slip.all.filter_map(slip => GridSlip.of(slip))

// Whether a call can test this slip, or be blamed on it.
pub fn Slip.is_in_play(self, has_tenths: Bool) -> Bool { has_tenths or self != :misjudged_tenths }

// The slip that would turn `meant` into `made`, if there's one. For a pin, `made` is the square
// that it's in.
pub fn slip_between(question: Question, meant: Reference, made: Reference) -> Slip? {
  // A swap is always noticed, and is never blamed where it would have changed nothing.
  claim (result == some(Slip.swapped_halves))
    == (made.east == meant.north and made.north == meant.east and meant.east != meant.north)
  claim if made == meant { result is none }
  claim result != some(Slip.misjudged_tenths)

  // Only a square next door is put down to the wrong corner or to rounding.
  claim if result == some(Slip.wrong_corner) or result == some(Slip.rounded_up) {
    (made.east.start() - meant.east.start()).abs() <= meant.east.step()
      and (made.north.start() - meant.north.start()).abs() <= meant.north.step()
  }

  // Nobody who's reading is told that they rounded up a half whose own line was the nearer.
  spec side = question.precision.side()
  claim if result == some(Slip.rounded_up) and question.task == :read {
    (made.east == meant.east or 2 * (question.casualty.east % side) >= side)
      and (made.north == meant.north or 2 * (question.casualty.north % side) >= side)
  }

  // A pin has rounded up if it's one square north or east, and has the wrong corner if south or
  // west.
  claim if question.task == :plot {
    (result == some(Slip.rounded_up)) == is_one_off(meant, made, 1)
      and (result == some(Slip.wrong_corner)) == is_one_off(meant, made, -1)
  }

  // Figures that are one too high have the wrong corner if a raised half's own line was nearer.
  spec was_own_line_nearer = (made.east != meant.east
      and 2 * (question.casualty.east % side) < side)
    or (made.north != meant.north and 2 * (question.casualty.north % side) < side)
  claim if question.task == :read {
    (result == some(Slip.wrong_corner)) == (is_one_off(meant, made, 1) and was_own_line_nearer)
      and (result == some(Slip.rounded_up))
        == (is_one_off(meant, made, 1) and not was_own_line_nearer)
  }

  // Any other miss is dropped zeros just if each half that's wrong has lost some.
  claim if made != meant and result is none | some(:dropped_zeros) {
    (result is not none) == drops_zeros_by_rule(question.task, meant, made)
  }

  // Nobody is told that they dropped a zero when it's another figure that's missing or wrong.
  claim if result == some(Slip.dropped_zeros) and question.task == :read {
    made.east.digits <= meant.east.digits
      and made.north.digits <= meant.north.digits
      and without_zeros(made.east.figures()) == without_zeros(meant.east.figures())
      and without_zeros(made.north.figures()) == without_zeros(meant.north.figures())
  }

  if made == meant { return none }
  if made == meant.swapped() { return :swapped_halves }
  if squares_moved(meant, made) is some((east, north)) {
    if is_rounding(question, east, north) { return :rounded_up }
    if is_other_corner(question, east, north) { return :wrong_corner }
  }

  if drops_zeros(question.task, meant, made) { return :dropped_zeros }
  none
}

// Whether one half, or both, has moved by `lines`, and nothing else has changed.
pub spec fn is_one_off(meant: Reference, made: Reference, lines: Int) -> Bool {
  made != meant
    and made.east.digits == meant.east.digits
    and made.north.digits == meant.north.digits
    and (made.east == meant.east or made.east.number == meant.east.number + lines)
    and (made.north == meant.north or made.north.number == meant.north.number + lines)
}

// How many squares east and north `made` is from `meant`, if their halves are of the same lengths.
pub fn squares_moved(meant: Reference, made: Reference) -> (Int, Int)? {
  if made.east.digits != meant.east.digits or made.north.digits != meant.north.digits {
    return none
  }

  (made.east.number - meant.east.number, made.north.number - meant.north.number)
}

// Someone who's reading rounds up only where the next line is the nearer one. Someone who's
// plotting has no place to look at, so any pin that has run on to the next line counts.
fn is_rounding(question: Question, east: Int, north: Int) -> Bool {
  tempts_east = question.task == :plot or is_past_halfway(question, question.casualty.east)
  tempts_north = question.task == :plot or is_past_halfway(question, question.casualty.north)
  (east == 0 or (east == 1 and tempts_east)) and (north == 0 or (north == 1 and tempts_north))
}

pub fn is_past_halfway(question: Question, metres: Size) -> Bool {
  side = question.precision.side()
  metres % side >= side / 2
}

// Naming the right square by another corner raises the figures. Taking the right figures for
// another corner moves the pin the other way.
fn is_other_corner(question: Question, east: Int, north: Int) -> Bool {
  way = if question.task == :read { 1 } else { -1 }
  (east == 0 or east == way) and (north == 0 or north == way)
}
