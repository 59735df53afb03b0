// The slips, and how to tell that one of the first four has turned one reference into another.
import ./grid { Half, Reference }
import ./question { Question, Task }

pub table Slip     | title: Str {
  swapped_halves   | "Swapped halves"
  wrong_corner     | "Wrong corner"
  rounded_up       | "Rounding up"
  dropped_zeros    | "Dropped zeros"
  misjudged_tenths | "Misjudged tenths"
}

// The four slips that either map can test. Fresh calls and practice are set to tempt only these,
// since any call with tenths to judge tempts the fifth.
pub type GridSlip = Slip where it != :misjudged_tenths

pub const grid_slips: List<GridSlip> = Slip.all.filter_map(slip => GridSlip.of(slip))

// Whether a call can test this slip, or be blamed on it.
pub fn Slip.is_in_play(self, has_tenths: Bool) -> Bool { has_tenths or self != :misjudged_tenths }

// The slip that would turn `meant` into `made`, if there's one. For a pin, `made` is the square
// that it's in.
pub fn slip_between(question: Question, meant: Reference, made: Reference) -> Slip? {
  // A swap is always noticed, and is never blamed where it would have changed nothing.
  claim (result == some(Slip.swapped_halves))
    == (made.east == meant.north and made.north == meant.east and meant.east != meant.north)
  claim if made == meant { result is none }
  claim result != some(Slip.misjudged_tenths)

  // Only a square next door is put down to the wrong corner or to rounding.
  claim if result == some(Slip.wrong_corner) or result == some(Slip.rounded_up) {
    (made.east.start() - meant.east.start()).abs() <= meant.east.step()
      and (made.north.start() - meant.north.start()).abs() <= meant.north.step()
  }

  // Nobody who's reading is told that they rounded up a half whose own line was the nearer.
  spec side = question.precision.side()
  claim if result == some(Slip.rounded_up) and question.task == :read {
    (made.east == meant.east or 2 * (question.casualty.east % side) >= side)
      and (made.north == meant.north or 2 * (question.casualty.north % side) >= side)
  }

  // A pin has rounded up if it's one square north or east, and has the wrong corner if south or
  // west.
  claim if question.task == :plot {
    (result == some(Slip.rounded_up)) == is_one_off(meant, made, 1)
      and (result == some(Slip.wrong_corner)) == is_one_off(meant, made, -1)
  }

  // Figures that are one too high have the wrong corner if a raised half's own line was nearer.
  spec was_own_line_nearer = (made.east != meant.east
      and 2 * (question.casualty.east % side) < side)
    or (made.north != meant.north and 2 * (question.casualty.north % side) < side)
  claim if question.task == :read {
    (result == some(Slip.wrong_corner)) == (is_one_off(meant, made, 1) and was_own_line_nearer)
      and (result == some(Slip.rounded_up))
        == (is_one_off(meant, made, 1) and not was_own_line_nearer)
  }

  // Any other miss is dropped zeros just if each half that's wrong has lost some.
  claim if made != meant and result is none | some(:dropped_zeros) {
    (result is not none)
      == ((made.east == meant.east or shows_lost_zeros(question.task, meant.east, made.east))
        and (made.north == meant.north or shows_lost_zeros(question.task, meant.north, made.north)))
  }

  // Nobody is told that they dropped a zero when it's another figure that's missing or wrong.
  claim if result == some(Slip.dropped_zeros) and question.task == :read {
    made.east.digits <= meant.east.digits
      and made.north.digits <= meant.north.digits
      and without_zeros(made.east.figures()) == without_zeros(meant.east.figures())
      and without_zeros(made.north.figures()) == without_zeros(meant.north.figures())
  }

  if made == meant { return none }
  if made == meant.swapped() { return :swapped_halves }
  if squares_moved(meant, made) is some((east, north)) {
    if is_rounding(question, east, north) { return :rounded_up }
    if is_other_corner(question, east, north) { return :wrong_corner }
  }

  if has_lost_zeros(question, meant, made) { return :dropped_zeros }
  none
}

// Whether one half, or both, has moved by `lines`, and nothing else has changed.
pub spec fn is_one_off(meant: Reference, made: Reference, lines: Int) -> Bool {
  made != meant
    and made.east.digits == meant.east.digits
    and made.north.digits == meant.north.digits
    and (made.east == meant.east or made.east.number == meant.east.number + lines)
    and (made.north == meant.north or made.north.number == meant.north.number + lines)
}

// Typed figures show it themselves. A pin shows it by lying where two or more figures that are left
// would lead, if that isn't where the right ones do.
pub spec fn shows_lost_zeros(task: Task, meant: Half, made: Half) -> Bool {
  match task {
    :read => is_short_of_zeros(made, meant) or has_zeros_moved(made, meant)
    :plot => any short: Half {
      is_short_of_zeros(short, meant)
        and short.digits >= 2
        and made.start() / short.step() == short.number
        and meant.start() / short.step() != short.number
    }
  }
}

pub spec fn has_only_dropped_zeros(made: Reference, right: Reference) -> Bool {
  made != right
    and (made.east == right.east or shows_lost_zeros(:read, right.east, made.east))
    and (made.north == right.north or shows_lost_zeros(:read, right.north, made.north))
}

pub spec fn is_short_of_zeros(short: Half, full: Half) -> Bool {
  short.digits < full.digits and lacks_only_zeros(short.figures(), full.figures())
}

// Whether `made` is `meant` with one or more of its leading zeros moved to its end.
pub spec fn has_zeros_moved(made: Half, meant: Half) -> Bool {
  // So it's never mistaken for the square next door, and two such halves are never a swap.
  claim if result {
    made.digits == meant.digits and made.number > meant.number + 1
  } by {
    grid.spell_out(meant)
    grid.spell_out(made)
    cases meant.digits
  }

  figures = meant.figures()
  made != meant and any count in 1..figures.size {
    (every figure in figures[..count] { figure == '0' })
      and made.figures() == figures[count..] + figures[..count]
  }
}

// Whether `full` can be turned into `short` by leaving out some of its zeros, or none of them.
pub spec fn lacks_only_zeros(short: [u8], full: [u8]) -> Bool {
  decreases full.size
  claim if result { without_zeros(short) == without_zeros(full) }
  claim if result { short.size < full.size or short == full }

  last = full.last() else return short.is_empty()
  earlier = full[..full.size - 1]
  (last == '0' and lacks_only_zeros(short, earlier))
    or (short.last() == some(last) and lacks_only_zeros(short[..short.size - 1], earlier))
}

pub spec fn without_zeros(figures: [u8]) -> [u8] { figures.filter(figure => figure != '0') }

// How many squares east and north `made` is from `meant`, if their halves are of the same lengths.
pub fn squares_moved(meant: Reference, made: Reference) -> (Int, Int)? {
  if made.east.digits != meant.east.digits or made.north.digits != meant.north.digits {
    return none
  }

  (made.east.number - meant.east.number, made.north.number - meant.north.number)
}

// Someone who's reading rounds up only where the next line is the nearer one. Someone who's
// plotting has no place to look at, so any pin that has run on to the next line counts.
fn is_rounding(question: Question, east: Int, north: Int) -> Bool {
  tempts_east = question.task == :plot or is_past_halfway(question, question.casualty.east)
  tempts_north = question.task == :plot or is_past_halfway(question, question.casualty.north)
  (east == 0 or (east == 1 and tempts_east)) and (north == 0 or (north == 1 and tempts_north))
}

pub fn is_past_halfway(question: Question, metres: Size) -> Bool {
  side = question.precision.side()
  metres % side >= side / 2
}

// Naming the right square by another corner raises the figures. Taking the right figures for
// another corner moves the pin the other way.
fn is_other_corner(question: Question, east: Int, north: Int) -> Bool {
  way = if question.task == :read { 1 } else { -1 }
  (east == 0 or east == way) and (north == 0 or north == way)
}

fn has_lost_zeros(question: Question, meant: Reference, made: Reference) -> Bool {
  (made.east == meant.east or shows_dropped_zeros(question, meant.east, made.east))
    and (made.north == meant.north or shows_dropped_zeros(question, meant.north, made.north))
}

// A pin can't be short of digits, but it can lie where the shorter figures lead. That's only a
// sign of this slip if they name a line of the map, and lead away from the right place.
fn shows_dropped_zeros(question: Question, meant: Half, made: Half) -> Bool {
  claim result == shows_lost_zeros(question.task, meant, made)
  claim if result and question.task == :read {
    without_zeros(made.figures()) == without_zeros(meant.figures())
  }

  match question.task {
    :read => shortenings(meant).has(made) or is_padded(meant, made)
    :plot => shortenings(meant).any(short => {
      short.digits >= 2 and short.covers(made.start()) and not short.covers(meant.start())
    })
  }
}

pub fn has_padded_half(meant: Reference, made: Reference) -> Bool {
  is_padded(meant.east, made.east) or is_padded(meant.north, made.north)
}

// Whether leading zeros were dropped, and the length made up again with zeros at the end.
fn is_padded(meant: Half, made: Half) -> Bool {
  claim result == has_zeros_moved(made, meant)
  claim if result {
    without_zeros(made.figures()) == without_zeros(meant.figures())
  }

  proof grid.spell_out(meant)
  proof grid.spell_out(made)
  spec (before, after) = (meant.figures(), made.figures())
  prove if made.digits == meant.digits and meant.digits > 1 {
    (made.number == meant.number * 10) == (before[0] == '0' and after == before[1..] + before[..1])
  } by {
    cases meant.digits
  }

  prove if made.digits == meant.digits and meant.digits > 2 {
    (made.number == meant.number * 100)
      == (before[0] == '0' and before[1] == '0' and after == before[2..] + before[..2])
  } by {
    cases meant.digits
  }

  prove if made.digits == meant.digits and meant.digits > 3 {
    (made.number == meant.number * 1000)
      == (before[0] == '0'
        and before[1] == '0'
        and before[2] == '0'
        and after == before[3..] + before[..3])
  }

  made.digits == meant.digits
    and meant.number > 0
    and [10, 100, 1000].any(scale => made.number == meant.number * scale)
}

// Each half that's left when one or more of this one's zeros are dropped.
fn shortenings(half: Half) -> List<Half> {
  claim every short: Half { result.has(short) == is_short_of_zeros(short, half) }

  var spellings: List<Text> = [""]
  figures = half.text()
  for at, figure in figures.bytes {
    invariant every kept in spellings { lacks_only_zeros(kept.bytes, figures.bytes[..at]) }
    invariant every kept: Text {
      if lacks_only_zeros(kept.bytes, figures.bytes[..at]) { spellings.has(kept) }
    }

    digit = figures[at..at + 1]
    longer = spellings.map(start => start + digit)
    prove every kept: Text {
      if kept.bytes.last() == some(figure)
          and lacks_only_zeros(kept.bytes[..kept.size - 1], figures.bytes[..at]) {
        spellings.has(kept[..kept.size - 1]) and longer.has(kept)
      }
    }

    spellings = if figure == '0' { spellings + longer } else { longer }
  }

  prove every short: Half {
    spellings.has(short.text()) == lacks_only_zeros(short.figures(), half.figures())
  }

  spellings.filter_map(text => Half.parse(text)).filter(short => short != half)
}
