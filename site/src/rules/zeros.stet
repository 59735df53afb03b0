// How to tell that zeros have been dropped. This goes in pairs: first a spec function that states
// the rule, whose name ends in `_by_rule`, and then the code that runs and is proved against it.
import ./grid { Half, Reference }
import ./question { Task }

// Whether `made` is wrong, and each half that's wrong has lost zeros.
pub spec fn drops_zeros_by_rule(task: Task, meant: Reference, made: Reference) -> Bool {
  made != meant
    and (made.east == meant.east or half_drops_zeros_by_rule(task, meant.east, made.east))
    and (made.north == meant.north or half_drops_zeros_by_rule(task, meant.north, made.north))
}

pub fn drops_zeros(task: Task, meant: Reference, made: Reference) -> Bool {
  claim result == drops_zeros_by_rule(task, meant, made)

  made != meant
    and (made.east == meant.east or half_drops_zeros(task, meant.east, made.east))
    and (made.north == meant.north or half_drops_zeros(task, meant.north, made.north))
}

// Typed figures show it themselves. A pin shows it by lying where two or more figures that are left
// would lead, if that isn't where the right ones do.
pub spec fn half_drops_zeros_by_rule(task: Task, meant: Half, made: Half) -> Bool {
  match task {
    :read => is_shortening_by_rule(meant, made) or half_moves_zeros_by_rule(meant, made)
    :plot => any short: Half {
      is_shortening_by_rule(meant, short)
        and short.digits >= 2
        and made.start() / short.step() == short.number
        and meant.start() / short.step() != short.number
    }
  }
}

// A pin can't be short of digits, but it can lie where the shorter figures lead. That's only a
// sign of this slip if they name a line of the map, and lead away from the right place.
fn half_drops_zeros(task: Task, meant: Half, made: Half) -> Bool {
  claim result == half_drops_zeros_by_rule(task, meant, made)
  claim if result and task == :read {
    without_zeros(made.figures()) == without_zeros(meant.figures())
  }

  match task {
    :read => shortenings(meant).has(made) or half_moves_zeros(meant, made)
    :plot => shortenings(meant).any(short => {
      short.digits >= 2 and short.covers(made.start()) and not short.covers(meant.start())
    })
  }
}

// Whether `made` is `meant` with one or more of its leading zeros moved to its end.
spec fn half_moves_zeros_by_rule(meant: Half, made: Half) -> Bool {
  // So it's never mistaken for the square next door, and two such halves are never a swap.
  claim if result {
    made.digits == meant.digits and made.number > meant.number + 1
  } by {
    grid.spell_out(meant)
    grid.spell_out(made)
    cases meant.digits
  }

  figures = meant.figures()
  made != meant and any count in 1..figures.size {
    (every figure in figures[..count] { figure == '0' })
      and made.figures() == figures[count..] + figures[..count]
  }
}

// Each zero that moves from the front to the end makes the number ten times as large.
fn half_moves_zeros(meant: Half, made: Half) -> Bool {
  claim result == half_moves_zeros_by_rule(meant, made)
  claim if result {
    without_zeros(made.figures()) == without_zeros(meant.figures())
  }

  proof grid.spell_out(meant)
  proof grid.spell_out(made)
  spec (before, after) = (meant.figures(), made.figures())
  prove if made.digits == meant.digits and meant.digits > 1 {
    (made.number == meant.number * 10) == (before[0] == '0' and after == before[1..] + before[..1])
  } by {
    cases meant.digits
  }

  prove if made.digits == meant.digits and meant.digits > 2 {
    (made.number == meant.number * 100)
      == (before[0] == '0' and before[1] == '0' and after == before[2..] + before[..2])
  } by {
    cases meant.digits
  }

  prove if made.digits == meant.digits and meant.digits > 3 {
    (made.number == meant.number * 1000)
      == (before[0] == '0'
        and before[1] == '0'
        and before[2] == '0'
        and after == before[3..] + before[..3])
  }

  made.digits == meant.digits
    and meant.number > 0
    and [10, 100, 1000].any(scale => made.number == meant.number * scale)
}

pub fn moves_zeros(meant: Reference, made: Reference) -> Bool {
  half_moves_zeros(meant.east, made.east) or half_moves_zeros(meant.north, made.north)
}

// Whether `short` is `full` with one or more of its zeros left out.
spec fn is_shortening_by_rule(full: Half, short: Half) -> Bool {
  short.digits < full.digits and lacks_only_zeros(short.figures(), full.figures())
}

fn shortenings(half: Half) -> List<Half> {
  claim every short: Half { result.has(short) == is_shortening_by_rule(half, short) }

  var spellings: List<Text> = [""]
  figures = half.text()
  for at, figure in figures.bytes {
    invariant every kept in spellings { lacks_only_zeros(kept.bytes, figures.bytes[..at]) }
    invariant every kept: Text {
      if lacks_only_zeros(kept.bytes, figures.bytes[..at]) { spellings.has(kept) }
    }

    digit = figures[at..at + 1]
    longer = spellings.map(start => start + digit)
    prove every kept: Text {
      if kept.bytes.last() == some(figure)
          and lacks_only_zeros(kept.bytes[..kept.size - 1], figures.bytes[..at]) {
        spellings.has(kept[..kept.size - 1]) and longer.has(kept)
      }
    }

    spellings = if figure == '0' { spellings + longer } else { longer }
  }

  prove every short: Half {
    spellings.has(short.text()) == lacks_only_zeros(short.figures(), half.figures())
  }

  spellings.filter_map(text => Half.parse(text)).filter(short => short != half)
}

// To trim a reference is to drop one leading zero from every half that has one. That's the way of
// dropping zeros that each call that tests them has to catch.
pub spec fn is_trimmed_by_rule(full: Reference, short: Reference) -> Bool {
  is_trimmed_half_by_rule(full.east, short.east)
    and is_trimmed_half_by_rule(full.north, short.north)
}

// Returns none if trimming changes nothing, or if a half is all zeros.
pub fn trimmed(full: Reference) -> Reference? {
  claim if result is some(short) { is_trimmed_by_rule(full, short) }

  short = Reference { east: try trimmed_half(full.east), north: try trimmed_half(full.north) }
  if short == full { none } else { short }
}

spec fn is_trimmed_half_by_rule(full: Half, short: Half) -> Bool {
  short.number == full.number
    and short.digits == full.digits - (if full.figures()[0] == '0' { 1 } else { 0 })
}

// Returns none for a half that's all zeros. It leads to the same line without one, so a pin could
// show no sign of the slip.
fn trimmed_half(full: Half) -> Half? {
  if full.number == 0 { return none }
  if full.start() >= 10_000 { return full }
  Half { number: full.number, digits: full.digits - 1 }
}

pub proof fn trimming_only_drops_a_zero(full: Half, short: Half) {
  require is_trimmed_half_by_rule(full, short)
  claim short == full or is_shortening_by_rule(full, short)
}

// Whether `full` can be turned into `short` by leaving out some of its zeros, or none of them.
spec fn lacks_only_zeros(short: [u8], full: [u8]) -> Bool {
  decreases full.size
  claim if result { without_zeros(short) == without_zeros(full) }
  claim if result { short.size < full.size or short == full }

  last = full.last() else return short.is_empty()
  earlier = full[..full.size - 1]
  (last == '0' and lacks_only_zeros(short, earlier))
    or (short.last() == some(last) and lacks_only_zeros(short[..short.size - 1], earlier))
}

pub spec fn without_zeros(figures: [u8]) -> [u8] { figures.filter(figure => figure != '0') }
