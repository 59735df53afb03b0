// Reads the figures that someone has typed. It only asks for a diagnosis of the wrong number of
// figures, which `diagnose` claims is the training grid's on either map, with the romer or without.
import ./diagnosis { diagnose_on_grid }
import ./grid { Half, Reference }
import ./question { Question }
import ./zeros { drops_zeros_by_rule, moves_zeros }

// Why control can't take what was typed. None of these counts as a miss.
pub type Unclear = blank | not_figures | wrong_count(Size)

const separators = ascii_set(" \t,./-")

// Figures of the length that was asked for are split in the middle, wherever the gaps are. Fewer
// are taken only if dropped zeros account for them, so that a mere slip of the finger isn't marked.
pub fn read_figures(question: Question, typed: Str) -> Reference {
  spec heard = without_gaps(typed.bytes)
  spec are_figures = not heard.is_empty() and every byte in heard { '0' <= byte <= '9' }
  spec gaps = gaps_in(typed.bytes)
  spec is_full_length = heard.size == 2 * question.precision.digits

  // What's marked is just what was typed, so no zero is ever lost, or put back as a kindness.
  claim if succeeds { figures_of(result) == heard }
  claim if are_figures and is_full_length {
    succeeds and result.east.digits == question.precision.digits
  }

  // Any other number of figures is marked if slips account for it, and the last is dropped zeros.
  claim if succeeds and question.task == :read and not is_full_length {
    diagnose_on_grid(question, result).last() is some(step) and step.slip == :dropped_zeros
  }

  // Nobody is told that they sent halves other than the ones that they typed.
  claim if succeeds and not is_full_length { is_as_typed(result, gaps) }

  // Control never asks again for halves that slips account for, and no fewer slips would do.
  claim if question.task == :read and not is_full_length {
    every made: Reference {
      if figures_of(made) == heard
          and is_as_typed(made, gaps)
          and not diagnose_on_grid(question, made).is_empty() {
        succeeds
          and diagnose_on_grid(question, result).size <= diagnose_on_grid(question, made).size
      }
    }
  }

  // Whoever types the right figures is understood, and whoever only drops zeros is told just that.
  spec right = question.reference()
  claim if heard == figures_of(right) { succeeds and result == right }
  claim every made: Reference {
    if question.task == :read
        and drops_zeros_by_rule(:read, right, made)
        and figures_of(made) == heard
        and is_as_typed(made, gaps) {
      if diagnose_on_grid(question, made) returns _ {
        succeeds and diagnose_on_grid(question, result) is [step] and step.slip == :dropped_zeros
      }
    }
  }

  // The reason that control gives is the true one.
  claim (fails Unclear.blank) == heard.is_empty()
  claim (fails Unclear.not_figures) == (not heard.is_empty() and not are_figures)
  claim if fails Unclear.wrong_count(count) { count == heard.size and not is_full_length }

  figures = typed.bytes.filter(byte => not separators.has(byte))
  prove figures == heard
  if figures.is_empty() { fail Unclear.blank }
  if not figures.all(byte => byte.is_digit()) { fail Unclear.not_figures }

  wrong_count = Unclear.wrong_count(figures.size)
  if figures.size == 2 * question.precision.digits {
    return split(figures, figures.size / 2) else fail wrong_count
  }

  var places = gaps_in(typed.bytes)
  if not places.any(gap => 0 < gap < figures.size) { places = [1, 2, 3, 4] }
  explained_split(question, figures, places) else fail wrong_count
}

pub spec fn is_gap(byte: u8) -> Bool { byte is ' ' | '\t' | ',' | '.' | '/' | '-' }

pub spec fn without_gaps(typed: [u8]) -> [u8] { typed.filter(byte => not is_gap(byte)) }

// Whether a gap was typed after just so many figures.
pub spec fn is_parted_at(typed: [u8], count: Int) -> Bool {
  any at, byte in typed { is_gap(byte) and without_gaps(typed[..at]).size == count }
}

// The halves meet at a gap, unless the figures were all run together.
pub spec fn is_as_typed(made: Reference, gaps: [Size]) -> Bool {
  gaps.has(made.east.digits)
    or every gap in gaps { gap == 0 or gap >= made.east.digits + made.north.digits }
}

pub spec fn figures_of(reference: Reference) -> [u8] {
  reference.east.figures() + reference.north.figures()
}

// How many figures come before each gap.
fn gaps_in(typed: [u8]) -> List<Size> {
  claim every count: Size { result.has(count) == is_parted_at(typed, count) }

  var gaps = List<Size>(), figures: Size = 0
  for at, byte in typed {
    invariant figures == without_gaps(typed[..at]).size

    if separators.has(byte) { gaps.push(figures) } else { figures += 1 }
  }

  gaps
}

// The way to split these figures at one of `places` that needs the fewest slips, then that has no
// zeros moved, and then is nearest to the middle.
fn explained_split(question: Question, figures: [u8], places: [Size]) -> Reference? {
  claim if result is some(made) {
    figures_of(made) == figures
      and places.has(made.east.digits)
      and not diagnose_on_grid(question, made).is_empty()
  }

  claim every other: Reference {
    if figures_of(other) == figures
        and places.has(other.east.digits)
        and not diagnose_on_grid(question, other).is_empty() {
      result is some(made)
        and diagnose_on_grid(question, made).size <= diagnose_on_grid(question, other).size
    }
  }

  var candidates = List<Reference>()
  for i, at in places {
    invariant every made: Reference {
      candidates.has(made)
        == (figures_of(made) == figures
          and places[..i].has(made.east.digits)
          and not diagnose_on_grid(question, made).is_empty())
    }

    candidate = split(figures, at) else continue
    if not diagnose_on_grid(question, candidate).is_empty() { candidates.push(candidate) }
  }

  middle = figures.size / 2
  candidates.min_by(made => {
    steps = diagnose_on_grid(question, made)
    meant = if steps is [first, _] { first.made } else { question.reference() }
    (steps.size, moves_zeros(meant, made), (made.east.digits - middle).abs())
  })
}

fn split(figures: [u8], at: Size) -> Reference? {
  // No zero is lost or made up on the way in.
  claim if result is some(made) {
    made.east.digits == at and made.north.digits == figures.size - at
  }

  claim every made: Reference {
    (result == some(made)) == (made.east.digits == at and figures_of(made) == figures)
  }

  claim if 1 <= at <= 4
      and 1 <= figures.size - at <= 4
      and (every byte in figures { '0' <= byte <= '9' }) {
    result is not none
  }

  if at > figures.size { return none }
  Reference { east: try Half.parse(figures[..at]), north: try Half.parse(figures[at..]) }
}
