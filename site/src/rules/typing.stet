// Reads the figures that someone has typed.
import ./diagnosis { diagnose }
import ./grid { Half, Reference }
import ./question { Question }

// Why control can't take what was typed. None of these counts as a miss.
pub type Unclear = blank | not_figures | wrong_count(Size)

const separators = ascii_set(" \t,./-")

// Figures of the length that was asked for are split in the middle, wherever the gaps are. Fewer
// are taken only if dropped zeros account for them, so that a mere slip of the finger isn't marked.
pub fn read_figures(question: Question, typed: Str) -> Reference {
  groups = typed.split_in(separators).filter(group => not group.is_empty())
  figures = groups.join("")
  if figures.is_empty() { fail Unclear.blank }
  if not figures.bytes.all(byte => byte.is_digit()) { fail Unclear.not_figures }

  middle = figures.size / 2
  wrong_count = Unclear.wrong_count(figures.size)
  if figures.size == 2 * question.precision.digits {
    return split(figures, middle) else fail wrong_count
  }

  gap = if groups.size == 2 { groups[0].size } else { middle }
  explained_split(question, figures, gap) else fail wrong_count
}

// The way to split these figures that needs the fewest slips, and then is nearest to `gap`.
fn explained_split(question: Question, figures: Str, gap: Size) -> Reference? {
  var candidates = List<Reference>()
  for at in 1..=question.precision.digits {
    candidate = split(figures, at) else continue
    if not diagnose(question, candidate).is_empty() { candidates.push(candidate) }
  }

  candidates.min_by(made => (diagnose(question, made).size, (made.east.digits - gap).abs()))
}

fn split(figures: Str, at: Size) -> Reference? {
  // No zero is lost or made up on the way in.
  claim if result is some(made) {
    made.east.digits == at and made.north.digits == figures.size - at
  }

  Reference {
    east: try Half.parse(try figures.slice(0, at)),
    north: try Half.parse(try figures.slice(at, figures.size)),
  }
}
