// What the volunteer is asked to do.
import ./grid { Point, Precision, Reference }

// To plot is to turn figures into a pin, and to read is to turn a place into figures.
pub type Task = plot | read

// The training grid has every line that a reference can name, and paper has the kilometres' alone.
pub table MapKind | title: Str {
  training        | "Training grid"
  paper           | "Paper map"
}

// Nobody could judge 10 m on paper.
pub fn MapKind.offers(self, precision: Precision) -> Bool {
  self == :training or precision != :eight
}

// Whether a call's last figures are tenths that no line shows, and that have to be judged.
pub fn MapKind.has_tenths(self, precision: Precision) -> Bool {
  self == :paper and precision == :six
}

pub data Question { task: Task, precision: Precision, casualty: Point, map: MapKind }

pub fn Question.reference(self) -> Reference { Reference.to(@casualty, @precision) }

pub fn Question.has_tenths(self) -> Bool { @map.has_tenths(@precision) }
