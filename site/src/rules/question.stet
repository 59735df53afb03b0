// What the volunteer is asked to do.
import ./grid { Point, Precision, Reference }

// To plot is to turn figures into a pin, and to read is to turn a place into figures.
pub type Task = plot | read

// The training grid has every line that a reference can name, and paper has the kilometres' alone.
pub table MapKind | title: Str {
  training | "Training grid"
  paper | "Paper map"
}

// Nobody could judge 10 m on paper.
pub fn MapKind.offers(self, precision: Precision) -> Bool { self == :training or precision != :eight }

pub data Question { task: Task, precision: Precision, casualty: Point, map: MapKind = :training }

pub fn Question.reference(self) -> Reference { Reference.to(@casualty, @precision) }
