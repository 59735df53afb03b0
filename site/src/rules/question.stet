// What the volunteer is asked to do.
import ./grid { Point, Precision, Reference }

// To plot is to turn figures into a pin, and to read is to turn a place into figures.
pub type Task = plot | read

pub data Question { task: Task, precision: Precision, casualty: Point }

pub fn Question.reference(self) -> Reference { Reference.to(@casualty, @precision) }
