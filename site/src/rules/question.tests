// Questions for the tests of every module.
import ./grid { Metres }

pub fn on_grid(task: Task, precision: Precision, east: Metres, north: Metres) -> Question {
  Question { task, precision, casualty: Point { east, north }, map: :training }
}

// Only at six figures does paper have rules of its own.
pub fn on_paper(task: Task, east: Metres, north: Metres) -> Question {
  Question { task, precision: :six, casualty: Point { east, north }, map: :paper }
}
